# Reviews

## 2027-01-09, at 73998f5

Two bugs were found. Both were seen in the built page, in Chromium, starting from an empty browser.

### 1. Coming back to the same house after "Start over" loses the route

- **Input.** Build, New house, Play. Play A4 and roll right. Press "Start over". Then Build, Play on
  that same house, and Undo.
- **Right answer.** The route of one note comes back, in the garden. README.md says that the chance to
  undo "lasts until a move is made, the house is changed or the page is reloaded", and none of those
  has happened.
- **What it did.** Undo is disabled, Backspace does nothing, and the saved route is empty. The route is
  gone for good, with no warning. The score stays.
- It's the same in the twelve: in house 2, play A4, roll right, "Start over", Build, and then 2 in the
  row of houses. With "Back to the game" as the last step, Undo does bring the route back.
- It's also the same if only the tip is changed before Play. A builder is likely to do that, since
  starting over is the only way to see the tip of a finished house in the game.

### 2. "Copy" gives an older version of a built house, without its tip or its latest changes

- **Input.** Build, New house, Play, Build, Change. Type the tip "Look upstairs." and set the door to
  the garden to 7. Go to "My houses", and press Copy “My house”.
- **Right answer.** A copy with that tip and a door 7. The ticket says "A copy of a built house starts
  with that house's tip", and the only "My house" on that screen is the changed one, drawn with its 7.
  README.md lets the *game* keep the older version, but neither it nor the button says that a copy does.
- **What it did.** The copy has no tip and a door 5, and nothing says so. If the house had a tip when
  it was last played, the copy gets that older tip. The original is unharmed.

### For the owner to decide

Each of these was seen too. README.md allows them, but they could hurt a user.

- **A greeting can go unseen.** A friend who has finished a house, and is sent it again with the tip
  "Happy birthday!", opens it in the garden, where those words are nowhere on the page. Seeing them in
  the game takes "Start over".
- **Two houses that differ only in their tips look the same** in "My houses" and in the question before
  deleting. So it's easy to send the wrong one, or to delete it for good.
- **An old tab can replace a finished route without a move.** In house 1, roll right in one tab, and
  finish the house in a second. In the first, press "Start over" and then Undo. The saved route is now
  the one roll, and the second tab loses its way out when it's reloaded. The score stays.
- **Play ends the workshop's Undo.** A builder who removes a room and tries the house can't get the
  room back on returning to the workshop.
- **The longest link is about 10,500 characters,** with a name and a tip of the longest joined emoji.
  It opened here, but some hosts would refuse it. A tip of 120 Chinese characters makes one of about 800.

### What was tried, and held

- The proved rules, against a separate model, in 100 generated houses opened by link. All 30 with no
  way out were refused. In the other 70 the best possible agreed, following the hints got out in that
  many notes, and the room, lit keys and doors were right after every move.
- 21 odd tips, each sent by link to a fresh browser: markup, right-to-left text, flags, Hindi, Thai,
  Korean, and invisible characters and line breaks. Also 120 and 121 characters, an input method,
  Ctrl+Z, and fast typing on a slowed processor. The refusal is in view at all three phone sizes.
- Two tabs on one house, typing at once in two houses, deleting in one of them, and keeping one link.
- Double clicks, the browser's Back, going offline, and full storage for scores and routes. A reload
  in the instant before a tip is saved makes the browser ask first.
- A route of 3,000 notes, and the hardest houses, which took under 5 seconds each, even after twelve
  quick changes.

Nobody listened to the sound, and no other browser or real phone was tried.

## 2027-01-09, a second look, at d4faafb

No new bug was found. The code hasn't changed since the review above, and both of its bugs were seen
again. All of this was in the built page, in Chromium.

### For the owner to decide

README.md allows each of these, but they could hurt a user.

- **Looking at another tab changes what's being typed.** Type the tip "Happy birthday, ", go to another
  tab to copy a name, come back and put in "Zoë". The tip is saved as "Happy birthday,Zoë". Do the same
  after rubbing out the name, and the old one is back in the field, so "Villa Zoë" gives "My houseVilla
  Zoë".
- **A small house waits behind every newer, hard one.** Make a new house, and then six different hard
  ones: twelve rooms, every inside door and staircase, 22 keys, three more lying about and no door to
  the garden. Open "My houses" in a new tab. The small house's Play and Copy link are disabled for 42
  seconds, and the tab grows from about 180 MB to 1 GB, which a phone may not allow. Nothing is saved,
  so it's the same at each visit. Going by Change gets that house's answer in half a second. One such
  house alone took 7 to 12 seconds here, which is more than the review above found:
  `?plan=01023c4043017fdffd0d00010104010000020103010000030105003101010104020001020103020001030105000002010104010002020103010002030105000003010100024703020100020003030100003d04010b00000054z`
- **Holding Backspace erases a finished route.** It works in the garden, which shows no Undo button,
  and it repeats while it's held. Nothing brings the moves back. If it's held to undo "Start over", it
  brings the route back and then erases it a move at a time. The score stays.

### What was tried, and held

- The workshop, against a separate model: 660 random steps at a desktop's size and a phone's both ways
  up. Rooms were added, chosen and removed by mouse and by finger, among changes to doors, stairs, keys
  and the start, and Undo. The saved house was right after every step.
- The playback of 16 generated routes with stairs, half of them with reduced motion. For all 138 chords,
  the oscillators' pitches and the lit keys were the model's. So was each paper roll, and no friend's
  route was saved or scored.
- A browser that blocks all site data, which the page warns of. Building, saving and copying a link over
  plain HTTP. A workshop that comes back from the browser's page cache after its house has been changed.
- 20 odd addresses, such as broken escapes, repeated parts, huge numbers and a tracker's additions.
- Typing after the focused button has gone or been disabled, typing behind the rules, holding Enter on a
  key, and quick repeated taps. A second click that lands on the next screen does nothing there.
- 23 sizes of window, from 320×256 to 2560×1300, with the largest house. Every control in the game, the
  list and the workshop can be reached, and the game's keys stay on the screen. At README's three phone
  sizes, a tall house, one with gaps, a friend's route and each bad link's sentence all fit.
- The first hint in each of the twelve took under 0.4 seconds, on a processor slowed six times.

Nobody listened to the sound, and no other browser or real phone was tried. Running out of room for
houses wasn't tried either, since Chromium went on saving when its quota was lowered.
