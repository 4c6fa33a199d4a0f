# A Piano Tries Its Keys

This is a puzzle game about the distances between notes, and it needs no trained ear. A piano is locked
in a house, and can hold only three notes at a time. Each door is marked with a number, and is open
while two of those notes are that many semitones apart. Get the piano to the garden in as few notes as
you can, and it plays your route back as a chord progression.

There are twelve houses, and you can build more and send them to friends. The game is a web page with
no server, and it synthesizes its own sound. It's written in Stet, whose pages are experimental, and it
has only been tried in Chromium.

## Starting the game

You need Stet, and Node 22.15 or later. Run this in the project's folder, and then open
http://127.0.0.1:8080 in a browser.

    stet run --watch

### Getting out of the first house

In The Gatehouse, the piano starts in the parlor, holding C4, E4 and G4.

1. Press the right arrow, or click the hall. C4 and E4 are 4 semitones apart, so the door marked 4 is
   already open.
2. Click the key A4, or type Y. It pushes out C4, which is the oldest note. E4 and A4 are 5 semitones
   apart, so the door marked 5 opens.
3. Press the right arrow again. The page says "Out in the garden, and not a note wasted.", gives you
   three stars and plays the route back.

"Copy link" then gives http://127.0.0.1:8080/?house=1&route=RvR, which shows that route to whoever opens it.

The held notes are gold on the keyboard, and the next to go is striped. Brackets give their distances,
and the numbers on a key are the doors that it would open. When you type, the Z row is the lower octave
and the Q row is the upper. Backspace undoes a move, and ? gives a hint. Only notes are counted.

### Building a house and sending it

1. Press "Build", and then "New house". You get a parlor with a door marked 5 to the garden, and a piano
   that holds C4 E4 G4 and has every key.
2. Set "Door to the garden" to 2, and give the house a name. You can also give it a tip, as a clue or a
   greeting. Under the picture, the workshop says "Best possible: 1 note".
3. Press "Copy link" and send the link to a friend, or press "Play" to try the house yourself.

To make more of it, choose a room on the picture to change that room, or a + to add one. With a keyboard,
the arrows choose a room, Enter goes to its fields, and Escape comes back.

A link begins with the address that the page was opened at, so a friend has to be able to reach that.
`stet release` writes the site to site/dist, which you can serve at the top of any static site.

## The rules

[SPEC.md](SPEC.md) gives the first four. A door is open exactly when two held notes are its number of
semitones apart. A new note always replaces the oldest. Stairs shift the whole chord. Every chord is
shown on the keyboard as it sounds.

The rest are below, and **those in bold must always hold.**

### Moving

- The piano starts with three notes. A key that's already ringing replaces the oldest like any other, so
  a note can be held twice. Distances aren't folded into an octave, so 16 doesn't open a 4.
- The keyboard runs from C3 to C5. Stairs refuse a chord that would leave it, and so couldn't be shown.
- No key plays in a room where somebody is asleep.
- From the fifth house on, most keys are lost, and some can be picked up. With every key to hand,
  shifting a chord would hardly matter, since it changes no distances.
- Typed notes go by a key's place, and are labeled as on a US keyboard.
- One press is one note, one Undo or one "Start over", however long it's held, but a held arrow goes on
  rolling. Backspace undoes the last roll in the garden too.
- While the paper roll has the focus, left and right scroll it and don't roll the piano.

### Sound

- **No chord is struck while a dialog is open.** Opening one, or going to "My houses" or the workshop,
  damps whatever is ringing and stops a rolling piano where it is. It also stops the playback, even one
  that's about to begin. Coming back resumes nothing.
- The workshop is silent, and typing there makes no move in the game.
- On the stairs the keyboard shows the new chord at once, and the sound slides to it in about a fifth of
  a second. A chord that's replaced is damped, though the house's echo lasts a moment.
- If the browser refuses sound, the game goes on in silence.

### Scores and saved routes

- The fewest possible notes earn three stars, up to two more earn two, and any way out earns one. Hints
  are free, and cost no stars.
- The browser keeps the best score and the latest route in each house. A house opens where it was left,
  even in the garden.
- **Building, opening, keeping or copying one house never changes another house, its score or its route.**
- A built house's score and route belong to its rooms, doors, stairs, start, chord and keys. So **changing
  a tip never changes a best possible, a score or a route,** and nor does changing a name. Houses that
  differ only in those share a score and a route, which outlast deleting either.
- A built house shares nothing with the twelve, and doesn't count toward their stars.

### Starting over, and two tabs

- **"Start over" and then Undo leaves the player's saved route and scores exactly as they were, in any
  tab, and even with a visit to the workshop between them.** A finished route comes back in the garden,
  with no playback. "Try it yourself" isn't starting over.
- That chance lasts until a move is made, a different house is played or the page is reloaded. So it
  outlasts a hint, a refused move, starting over again and any way of coming back to the same house, even
  with a new name or tip, which the game then shows. But if another tab has saved moves there since, and
  hasn't taken them back, Play or the house's number opens that route instead.
- **A tab never replaces a newer route from another tab, except by a move,** so the route of the last tab
  to move is kept. In the older tab, "Start over" and Undo change only what's shown, until it makes a move
  or opens the saved route by a reload, Play or the house's number.
- A tab that was frozen while a route was changed and changed back doesn't count as older. A browser has
  no lock on its storage, so if two tabs save within a few milliseconds, one save may be lost.

### Links

- **A link opens exactly the house that was sent.** The twelve keep their numbers, any new house comes
  after them, and a link that works today goes on working. A link to a built house, or to a finished
  route through one, holds the whole house with its name and its tip.
- **A friend's route never becomes the player's own, or earns them a score.**
- A friend's house joins "My houses" only by "Keep this house", which never replaces another or adds the
  same one twice. One that differs only in its name or its tip is kept beside the other.
- A link that's cut short within the house, breaks the limits, has no way out or names a missing house
  number says so, and opens the first house that hasn't been finished.
- A tip makes a link longer, by 241 characters for 120 English letters, but by over 8,000 for 120 of the
  longest joined emoji. With a name of them too, the longest link is about 10,500 characters, which some
  hosts may refuse.

### What a built house can be

- **Every house that can be played or sent has a way out, in exactly its "best possible" notes and no
  fewer.** A built house plays under all the rules of the twelve, and in its garden "My houses" replaces
  "Next house".
- A house is at most four rooms across and three floors high. Its lowest floor is the ground or one
  cellar, and it has a room on the ground. The garden is on the ground, right of the last column.
- A room is added beside another, on any side. Removing one may leave a gap, and the starting room can't
  be removed.
- A door, marked 1 to 12, joins two neighbors or leads to the garden. Stairs, rising 1 to 12, join a room
  to the one above. A change that leaves either leading nowhere removes it. A door to the garden stays if
  the garden moves up to it, or a room takes the garden's place.
- Up to three different lost keys lie about, one to a room. None of them can be in the starting room, or
  on the piano too. The opening notes may repeat, and needn't be keys that the piano has.
- A change that breaks these limits, or those on names and tips, is refused with a sentence.

### Names and tips

- A name has 1 to 30 characters, and a tip is one line of up to 120. A character is what a reader would
  count as one, so an accent or a joined emoji adds nothing.
- Spaces round a name or a tip are dropped as it's typed, and a link whose tip has them, or has a line
  break, breaks the limits. Spaces inside a tip are shown as they were typed.
- **A tip is only ever shown as plain text.** A new house has none. The game shows one in place of "Get the
  piano to the garden.", but not in the garden or beside a friend's route. "My houses" and the question
  before deleting show it whole, on a phone too.
- One spell of typing in either field is one change. Enter ends a spell, and so does leaving the field or
  going to another tab. Text that's too long leaves the last that fitted.
- Rubbing out all of a name leaves the old name, but rubbing out a tip leaves no tip. Typing a tip that
  ends as it began leaves nothing to undo.

### The workshop and "My houses"

- After each change the workshop gives the fewest notes that get out, or says that there's no way out and
  marks the rooms that can never be reached. Until it knows, it says so, and offers no older answer, no
  Play and no link. Neither that nor a hint freezes the page.
- A best possible is never saved or sent, but worked out at each visit, which can take ten seconds or so
  in the hardest houses. "My houses" works them out one at a time, so one can wait behind several hard
  ones. If the browser can't start the thread for it, the page says so.
- Undo takes back changes one at a time, until the house is left, so Play ends it.
- Every house is saved at each change, even with no way out, and the page says if it can't be. A reload
  stays in the workshop. Deleting a house asks first.
- Two tabs that work on different houses lose neither. If they change the same house, each shows the
  latest change, and Undo stops at the other's. The question before deleting follows another tab's changes
  to that house, and closes if it's deleted there.
- The game keeps a house as it was when it was opened, until Play is pressed on the changed one.
- **A copy is exactly the house that its button says.** "Make a copy" opens a copy of a listed house in the
  workshop, just as it's listed, even with no way out. The button above the list copies the game's house.
  It ends "as last played" if that's a built house that isn't listed exactly as it is, and a long name
  wraps and never hides those words. A copy of a built house has its tip, but a copy of one of the twelve
  has none.

### Small screens

- The keys stay on the screen in any window, and keep their colors in a high-contrast theme.
- On a phone (844×390, 740×360 or 360×740), these are in view together: every room and door, the keys and
  their brackets, the sentence about the last move, the count of notes, and Hint and Undo, or in the garden
  the playback button and "Next house". A door's badge is at least 15 pixels across. The rest may take a
  scroll, and each house opens at the top of the page.
- On an upright phone, a built house's tip scrolls in its place if it has more than three lines, or more
  than one while the route can't be saved.

## What's proved

These hold for every house and chord, but they're about what the game works out. That the page draws
those answers, makes the move that you asked for, and saves and loads the right things is only tested.
Nor do the proofs rule out a hang or a crash.

**Moving**

- Indoors, the piano passes a door exactly when two held notes are its number of semitones apart. It
  never passes a wall. Except from the garden, it can always roll straight back, with the chord it had.
- A key plays exactly when the piano has it, and is indoors in a room that isn't hushed. It replaces the
  oldest note and changes nothing else. Rolling gains a key only where one lies.
- Stairs shift all three notes by their number, up or down as the piano goes. They refuse only a chord
  that would leave the keyboard, and never open or shut a door.
- A route starts with its house's own room, chord and keys, and every step follows those rules, even
  if it came from a link or was saved. A refused move changes nothing, only played notes are counted,
  and undoing a move removes just that one.
- A hint is worked out from a route to the garden that has the fewest notes. A click on a room is worked
  out as a route to that room that plays no note. Each is found whenever there is one.

**Seeing and hearing**

- The brackets' numbers are the distances between the held notes, so they include a door's number
  exactly when it's open. A key's numbers never name a door that it wouldn't open, or leave out a shut
  one that it would.
- The progression is the opening chord, and then the chord after each note and flight of stairs, in
  order. Each flight is rightly marked as up or down.
- A playback is worked out to have every step once and in order. It strikes a chord at the start and at
  each note and flight, so at every change of chord.
- The synthesizer is only ever sent silence, or the chord that the keyboard is drawn from: all three
  notes and no others. Nothing else in the page can make a sound. This relies on Stet's experimental
  model of a page. What then comes out, including the slide on the stairs, is only tested.
- No chord is sent while the game knows that a dialog or another screen is showing, which is checked on
  every call. That it always knows, and that the playback and a rolling piano stop, are only tested.

**Scores and routes**

- Recording a score never loses one, makes one worse, or changes another house's. Only making a move
  can record one. That it's recorded just in the garden, with the route's count of notes, is only tested.
- Only a move, an undo or starting over in the game can save a route.
- Starting over, once or twice, and then undoing gives back exactly the route that there was, even after
  coming back to the house, if no other tab has saved since. A refused move keeps that chance, and a move
  that's made ends it. That the game knows it's the same house, and that nothing else ends the chance
  early, are only tested.
- A tab that has noticed another tab's change to the saved route saves no route until it makes a move or
  opens a house afresh. That it always notices is only tested.
- Once a route is marked as a friend's, it's never changed, saved, scored or brought back by Undo.
  Marking it when the link opens is only tested.
- Any route, finished or not, is written as letters that read back as that same route. A link's route is
  refused unless it's a way out of the house.

**Built houses**

- A built house keeps to the limits on rooms, doors, stairs, start and lost keys, even if it came from a
  link or was saved. That's checked whenever one is made. Which names and tips are allowed is only tested.
- One that can be played or sent has a way out in exactly its best possible, and none in fewer notes.
  For the twelve, that's only tested.
- One is said to have no way out only if it has none. The rooms that are then listed are just those
  that the piano can't reach.
- A new name or tip changes nothing else, and no other change alters either. That the other changes do
  what they say is only tested.
- With a new tip, a house has the same best possible, score and route. The game gets the tip that the
  house had when it was opened, or the usual sentence if it had none.
- Every built house is written as a code, for links and for saving, that reads back as that same house,
  name and tip. A code that's cut short is never read.
- A built house's score and route are filed under a label that none of the twelve has. Two built houses
  get the same label just when they differ in nothing but their names and tips. That the game files them
  by that label, and that changing one house leaves the others alone, are only tested.

## What's only tested

That every chord is shown as it sounds is only tested as a whole, including that the page sounds
anything at all. So is the page's side of the spec's other three rules, and that a tip is shown only as
plain text.

- **The page keeps the spec's rules** (game.tests). After each step of all twelve ways out, of their
  playback, and of generated play, the lit keys are the last chord struck, and each door's class and
  label fit the held notes.
- **The right notes really sound** (test/listen.mjs). It records the built page and names the pitches: all
  25 keys to about ten cents, damping, the slide on the stairs, a note held twice, one playback, muting,
  and silence behind each dialog. It can't tell a faint note an octave up from an overtone. Nobody has
  listened to the page.
- **The right things are really seen** (test/look.mjs). It reads pictures of the built page, at a desktop's
  size and a phone's both ways up: gold and striped keys, lost and dimmed keys, a hint's outline, open and
  shut doors, blue rooms, and that numbers stand out from their badges. It doesn't read the digits
  themselves. It also checks that keys, brackets and doors follow a move within half a second, a
  high-contrast theme, and that every chord's name fits its bar in this browser's font.
- **What's needed fits on a phone** (test/fit.mjs), at each step of the twelve and of the largest built
  house, at all three sizes, with a touch screen and without. That's in this browser's fonts, and no real
  phone has been tried. The keys are on the screen in eleven sizes of window (app.tests).
- **The game can be played without a mouse** (test/type.mjs), in other layouts too, and a link can be
  copied by hand. A held shortcut acts once, apart from the arrows (controls.tests).
- **A route is saved at each move and comes back** (game.tests and progress.tests), after generated play
  and then a reload, another house, a friend's link or another tab. After generated play too, starting
  over and undoing leaves all that's saved as it was, and nothing follows the opening of a dialog.
- **Two tabs in one house keep the right route** (two_tabs.tests). Generated notes, undos, starting over and
  ways of leaving and coming back are compared with a plain model. Other tests there add finished routes
  and a tab that was frozen.
- **A link gets through the address whole** (sharing.tests), and each kind opens the right house and screen,
  or says why it can't (landing.tests and screens.tests).
- **A score is saved, and stays with its house** (scores.tests).
- **The workshop makes the change that was asked for** (workshop.tests, bench.tests and typing.tests), and
  can undo it, with two tabs at once and with full storage. Adding and removing rooms is compared with a
  plain model (changes.tests). test/build.mjs checks that the built page doesn't freeze on the hardest
  house, and that a finger reaches every room and key on a phone.
- **A copy is the house that its button says,** and the tip in the list or the question is that of the
  house that's sent or deleted (my_houses.tests). test/my_houses.mjs reads the longest tips and "as last
  played" on a phone, and reaches every button.
- **A tip reaches the game, a copy and a friend unchanged** (tips.tests). test/tips.mjs checks that the
  longest can be read on a phone, and push nothing that's needed out of view.
- **The search takes the fewest moves** (routes.tests), as slow, plain searches on generated houses do. One
  of those confirms the twelve's "best possible" too, and another that their every room can be reached
  (twelve.tests).

Tests also cover the order of a click's rolls, which rooms are hushed, the paper roll's captions and the
other labels, chord names, the timing of playback and the stars. Nothing checks the furniture, the sky,
the buttons' icons or the other animations.

## The code

These commands check a change. The last two have to pass before it lands, and take about ten minutes.

    stet test site/src/landing.tests    # runs one file's tests
    stet prove --thorough               # proves the claims
    stet test --thorough --scripts      # runs every test, and the scripts in test/

The program is all in site/src.

| Part | Files |
|-|-|
| The rules | chord, keys, house, moves, journey, visit, design, changes |
| Other plain functions | level, twelve, routes, reports, intervals, notes, voicing, playback, scores, links, codes, typing, words, geometry, key_layout |
| The game's state | game, session, progress, sound, synth |
| Links and screens | address, landing, screens, sharing |
| The workshop's state | shelf, surveyor, bench |
| The game's views | app, scene, piano, furniture, outdoors, keyboard, controls, panel, paper_roll, picker, help, modal |
| The workshop's views | my_houses, workshop, blueprint, room_fields, piano_fields, standing |

Each file begins by saying what it's for. To follow the game from its start, read landing.stet for what
a link opens, game.stet for what the player can do, and session.stet for what's then saved.

A view's styles are beside it. site/style.css has the shared ones and lists the layouts, and
site/piano_keys.css draws the keys of both keyboards.

A file's tests are beside it too, and tips.tests and two_tabs.tests follow a subject across several files.
The tests share the helpers in player.tests, builder.tests, waits.tests and sample.tests. The scripts in
test/ are JavaScript, and all but layouts.mjs drive Chromium, because a Stet page test can't hear the page,
read its pixels, tell what covers what, or type in another layout.

The page uses Stet's look, icons, dialog, shortcuts, toasts and tooltips, and the workshop uses
extra/undo. The game leaves that, because the route is already its own history and has to be kept for
playback. The page leaves extra/zoomable, because each house fits its frame and the arrow keys roll the
piano or choose a room, and extra/data_table, because "My houses" is a gallery of pictures with nothing
to sort or filter. Deleting asks in a Modal and not by `dialog.confirm`, so that every dialog is
counted. The notes' keys bypass widgets/shortcuts, since they go by a key's position and not its letter.
