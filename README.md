# A Piano Tries Its Keys

A puzzle in twelve houses. A piano holds three notes, and the doors answer to the distances between
them. Get it to the garden in as few notes as you can, and it plays your route back as a chord
progression. The page synthesizes its own sound.

- **Play a note** by clicking a key, or by typing: the Z row is the lower octave, and the Q row the
  upper.
- **Roll** by clicking a room, or with the arrows. Rolling, undoing (Backspace) and hints (?) are free.
- **Read the keyboard.** The held notes are gold, and the next to go is striped. Brackets give their
  distances, and the numbers on a key are doors that it would open.
- The browser keeps your best scores, and your latest route in each house until you start it over,
  which Undo can take back. A finished route can be sent as a link.
- **Build** a house of your own, or change a copy of one, and send it to a friend. Choose a room on the
  picture to change it, or a + to add one. With a keyboard, the arrows choose a room, Enter goes to its
  fields, and Escape comes back. Give it a tip, for a clue or a greeting.

It's written in Stet, whose pages are experimental. It has only been tried in Chromium.

    stet run --watch       # serves it at http://127.0.0.1:8080 (needs Node 22.15 or later)
    stet test              # runs the tests, some of them in Chromium
    stet test --scripts    # also listens to the built page, looks at it, types and builds in it
    stet prove             # proves the claims
    stet release           # writes the site to site/dist

## The rules

From [SPEC.md](SPEC.md):

1. A door is open exactly when two held notes are its number of semitones apart.
2. A new note always replaces the oldest.
3. Stairs shift the whole chord.
4. Every chord is shown on the keyboard as it sounds.

These must always hold too:

- No chord is struck while a dialog is open.
- "Start over" and then Undo leaves the player's saved route and scores exactly as they were, in any
  tab, and even with a visit to the workshop between them.
- A tab never replaces a newer route from another tab, except by a move.
- A friend's route never becomes the player's own, or earns them a score.
- Every house that can be played or sent has a way out, in exactly its "best possible" notes and no
  fewer.
- A link opens exactly the house that was sent.
- Building, opening or keeping one house never changes another house, its score or its route.
- A copy is exactly the house that its button says, and making it changes no other house, score or route.
- Changing a tip never changes a best possible, a score or a route.
- A tip is only ever shown as plain text.

Where the spec is silent, these were decided:

- The piano starts with three notes. A key that's already ringing replaces the oldest like any
  other, so a note can be held twice. Distances aren't folded into an octave: 16 doesn't open a 4.
- The keyboard runs from C3 to C5. Stairs refuse a chord that would leave it, which keeps rule 4.
- Typed notes go by a key's place, and are labeled as on a US keyboard.
- On the stairs the keyboard shows the new chord at once, and the sound slides to it in about a
  fifth of a second. A chord that's replaced is damped, though the house's echo lasts a moment.
- Opening a dialog stops the playback, even one that's about to begin, and stops a rolling piano where
  it is. Whatever is ringing is damped. Closing it resumes nothing.
- No key plays in a room where somebody is asleep.
- From the fifth house on, most keys are lost, and some can be picked up. With every key to hand,
  shifting a chord would hardly matter, since it changes no distances.
- The fewest possible notes earn three stars, up to two more earn two, and any way out earns one.
  Hints are free, and cost no stars.
- The twelve houses keep their numbers, and a link that works today goes on working. Any new house
  comes after them.
- After "Start over", Undo brings the whole route back and saves it again. A finished one comes back
  in the garden, with no playback. The chance lasts until a move is made, a different house is played or
  the page is reloaded, so a hint, a refused move or starting over again doesn't end it. "Try it
  yourself" isn't starting over.
- That chance outlasts any way of coming back to the same house, even with a new name or tip, which the
  game then shows. But if another tab has saved moves there since starting over, and hasn't taken them
  back, Play or the house's number opens that route instead.
- A house opens where it was left, even in the garden. A friend's link never replaces that route. If
  two tabs play the same house, the route of the last to move is kept.
- Once another tab has changed a house's saved route, "Start over" and Undo change only what the old tab
  shows. That lasts until the old tab makes a move, or opens the saved route by a reload, Play or the
  house's number. A tab that was frozen while a route was changed and changed back doesn't count as old.
- The keys stay on the screen in any window, and keep their colors in a high-contrast theme.
- On a phone (844×390, 740×360 or 360×740), these are in view together: every room and door, the keys
  and their brackets, the sentence about the last move, the count of notes, and Hint and Undo, or in
  the garden the playback button and "Next house". A door's badge is at least 15 pixels across. The
  rest may take a scroll, and each house opens at the top of the page.
- One press is one Undo, however long it's held, as one press is one note. Backspace undoes the last
  roll in the garden too. A held arrow goes on rolling.
- While the paper roll has the focus, left and right scroll it and don't roll the piano.
- If the browser refuses sound, the game goes on in silence.

### Built houses

- A house is at most four rooms across and three floors high. Its lowest floor is the ground or one
  cellar, and it has a room on the ground. The garden is on the ground, right of the last column.
- A door, marked 1 to 12, joins two neighbors or leads to the garden. Stairs, rising 1 to 12, join a
  room to the one above. A change that leaves either leading nowhere removes it.
- The starting room can't be removed. Up to three different lost keys lie about, one to a room, and
  none in the starting room. A name has 1 to 30 characters.
- A house may have a tip, which is one line of up to 120 characters. The game shows it in place of "Get
  the piano to the garden." A new house has none, and neither has a copy of one of the twelve. A copy
  of a built house starts with that house's tip.
- Each listed house has "Make a copy", which opens a copy of it in the workshop just as it's listed, even
  with no way out. The button above the list copies the game's house. If that's a built house that isn't
  listed exactly as it is, the button ends "as last played", and a long name wraps and never hides that.
- A change that breaks these limits is refused, with a sentence. Undo takes back changes one at a
  time, until the house is left, so Play ends it. Typing in the workshop makes no move in the game.
- After each change the workshop gives the fewest notes that get out, or says that there's no way out
  and marks the rooms that can never be reached. Until it knows, it says so, and offers no older
  answer, no Play and no link. Neither that nor a hint freezes the page.
- A built house plays under all the rules of the twelve. In its garden, "My houses" replaces "Next
  house".
- Every house is saved at each change, even with no way out, and the page says if it can't be. Deleting
  one asks first. Two tabs that work on different houses lose neither.
- "My houses" and the question before deleting both show a house's whole tip, on a phone too, or none if
  it has none. The question follows another tab's changes to that house, and closes if it's deleted there.
- A score and a route belong to a house's rooms, doors, stairs, start, chord and keys, and not its name
  or its tip. A built house shares nothing with the twelve, and doesn't count toward their stars.
- A link holds the whole house, its name and its tip, and a finished route's link does too. The house
  joins a friend's list only by "Keep this house", which never replaces another or adds the same one
  twice.
- A link that's cut short within the house, breaks the limits, has no way out or names a missing house
  number says so, and opens the usual first screen.

Where the tickets for these were silent, these were decided:

- A new house is a parlor with a door 5 to the garden, C4 E4 G4 and every key. A room is added beside
  another, on any side, and removing one may leave a gap. A door to the garden stays if the garden
  moves up to it, or a room takes the garden's place.
- A character is what a reader would count as one, so an accent or a joined emoji adds nothing. Spaces
  round a name or a tip are dropped, and one spell of typing either is one change. Going to another tab
  ends a spell, as leaving the field does. Rubbing out all of a name leaves the old name, but rubbing out
  a tip leaves no tip.
- Giving the piano a key that's lying about is refused, and so is starting in a room that has one.
  The opening notes may repeat, and needn't be keys that the piano has.
- A tip that's too long leaves the last one that fitted. Typing a tip that ends as it began leaves
  nothing to undo. Spaces inside a tip are shown as they were typed.
- As in the twelve, a tip isn't shown in the garden or beside a friend's route. On an upright phone, one
  of more than three lines scrolls in its place, or of more than one while the route can't be saved.
- A house with no tip has the link that it always had. A link whose tip has a line break, or spaces round
  it, breaks the limits. A tip makes a link longer: by 241 characters for 120 English letters, but by
  over 8,000 for 120 of the longest joined emoji, which some hosts may refuse. With a name of them too,
  the longest link is about 10,500 characters.
- "The same house" means the same name and tip too, so one that differs only in those can be kept
  beside it. They share a score and a route, which outlast deleting either.
- The workshop is silent. Going there stops the game as a dialog does, and a reload stays there. The
  game keeps the house as it was when it was opened, until Play is pressed on the changed one.
- If two tabs change the same house, each shows the latest change, and Undo stops at the other's.
- A best possible is never saved or sent, but worked out at each visit. That takes a few seconds in the
  hardest houses. "My houses" works them out one at a time, so one can wait behind several hard ones. If
  the browser can't start the thread for it, the page says so.

## What's proved

These hold for every house and chord, but they're about what the game works out. That the page draws
those answers, makes the move that you asked for, and saves and loads the right things is only tested.
Nor do the proofs rule out a hang or a crash.

**Moving**

- Indoors, the piano passes a door exactly when two held notes are its number of semitones apart. It
  never passes a wall. Except from the garden, it can always roll straight back, with the chord it had.
- A key plays exactly when the piano has it, and is indoors in a room that isn't hushed. It replaces the
  oldest note and changes nothing else. Rolling gains a key only where one lies.
- Stairs shift all three notes by their number, up or down as the piano goes. They refuse only a chord
  that would leave the keyboard, and never open or shut a door.
- A route starts with its house's own room, chord and keys, and every step follows those rules, even
  if it came from a link or was saved. A refused move changes nothing, only played notes are counted,
  and undoing a move removes just that one.
- A hint is worked out from a route to the garden that has the fewest notes. A click on a room is worked
  out as a route to that room that plays no note. Each is found whenever there is one.

**Seeing and hearing**

- The brackets' numbers are the distances between the held notes, so they include a door's number
  exactly when it's open. A key's numbers never name a door that it wouldn't open, or leave out a shut
  one that it would.
- The progression is the opening chord, and then the chord after each note and flight of stairs, in
  order. Each flight is rightly marked as up or down.
- The plan for a playback has every step once and in order. It strikes a chord at the start and at each
  note and flight, so at every change of chord.
- The synthesizer is only ever sent silence, or the chord that the keyboard is drawn from: all three
  notes and no others. Nothing else in the page can make a sound. This relies on Stet's experimental
  model of a page. What then comes out, including the slide on the stairs, is only tested.
- No chord is sent while the game knows that a dialog or another screen is showing, which is checked on
  every call. That it always knows, and that the playback and a rolling piano stop, are only tested.

**Scores and routes**

- Recording a score never loses one, makes one worse, or changes another house's. Only making a move
  can record one. That it's recorded just in the garden, with the route's count of notes, is only tested.
- Only a move, an undo or starting over in the game can save a route.
- Starting over, once or twice, and then undoing gives back exactly the route that there was, even after
  coming back to the house, if no other tab has saved since. A refused move keeps that chance, and a move
  that's made ends it. That the game knows it's the same house, and that nothing else ends the chance
  early, are only tested.
- A tab that has noticed another tab's change to the saved route saves no route until it makes a move or
  opens a house afresh. That it always notices is only tested.
- Once a route is marked as a friend's, it's never changed, saved, scored or brought back by Undo.
  Marking it when the link opens is only tested.
- Any route, finished or not, is written as letters that read back as that same route. A link's route is
  refused unless it's a way out of the house.

**Built houses**

- A built house keeps to the limits on rooms, doors, stairs, start and lost keys, even if it came from a
  link or was saved. That's checked whenever one is made. Which names and tips are allowed is only tested.
- One that can be played or sent has a way out in exactly its best possible, and none in fewer notes.
  For the twelve, that's only tested.
- One is said to have no way out only if it has none. The rooms that are then listed are just those
  that the piano can't reach.
- A new name or tip changes nothing else, and no other change alters either. That the other changes do
  what they say is only tested.
- With a new tip, a house has the same best possible, score and route. The game gets the tip that the
  house had when it was opened, or the usual sentence if it had none.
- Every built house is written as a code, for links and for saving, that reads back as that same house,
  name and tip. A code that's cut short is never read.
- A built house's score and route are filed under a label that none of the twelve has. Two built houses
  get the same label just when they differ in nothing but their names and tips. That the game files them
  by that label, and that changing one house leaves the others alone, are only tested.

## What's only tested

Rule 4 as a whole is only tested, including that the page sounds anything at all. So is the page's
side of the other three rules, and that a tip is shown only as plain text.

- **The rules, as the page shows them** (game.tests). After each step of all twelve ways out, of their
  playback, and of generated play, the lit keys are the last chord struck, and each door's class and
  label fit the held notes.
- **What really sounds** (test/listen.mjs). It records the built page and names the pitches: all 25
  keys to about ten cents, damping, the slide on the stairs, a note held twice, one playback, muting,
  and silence behind each dialog. It can't tell a faint note an octave up from an overtone. Nobody has
  listened to the page.
- **What's really seen** (test/look.mjs). It reads pictures of the built page, at a desktop's size and
  a phone's both ways up: gold and striped keys, lost and dimmed keys, a hint's outline, open and shut
  doors, blue rooms, and that numbers stand out from their badges. It doesn't read the digits
  themselves. It also checks that keys, brackets and doors follow a move within half a second, a
  high-contrast theme, and that every chord's name fits its bar in this browser's font.
- **What fits on a phone** (test/fit.mjs), at each step of the twelve and of the largest built house,
  at all three sizes, with a touch screen and without. That's in this browser's fonts, and no real
  phone has been tried.
- **Playing without a mouse** (test/type.mjs): other layouts, scrolling, and copying a link by hand.
- **That a route is saved at each move and comes back,** after generated play and then a reload,
  another house, a friend's link or another tab. After generated play too, starting over and undoing
  leaves all that's saved as it was, and nothing follows the opening of a dialog.
- **Two tabs in one house** (saving.tests), against a plain model: generated notes, undos, starting over
  and ways of leaving and coming back. progress.tests adds finished routes and a tab that was frozen. A
  browser has no lock on its storage, so if two tabs save within a few milliseconds, one may be lost.
- **That a held shortcut acts once,** apart from the arrows (controls.tests).
- **That a copy is the house that its button says,** and that the tip in the list or the question is that
  of the house that's sent or deleted (my_houses.tests). test/my_houses.mjs reads the longest tips and
  "as last played" on a phone, and reaches every button.
- **Building** (workshop.tests, bench.tests, my_houses.tests and reports.tests): the ticket's eight
  cases, undo, two tabs at once, full storage and bad links. Adding and removing rooms is compared
  with a plain model. test/build.mjs checks that the built page doesn't freeze on the hardest house,
  and that a finger reaches every room and key on a phone.
- **Tips** (tips.tests): their ticket's six cases, undo, and two tabs at once. test/tips.mjs checks that
  the longest can be read on a phone, and push nothing that's needed out of view.
- **That the search takes the fewest moves,** against slow, plain searches on generated houses. One
  of those confirms the twelve's "best possible" too, and another that their every room can be reached.
- That the piano makes a click's rolls in order, and that a link gets through the address whole.
- Which rooms are hushed, the paper roll's captions and the other labels, chord names, the timing of
  playback, saving scores, the stars, and that the keys are on the screen in eleven sizes of window.

Nothing checks the furniture, the sky, the buttons' icons or the other animations.

## The code

It's all in site/src, and a view's styles are beside it. The scripts in test/ are JavaScript that
drives Chromium, because a Stet page test can't hear the page, read its pixels, tell what covers
what, or type in another layout.

| | |
|-|-|
| The rules | chord, keys, house, moves, journey, visit, design, changes |
| Other plain functions | levels, routes, reports, intervals, notes, voicing, playback, scores, links, codes, words, plan, key_layout |
| State | game, progress, sound, synth, shelf, surveyor, bench, sharing |
| The game's views | app, scene, piano, furniture, outdoors, keyboard, controls, panel, paper_roll, picker, help, modal |
| The workshop's views | my_houses, workshop, blueprint, room_fields, piano_fields, standing |

The page uses Stet's look, icons, dialog, shortcuts, toasts and tooltips, and the workshop uses
extra/undo. The game leaves that, because the route is already its own history and has to be kept for
playback. The page leaves extra/zoomable, because each house fits its frame and the arrow keys roll the
piano or choose a room, and extra/data_table, because "My houses" is a gallery of pictures with nothing
to sort or filter. Deleting asks in a Modal and not by `dialog.confirm`, so that every dialog is
counted. The notes' keys bypass widgets/shortcuts, since they go by a key's position and not its letter.
