# A Piano Tries Its Keys

A puzzle in twelve houses. A piano holds three notes, and the doors answer to the distances between
them. Get it to the garden in as few notes as you can, and it plays your route back as a chord
progression. The page synthesizes its own sound.

- **Play a note** by clicking a key, or by typing: the Z row is the lower octave, and the Q row the upper.
- **Roll** by clicking a room, or with the arrows. Rolling, undoing and hints are free.
- **Read the keyboard.** The held notes are gold, and the next to go is striped. Brackets give their
  distances, and the numbers on a key are doors that it would open.
- Your best scores are kept in the browser, and a finished route can be sent as a link.

It's written in Stet, whose pages are experimental. It has only been tried in Chromium.

    stet run --watch    # serves it at http://127.0.0.1:8080 (needs Node 22.15 or later)
    stet test           # runs the tests, some of them in Chromium
    stet prove          # proves the claims
    stet release        # writes the site to site/dist

## The rules

From [SPEC.md](SPEC.md):

1. A door is open exactly when two held notes are its number of semitones apart.
2. A new note always replaces the oldest.
3. Stairs shift the whole chord.
4. Every chord is shown on the keyboard as it sounds.

Where the spec is silent, these were decided:

- The piano starts with three notes. A key that's already ringing replaces the oldest like any
  other, so a note can be held twice. Distances aren't folded into an octave: 16 doesn't open a 4.
- The keyboard runs from C3 to C5. Stairs refuse a chord that would leave it, which keeps rule 4.
- No key plays in a room where somebody is asleep.
- From the fifth house on, most keys are lost, and some can be picked up. With every key to hand,
  shifting a chord would hardly matter, since it changes no distances.
- The fewest possible notes earn three stars, up to two more earn two, and any way out earns one.

## What's proved

These hold for every house and chord. They say nothing about a call that panics, as one would for a
room at the very end of the integers.

- Indoors, the piano passes a door exactly when two held notes are its mark apart. It never passes a
  wall, and can always roll straight back with the chord that it had, except from the garden.
- A key plays exactly when the piano has it and is in neither a hushed room nor the garden. It
  replaces the oldest note and changes nothing else. Rolling gains a key only where one lies.
- Stairs shift all three notes alike, up on the way up and down on the way down. They refuse only a
  chord that would leave the keyboard, and never open or shut a door.
- Every step of a route follows those rules, including a route from a link. A refused move changes
  nothing, only played notes are counted, and undo removes just the last step.
- The progression's chords are the route's own, in order, and there are as many as the opening
  chord, the notes and the flights of stairs.
- The tones worked out for a chord are all of its notes and no others.
- The distances worked out for the brackets include a door's number exactly when it's open. Those
  for a key never name a door that it wouldn't open, or leave out a shut one that it would.
- Recording a score never loses one or makes one worse.

## What's only tested

- Everything that's drawn, and that the chord sent to the synthesizer is the one lit on the keyboard,
  in play and in playback. So rule 4 as a whole is tested, and not proved.
- The search behind hints and clicks, against a slow, plain one on generated houses. It confirms each
  house's "best possible", and a test plays all twelve through the page in that many notes.
- Chord names, the timing of playback, saving, links, and the layout on a phone.
- That the synthesizer runs in Chromium without an error. Its pitches were checked once with a
  spectrum analyzer, but nobody has listened to it.

## The code

It's all in site/src, and a view's styles are beside it.

| | |
|-|-|
| The rules | chord, keys, house, moves, journey |
| Other plain functions | levels, routes, intervals, notes, voicing, playback, scores, links, words, plan, key_layout |
| State | game, progress, sound, synth |
| Views | app, scene, piano, furniture, outdoors, keyboard, controls, panel, paper_roll, picker, help |

The page uses Stet's look, icons, dialog, shortcuts, toasts and tooltips. It leaves extra/undo,
because the route is already its own history and has to be kept for playback, and extra/zoomable,
because each house fits its frame and the arrow keys roll the piano. The notes' keys bypass
widgets/shortcuts, since they go by a key's position and not its letter.
