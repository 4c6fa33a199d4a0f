const c_major = Chord { oldest: 60, middle: 64, newest: 67 }

fn marks_opened(chord: Chord) -> List<Int> {
  var marks = List<Int>()
  for mark in 1..=12 {
    if chord.opens(mark) { marks.push(mark) }
  }

  marks
}

test "a chord opens the doors of its three distances, whatever order its notes came in" {
  expect marks_opened(c_major) == [3, 4, 7]
  expect marks_opened(Chord { oldest: 67, middle: 60, newest: 64 }) == [3, 4, 7]
}

test "distances aren't folded into an octave" {
  expect marks_opened(Chord { oldest: 48, middle: 64, newest: 67 }) == [3]
  expect marks_opened(Chord { oldest: 48, middle: 60, newest: 72 }) == [12]
}

test "a key that's still ringing pushes out the oldest note like any other" {
  expect c_major.with_note(60).notes() == [64, 67, 60]
  expect c_major.with_note(67).notes() == [64, 67, 67]
  expect marks_opened(c_major.with_note(67).with_note(67)) == []
}

test "a chord shifts as far as either end of the keyboard, and no further" {
  expect c_major.shifted(5) == Chord { oldest: 65, middle: 69, newest: 72 }
  expect c_major.shifted(6) is none
  expect c_major.shifted(-12) == Chord { oldest: 48, middle: 52, newest: 55 }
  expect c_major.shifted(-13) is none
}
