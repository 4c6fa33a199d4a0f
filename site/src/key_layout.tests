test "white keys fill the keyboard from left to right, and each black key is between two" {
  var edge = 0.0
  for note in lowest_note..=highest_note {
    if is_black(note) {
      expect (center(note) - edge).abs() < 0.001
    } else {
      expect (center(note) - width(note) / 2.0 - edge).abs() < 0.001
      edge += width(note)
    }
  }

  expect (edge - 100.0).abs() < 0.001
}
