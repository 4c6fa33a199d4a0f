expect name(48) == "C3" and name(59) == "B3" and name(60) == "C4" and name(70) == "B♭4"
expect chord_named("G4 C3 F♯4").notes() == [67, 48, 66]

test "a chord has the same name in any inversion" {
  expect chord_name(chord_named("C4 E4 G4")) == "C"
  expect chord_name(chord_named("G3 C5 E4")) == "C"
  expect chord_name(chord_named("E4 A4 C4")) == "Am"
  expect chord_name(chord_named("D4 F4 B3")) == "Bdim"
  expect chord_name(chord_named("F4 G3 B3")) == "G7"
  expect chord_name(chord_named("C4 F4 G4")) == "Csus4"
}

test "a doubled note counts once" {
  expect chord_name(chord_named("C3 G3 C4")) == "C·G"
  expect chord_name(chord_named("E4 G4 G4")) == "Em"
}

test "a chord with no usual name is spelled from the bottom up" {
  expect chord_name(chord_named("D4 C4 C♯4")) == "C·C♯·D"
  expect chord_name(chord_named("D4 C4 D4")) == "C·D"
}
