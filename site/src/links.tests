import ./twelve { levels }

test "a route reads back as it was written" {
  journey = read_way_out(levels[4].house, "RjRyDxR") else panic("that's a way out")
  expect journey.notes_played() == 3 and write_route(journey) == "RjRyDxR"
}

test "a route that's cut short, breaks a rule or isn't one is refused" {
  expect read_way_out(levels[0].house, "RvR") is not none
  expect read_way_out(levels[0].house, each("", "Rv", "RR", "RvRR", "RzR", "R♯R")) is none
}
