import ../testing/tracks { main_line }

test "the fields ripen one after another, two plots a day" {
  var plots = plant(:sweetwater)
  var cut = List<Text>()
  for day in 1..=5 {
    cut.push(grow(edit plots, Track(), day).map(load => "{load.grower.title}").join("+"))
  }

  expect cut
    == ["Amara+Amara", "Amara+Amara", "Baptiste+Baptiste", "Baptiste+Baptiste", "Chandra+Chandra"]
}

test "a cut plot goes through stubble and shoots, and is cut again fifteen days later" {
  var plots = plant(:sweetwater)
  var stages = List<Stage>(), cut_on = List<Int>()
  for day in 1..=16 {
    if grow(edit plots, Track(), day).any(load => load.hex == Hex(10, 4)) { cut_on.push(day) }
    stages.push(plots[Hex(10, 4)].stage())
  }

  expect cut_on == [1, 16]
  expect Stage.all.map(stage => stages.find(stage) else -1) == [0, 2, 6, 12]
}

test "nothing grows under track" {
  var plots = plant(:sweetwater)
  _ = grow(edit plots, Track(), 1)
  _ = grow(edit plots, main_line(4), 2)
  expect plots[Hex(10, 4)].days_to_cut == 15
  expect plots[Hex(11, 3)].days_to_cut == 14
}
