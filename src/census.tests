test "each change is written beside the count" {
  var mice = Population.new()
  mice.admit(2, 50)
  mice.bear(2, 10)
  mice.feed_to(:kestrel, 2, 7)
  mice.bury(2, :hunger, 1)
  mice.bury(2, :exposure, 2)
  mice.bury(2, :age, 3)
  mice.move(2, 3, 20)
  mice.see_off(2, 4)

  expect mice.tallies[2] == Tally {
    count: 23,
    born: 10,
    went: 20,
    arrived: 50,
    departed: 4,
    eaten_by: [0, 0, 0, 7, 0],
    starved: 1,
    exposed: 2,
    aged: 3,
  }

  expect mice.tallies[3] == Tally { count: 20, came: 20 }
  expect mice.total() == 43
}

test "each species is counted by itself" {
  var census = Census.new()
  census.of(:lizard).admit(0, 5)
  expect Species.all.map(kind => census.of(kind).total()) == [0, 0, 5, 0, 0]
}
