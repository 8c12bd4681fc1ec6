test "an account has only what happened between its two censuses" {
  var earlier = Population.new()
  earlier.admit(2, 40)
  earlier.bear(2, 10)
  earlier.move(2, 3, 5)

  var later = copy earlier
  later.bear(2, 9)
  later.admit(2, 8)
  later.move(3, 2, 1)
  later.feed_to(:kestrel, 2, 3)
  later.feed_to(:secretary, 2, 4)
  later.bury(2, :hunger, 2)
  later.bury(2, :exposure, 3)
  later.bury(2, :age, 4)
  later.move(2, 1, 10)
  later.see_off(2, 6)

  on_strip = Account {
    opening: 45,
    born: 9,
    moved_in: 9,
    eaten: 7,
    starved: 2,
    exposed: 3,
    aged: 4,
    moved_out: 16,
    closing: 31,
  }

  expect of_strip(earlier, later, 2) == on_strip
  expect of_farm(earlier, later)
    == Account { ..on_strip, opening: 50, moved_in: 8, moved_out: 6, closing: 45 }
}
