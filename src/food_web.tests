import ./farm { monoculture }
import ./games { game_after_weeks }

fn drawn(current: Game) -> List<Text> {
  var frame = Frame.new((width, height))
  draw(edit frame, current)
  frame.text().lines().map(line => "{line}")
}

fn numbers_in(line: Str) -> List<Int> {
  digits = line.bytes.map(byte => if byte.is_digit() { byte } else { ' ' })
  digits.words().filter_map(word => word.to_int())
}

test "before the first week, nothing has been eaten" {
  lines = drawn(game_after_weeks(1, monoculture, 0))
  expect lines[3] == "Mice ◀┄┄┄┄┄┄ Crops ┄┄┄┄┄┄▶ Hoppers ┄┄┄┄┄┄▶ Lizards"
  expect lines[1].contains("Kestrels 16 fed")
}

test "every number is the farm's own, and is on the right arrow" {
  current = game_after_weeks(1, monoculture, each(3, 20, 21, 30, 40, 68, 69))
  week = current.history.latest()
  lines = drawn(current)
  for (bird, row, link_row) in [(Species.kestrel, 1, 2), (:secretary, 6, 5)] {
    mice: List<Int> = [week.meals(bird, :mouse)]
    others: List<Int> = [week.meals(bird, :grasshopper), week.meals(bird, :lizard)]
    expect numbers_in(lines[row]) == mice.filter(meals => meals > 0) + [week.count(bird)]
    expect numbers_in(lines[link_row]) == others.filter(meals => meals > 0)
  }

  eaten = current.farm.crops_eaten
  ground: List<Int> = [
    eaten[Int(Pest.mouse)],
    eaten[Int(Pest.grasshopper)],
    week.meals(:lizard, :grasshopper),
  ]
  expect numbers_in(lines[3]) == ground.filter(amount => amount > 0)
  expect numbers_in(lines[4]) == [week.count(:mouse), week.count(:grasshopper), week.count(:lizard)]
}

test "the kestrels feast at harvest, and in winter the secretary birds starve" {
  harvest = drawn(game_after_weeks(1, monoculture, 22))
  winter = drawn(game_after_weeks(1, monoculture, 44))
  expect harvest[1].contains("feasting") and harvest[1].contains("┏━")
  expect winter[6].contains("starving") and winter[4].contains("asleep")
}

test "an arrow is heavy for a third of a diet or more, and dotted for none" {
  expect [0, 1, 32, 33, 99].map(amount => link("", amount, 99, plain).weight)
    == [Weight.unused, :light, :light, :heavy, :heavy]
}
