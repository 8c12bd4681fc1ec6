import ./crops { Plan }
import ./patchworks { forecast }

fn covers(plan: Plan) -> List<Percent> { forecast(plan).map(strip => strip.cover) }

test "grain grows tall, and leaves stubble for the rest of the year" {
  cover = covers(Plan.usual(:wheat))
  expect cover[0] == 0 and cover[..20].is_sorted() and cover[19] == Crop.wheat.height
  expect cover[20..].all(each_week => each_week == stubble_cover)
}

test "hay grows back, and a wild strip gives cover all year" {
  cover = covers(Plan.usual(:hay))
  expect cover[12] == stubble_cover and cover[30] == Crop.hay.height
  expect covers(Plan.usual(:wild)).all(each_week => each_week >= 60)
}

test "a cut spills seed, and then leaves almost no food" {
  year = forecast(Plan.usual(:wheat))
  expect year[19].seeds(19) > year[20].seeds(20) > year[21].seeds(21) > year[22].seeds(22)
  expect year[22].seeds(22) * 10 < year[19].seeds(19)
  expect year[22].leaves() * 10 < year[19].leaves()
}

test "a strip is cut once, in its planned week" (plan: Plan) {
  var strip = Strip.new(plan.crop), cuts = List<Int>()
  for week in 0..calendar.weeks_in_year {
    strip.grow(week)
    if strip.cut_if_due(plan.cut, week) is not none { cuts.push(week) }
  }

  expect cuts.size <= 1 and cuts.first() == plan.cut
}

test "what the pests eat comes off the sale" {
  var strip = forecast(Plan.usual(:wheat))[19]
  expect strip.be_eaten(2500) == 250 and strip.percent_eaten() == 25
  expect strip.cut_if_due(20, 20) == Harvest { sale: 750, lost: 250 }
  expect strip.be_eaten(2500) == 0
}

test "tired soil comes off the worth first, and the pests take their share of what's left" {
  var strip = Strip.new(:barley)
  strip.sow(:barley, 90)
  strip.grow(13)

  // Nine tenths of $925 is $832.50.
  expect strip.be_eaten(2500) == 208
  expect strip.cut_if_due(14, 14) == Harvest { sale: 624, lost: 208 }
}

test "a crop that the pests have finished sells for nothing" {
  var strip = forecast(Plan.usual(:wheat))[19]
  expect strip.be_eaten(each(10_000, 50_000)) == 1000
  expect strip.cut_if_due(20, 20) == Harvest { sale: 0, lost: 1000 }
}

test "sowing ploughs a strip, unless it stays under the same grass" {
  var kept = Strip.new(:wild), ploughed = Strip.new(:wild)
  kept.sow(:wild, 100)
  ploughed.sow(:hay, 100)
  expect kept == Strip.new(:wild) and ploughed.cover == 0
}
