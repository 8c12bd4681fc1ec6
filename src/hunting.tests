import ./hunters { Hunter }
import ./weeks { sight_of }

const bare: [Percent; strip_count] = [0; strip_count]

fn census_of(animals: [(Species, Place, Size)]) -> Census {
  var census = Census.new()
  for (kind, place, count) in animals { census.of(kind).admit(place, count) }
  census
}

test hidden {
  100, 0   => 0
  100, 50  => 47
  100, 100 => 95
  1, 100   => 0
}

test "kestrels catch more in stubble than in tall cover, and are fed by what they catch" {
  for (cover, caught) in [(0, 100), (100, 5)] {
    var census = census_of([(:kestrel, 3, 3), (:mouse, 3, 200), (:mouse, 4, 200)])
    var rng = random.new(1)
    expect hunt(edit census, edit rng, :kestrel, 3, cover, 100_000) == 10 * caught
    expect census.of(:mouse).count(3) == 200 - caught and census.of(:mouse).count(4) == 200
    expect census.of(:mouse).tallies[3].eaten_by[Int(Species.kestrel)] == caught
  }
}

test "a hunter stops when it's full" {
  var census = census_of([(:kestrel, 0, 1), (:mouse, 0, 600)]), rng = random.new(1)
  expect hunt(edit census, edit rng, :kestrel, 0, 0, 5000) == 50
}

test "lizards leave mice alone" (seed: u32) {
  var census = census_of([(:lizard, 0, 23), (:mouse, 0, 100), (:grasshopper, 0, 100)])
  var rng = random.new(seed)
  expect hunt(edit census, edit rng, :lizard, 0, 0, 100_000) == 50
  expect census.of(:mouse).total() == 100 and census.of(:lizard).total() == 23
}

test "a kestrel flies to the most prey within its sight, and no further" {
  var census = census_of([(:kestrel, 0, 1), (:mouse, 1, 20), (:mouse, 4, 50), (:mouse, 5, 900)])
  expect seek(edit census, :kestrel, 0, bare) == 4
  expect census.of(:kestrel).count(4) == 1 and census.of(:kestrel).total() == 1
}

test "it prefers a few mice in the open to many in tall cover" {
  var census = census_of([(:kestrel, 0, 1), (:mouse, 1, 100), (:mouse, 2, 30)]), covers = bare
  covers[1] = 100
  expect seek(edit census, :kestrel, 0, covers) == 2
}

test "it avoids a strip that's crowded with other kestrels" {
  var census = census_of([(:kestrel, 0, 1), (:kestrel, 1, 9), (:mouse, 1, 60), (:mouse, 2, 40)])
  expect seek(edit census, :kestrel, 0, bare) == 2
}

test "it stays if nothing is better, and takes the nearer of two that are as good" {
  expect best_in_sight([0; strip_count], 5, 4) == 5
  expect best_in_sight([0, 7, 0, 0, 0, 0, 0, 7, 0, 0], 5, 4) == 7
}

test "each hunter detects a feast at the edge of its sight on either side, and none beyond" {
  hunter = each(Hunter.all)
  from = each(0..strip_count)
  for feast in 0..strip_count {
    var census = census_of([(hunter.species, from, 1), (:grasshopper, feast, 1000)])
    is_in_sight = (feast - from).abs() <= sight_of(hunter)
    expect seek(edit census, hunter.species, from, bare) == if is_in_sight { feast } else { from }
  }
}

test "it counts itself among the others on a strip that it would join" {
  var census = census_of([(:kestrel, 0, 1), (:kestrel, 1, 1), (:mouse, 0, 50), (:mouse, 1, 60)])
  expect seek(edit census, :kestrel, 0, bare) == 0
}
