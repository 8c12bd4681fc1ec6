// The animals, and who eats whom.

// `nourishment` is what one is worth as a meal, counted in grasshoppers. `sight` is how many strips
// it can detect on each side of its own.
pub table Species | title: Str        | nourishment: Size | sight: Size {
  grasshopper     | "Grasshoppers"    | 1                 | 1
  mouse           | "Mice"            | 10                | 1
  lizard          | "Lizards"         | 6                 | 1
  kestrel         | "Kestrels"        | 0                 | 4
  secretary       | "Secretary birds" | 0                 | 3
}

// These three are the game's rules, and not numbers to tune.
claim Species.lizard.sight == 1 and Species.kestrel.sight == 4 and Species.secretary.sight == 3

pub const species_count = 5

// How many of these hunters it takes to catch half of the prey that's in view in one week, or none
// if they don't eat it.
pub table hunters_to_catch_half(hunter: Species, prey: Species) -> Size? {
  :lizard    | :grasshopper => 23
  :kestrel   | :grasshopper => 52
  :kestrel   | :mouse       => 3
  :kestrel   | :lizard      => 120
  :secretary | :grasshopper => 17
  :secretary | :mouse       => 9
  :secretary | :lizard      => 73
  _          | _            => none
}

pub fn Species.eats(self, prey: Species) -> Bool { hunters_to_catch_half(self, prey) is not none }

// Nothing eats its own kind, or anything above it in the list.
claim every hunter: Species, prey: Species {
  if hunter.eats(prey) { Int(prey) < Int(hunter) }
}
