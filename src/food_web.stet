// Who ate whom in the last week. An arrow points to the eater, and is heavy for a staple and dotted
// when nothing passed along it.
import extra/tui { Frame }
import ./calendar
import ./game { Game }
import ./history { Sample }
import ./hunters { Hunter }
import ./paint { centered, faint, ink, plain, species_color }
import ./pests { Pest }
import ./species { Species }

pub const width = 50
pub const height = 7

// The columns of the lines that run up and down from each prey.
const mouse_column = 1
const grasshopper_column = 29
const lizard_column = 46

// The birds' names and moods lie between these columns.
const bird_left = 17
const bird_right = 42

// `corners` are the top left, top right, bottom left and bottom right.
table Weight | across: Str | upright: Str | corners: [Str; 4] {
  unused     | "┄"         | "┆"          | ["╭", "╮", "╰", "╯"]
  light      | "─"         | "│"          | ["╭", "╮", "╰", "╯"]
  heavy      | "━"         | "┃"          | ["┏", "┓", "┗", "┛"]
}

data Link { label: Text, weight: Weight, color: u8 }

// A staple is at least a third of the eater's food.
fn link(label: Str, amount: Size, diet: Size, color: u8) -> Link {
  if amount == 0 { return Link { label: "", weight: :unused, color: faint } }
  Link { label, weight: if 3 * amount >= diet { :heavy } else { :light }, color }
}

fn meal_link(week: Sample, hunter: Species, prey: Species) -> Link {
  meals = week.meals(hunter, prey)
  diet = Species.all.sum(kind => week.meals(hunter, kind) * kind.nourishment)
  link("{meals}", meals * prey.nourishment, diet, species_color(prey))
}

fn crop_link(game: Game, pest: Pest) -> Link {
  eaten = game.farm.crops_eaten[Int(pest)]
  link(paint.money(eaten), eaten, game.farm.crops_eaten.sum(), paint.crop_color(:wheat))
}

// A level line of this length, with its label in the middle.
fn Link.line(self, length: Size) -> Text {
  spare = max(length - @label.char_count(), 0)
  "{@weight.across.repeat(spare / 2)}{@label}{@weight.across.repeat(spare - spare / 2)}"
}

pub fn draw(edit frame: Frame, game: Game) {
  paint.clear(edit frame)
  frame.put(0, 0, "Food web", ink(plain, bold: true))
  frame.put(9, 0, "eaten in the last week", ink(faint))
  draw_ground(edit frame, game)
  draw_bird(edit frame, game, :kestrel, is_above: true)
  draw_bird(edit frame, game, :secretary, is_above: false)
}

fn draw_ground(edit frame: Frame, game: Game) {
  week = game.history.latest()
  for (column, kind) in [(0, Species.mouse), (27, :grasshopper), (43, :lizard)] {
    frame.put(column, 3, paint.short_title(kind), ink(species_color(kind), bold: true))
  }

  frame.put(13, 3, "Crops", ink(paint.crop_color(:wheat), bold: true))
  frame.put(0, 4, "{week.count(:mouse)}", ink(species_color(:mouse)))
  frame.put(27, 4, centered("{week.count(:grasshopper)}", 7), ink(species_color(:grasshopper)))
  (mood, color) = mood_of(game, :lizard)
  frame.put(width - 13, 4, "{week.count(:lizard)} {mood}".pad_start(13), ink(color))

  to_mice = crop_link(game, :mouse)
  to_grasshoppers = crop_link(game, :grasshopper)
  to_lizards = meal_link(week, :lizard, :grasshopper)
  frame.put(5, 3, "◀{to_mice.line(6)}", ink(to_mice.color))
  frame.put(19, 3, "{to_grasshoppers.line(6)}▶", ink(to_grasshoppers.color))
  frame.put(35, 3, "{to_lizards.line(6)}▶", ink(to_lizards.color))
}

fn draw_bird(edit frame: Frame, game: Game, bird: Hunter, is_above: Bool) {
  week = game.history.latest()
  (row, link_row, arrow, corner) = if is_above { (1, 2, "▲", 0) } else { (6, 5, "▼", 2) }
  (mood, color) = mood_of(game, bird)
  name = "{paint.short_title(bird.species)} {week.count(bird.species)}"
  left = bird_left + (bird_right - bird_left - name.size - mood.size - 1) / 2
  right = left + name.size + 1 + mood.size
  frame.put(left, row, name, ink(species_color(bird.species), bold: true))
  frame.put(left + name.size + 1, row, mood, ink(color))

  mice = meal_link(week, bird.species, :mouse)
  frame.put(mouse_column, link_row, mice.weight.upright, ink(mice.color))
  frame.put(
    mouse_column,
    row,
    "{mice.weight.corners[corner]}{mice.line(left - mouse_column - 3)}▶",
    ink(mice.color),
  )

  grasshoppers = meal_link(week, bird.species, :grasshopper)
  stem = if grasshoppers.weight is :heavy { arrow.repeat(2) } else { "{arrow}" }
  frame.put(grasshopper_column, link_row, "{stem} {grasshoppers.label}", ink(grasshoppers.color))

  lizards = meal_link(week, bird.species, :lizard)
  level = lizards.weight.across.repeat(lizard_column - right - 2)
  frame.put(lizard_column, link_row, "{lizards.weight.upright}{lizards.label}", ink(lizards.color))
  frame.put(right + 1, row, "◀{level}{lizards.weight.corners[corner + 1]}", ink(lizards.color))
}

const feasting = 1600

fn mood_of(game: Game, hunter: Hunter) -> (Text, u8) {
  condition =
    game.farm.packs[Int(hunter)].condition(game.farm.census) else return ("gone", paint.bad)
  if not hunter.is_awake(calendar.season_of(game.farm.last_week())) { return ("asleep", faint) }
  if condition < hunters.starving { return ("starving", paint.warning) }
  if condition < hunters.well_fed { return ("hungry", paint.warning) }
  (if condition < feasting { "fed" } else { "feasting" }, paint.good)
}
