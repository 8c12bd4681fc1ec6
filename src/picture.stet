// The farm seen from the side. Only the small animals that cover doesn't hide are drawn, so the
// player sees the strips as a hunter does.
import random
import extra/tui { Frame }
import ./calendar { Season, Week, season_of }
import ./crops { Crop }
import ./farm { Farm }
import ./hunting { in_view }
import ./paint { ink, species_color }
import ./species { Species }
import ./strip { Place, Strip, stubble_cover }
import ./strip_columns { strip_left, strip_width }

pub const min_height = 6

const earth_color: u8 = 236

table sky_color(season: Season) -> u8 {
  :spring => 23
  :summer => 24
  :autumn => 53
  :winter => 17
}

// The colors of a plant, and of the shade among its stalks.
table Foliage | color: u8 | shade: u8 {
  green       | 113       | 22
  lush        | 71        | 22
  golden      | 221       | 94
  dry         | 144       | 58
}

table heads(crop: Crop) -> Str {
  :barley => "ψ"
  :wheat  => "¥"
  :millet => "♠"
  :hay    => "\"v,"
  :wild   => "*Yv/\\♣"
}

const secretary_poses = [["=o>", "▀█ ", " |\\"], ["=o>", "▀█ ", "/| "]]
const kestrel_poses = ["\\v/", "-v-"]
const thorn_tree = [" ▄▄███▄▄", "▀▀▀▜▛▀▀▀▀"]

// A frame that remembers each cell's background, so that an animal can be drawn over anything.
type Scene { frame: Frame, backgrounds: List<List<u8>> }

fn Scene.fill(edit self, column: Int, row: Int, text: Str, color: u8, background: u8) {
  @backgrounds[row][column] = background
  @frame.put(column, row, text, ink(color, background))
}

// Spaces are left clear, and what's outside the scene is cut off.
fn Scene.stamp(edit self, left: Int, row: Int, text: Str, color: u8, bold: Bool = false) {
  for at, char in text.char_list() {
    if char != ' ' and @backgrounds.get(row)?.get(left + at) is some(background) {
      @frame.put(left + at, row, "{char}", ink(color, background, bold))
    }
  }
}

fn Scene.ground_row(self) -> Int { @frame.rows - 1 }

// A number that looks random, but is the same each time that a frame is drawn.
fn scatter(a: Int, b: Int, below: Size) -> Size {
  var rng = random.stream(a, b)
  rng.below(below)
}

pub fn draw(edit frame: Frame, land: Farm) {
  width = strip_width(frame)
  if frame.rows < min_height or width < 3 { return }

  week = land.last_week()
  var scene = empty_scene(frame.columns, frame.rows, season_of(week))
  draw_tree(edit scene, season_of(week))
  for place, ground in land.strips {
    left = strip_left(frame, place)
    draw_plants(edit scene, left, width, ground, week)
    draw_small_animals(edit scene, left, width, land, place)
    draw_birds(edit scene, left, width, land, place)
  }

  frame.put_frame(0, 0, scene.frame)
}

fn empty_scene(columns: Size, rows: Size, season: Season) -> Scene {
  var scene = Scene { frame: Frame.new((columns, rows)), backgrounds: [] }
  for row in 0..rows {
    background = if row == rows - 1 { earth_color } else { sky_color(season) }
    scene.backgrounds.push(List.filled(columns, background))
    scene.frame.put(0, row, " ".repeat(columns), ink(background, background))
  }

  scene
}

fn draw_tree(edit scene: Scene, season: Season) {
  scene.stamp(1, 0, "☼", if season is :winter { 250 } else { 227 }, bold: true)
  top = scene.ground_row() * 2 / 5 - 1
  foliage: Foliage = if season is :winter { :dry } else { :lush }
  for row, line in thorn_tree { scene.stamp(0, top + row, line, foliage.color) }
  for row in top + thorn_tree.size..scene.ground_row() { scene.stamp(3, row, "▐▌", 136) }
}

fn foliage_of(ground: Strip, week: Week) -> Foliage {
  if season_of(week) is :winter { return :dry }
  if ground.crop is :wild { return :lush }
  if ground.crop.is_grain() and ground.crop.ripeness(week) >= 60 { :golden } else { :green }
}

// How many rows the tallest plants on a strip fill. There's always a row of sky above them.
fn plant_rows(scene: Scene, ground: Strip) -> Size {
  if ground.cover <= stubble_cover { return 0 }
  (ground.cover * (scene.frame.rows - 2)).ceil_div(100)
}

// The strip's last column is left bare, as a path between it and the next.
fn draw_plants(edit scene: Scene, left: Size, width: Size, ground: Strip, week: Week) {
  foliage = foliage_of(ground, week)
  tallest = plant_rows(scene, ground)
  glyphs = heads(ground.crop).char_list()
  base = scene.ground_row() - 1
  for column in left..left + width - 1 {
    if tallest == 0 {
      if ground.cut_done is not none { scene.stamp(column, base, "╷", Foliage.golden.color) }
      continue
    }

    is_ragged = ground.crop is :wild and tallest > 1
    height = tallest - if is_ragged { scatter(column, 0, 2) } else { 0 }
    for level in 0..height - 1 {
      stalk = if is_ragged { ["(", ")", "│"][scatter(column, level, 3)] } else { "│" }
      scene.fill(column, base - level, stalk, foliage.color, foliage.shade)
    }

    head = glyphs[scatter(column, 1, glyphs.size)]
    scene.stamp(column, base - height + 1, "{head}", if head == '*' { 212 } else { foliage.color })
  }
}

// One mark stands for `per_mark` of the animals that are in view.
fn marks_for(land: Farm, kind: Species, place: Place, per_mark: Size) -> Size {
  cover = land.strips[place].cover
  (in_view(land.census.of(kind).count(place), cover) + per_mark / 2) / per_mark
}

// Mice and lizards are on the ground, and grasshoppers above it.
fn draw_small_animals(edit scene: Scene, left: Size, width: Size, land: Farm, place: Place) {
  for (kind, mark, per_mark, lift) in [
    (Species.grasshopper, "'", 150, 1),
    (:lizard, "~", 8, 0),
    (:mouse, "•", 6, 0),
  ] {
    marks = min(marks_for(land, kind, place, per_mark), 2 * width)
    var rng = random.stream(land.weeks_run, place * species.species_count + Int(kind))
    for _ in 0..marks {
      row = scene.ground_row() - lift * (1 + rng.below(2))
      scene.stamp(left + rng.below(width - 1), row, mark, species_color(kind), bold: true)
    }
  }
}

// Each bird is drawn, as far as there's room. Kestrels come lower over short plants.
fn draw_birds(edit scene: Scene, left: Size, width: Size, land: Farm, place: Place) {
  across = width / 3
  var rng = random.stream(land.weeks_run, -1 - place)
  sky_rows = scene.ground_row() - max(plant_rows(scene, land.strips[place]), 2)
  var perches = List.filled_by(across * sky_rows, at => at)
  rng.shuffle(edit perches)
  for perch in perches.first_items(land.census.of(:kestrel).count(place)) {
    pose = kestrel_poses[rng.below(kestrel_poses.size)]
    scene.stamp(
      left + perch % across * 3,
      perch / across,
      pose,
      species_color(:kestrel),
      bold: true,
    )
  }

  walkers = min(land.census.of(:secretary).count(place), across)
  indent = rng.below(width - 3 * walkers + 1)
  for nth in 0..walkers {
    pose = secretary_poses[rng.below(secretary_poses.size)]
    for row, line in pose {
      scene.stamp(
        left + indent + 3 * nth,
        scene.ground_row() - 2 + row,
        line,
        species_color(:secretary),
        bold: true,
      )
    }
  }
}
