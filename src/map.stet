// Draws the village: two rows of five places along a street, spread out to fill the frame.
import extra/tui { Color, Frame, Style }
import ./calendar { Season, Watch }
import ./folk { Person, Place, Whereabouts }
import ./ink

const places_per_row = 5
const picture_rows = 4
const picture_columns = 13

// A picture, its label and a row of people, on each side of the street.
pub const min_rows = 2 * (picture_rows + 2) + 1

// How many frames it takes everybody to get where they're going.
pub const walk_frames = 18

table picture(place: Place) -> [Str; 4] {
  :mill   => [` ~  ________ `, ` ~ /________\`, `(*)| []  _  |`, ` ~ |____|_|_|`]
  :well   => [`    _____    `, `   /_____\   `, `    | u |    `, ` ,,(=~~~=),, `]
  :forge  => [`  ___| |____ `, ` /__________\`, ` | ^^^  ___ |`, ` |_###___A__|`]
  :fields => [` ""  ""  ""  `, `  ""  ""  "" `, ` ""  ""  ""  `, `+-+-+-+-+-+-+`]
  :green  => [`    &&&&&    `, `  &&&&&&&&&  `, `    &&|&&    `, `,,,,,,|,,,,,,`]
  :tavern => [` _||________ `, `/___________\`, `| [] _ [] |-U`, `|___|_|___|  `]
  else    => [`   ______||  `, `  /________\ `, `  | []  _  | `, ` ,|____|_|_|,`]
}

// In thirds of the spare room, so that a large map isn't a grid.
const setbacks = [2, 1, 0, 3, 1, 3, 1, 0, 2, 3]

pub fn key_of(place: Place) -> Char { Char(u8('0' + (Int(place) + 1) % 10)) }

// The place that an arrow key leads to.
pub fn beside(place: Place, right: Int, down: Int) -> Place {
  column = (Int(place) % places_per_row + right).clamp(0, places_per_row - 1)
  row = (Int(place) / places_per_row + down).clamp(0, 1)
  Place.all[row * places_per_row + column]
}

// Where a place is drawn. People stand in its yard, which is on the side that faces the street.
data Plot { left: Int, width: Int, middle: Int, picture_top: Int, yard_top: Int, yard_rows: Int }

fn street_row(frame: Frame) -> Int { frame.rows / 2 }

fn plot_of(place: Place, frame: Frame) -> Plot {
  width = frame.columns / places_per_row
  left = Int(place) % places_per_row * width + frame.columns % places_per_row / 2
  middle = left + width / 2
  spare = max(frame.rows - min_rows, 0) / 2
  yard_rows = 1 + min(spare, 2)
  lane = (spare + 1 - yard_rows) * setbacks[Int(place)] / 3
  if Int(place) < places_per_row {
    yard_top = street_row(frame) - lane - yard_rows
    Plot { left, width, middle, picture_top: yard_top - 1 - picture_rows, yard_top, yard_rows }
  } else {
    yard_top = street_row(frame) + 1 + lane
    Plot { left, width, middle, picture_top: yard_top + yard_rows, yard_top, yard_rows }
  }
}

table foliage(season: Season) -> Color {
  :spring => :numbered(113)
  :summer => :numbered(34)
  :autumn => :numbered(172)
  :winter => :numbered(152)
}

// Everybody is on their way from `from` to `to`, and has walked for `frames_walked`.
pub data Scene { watch: Watch, from: Whereabouts, to: Whereabouts, frames_walked: Int }

pub fn draw(edit frame: Frame, scene: Scene) {
  draw_countryside(edit frame, scene.watch)
  for place in Place.all { draw_place(edit frame, place, scene) }
  for person in Person.all {
    if walking_position(frame, person, scene) is some((column, row)) {
      frame.put(column, row, initial(person), ink.of_person(person))
    }
  }
}

fn draw_countryside(edit frame: Frame, watch: Watch) {
  style = Style { color: foliage(calendar.season(watch)), dim: true }
  for row in 0..frame.rows {
    for column in 0..frame.columns {
      speck = (column * column * 7 + row * row * 13 + column * row * 5 + column) % 89
      if speck < 4 { frame.put(column, row, ["♣", ",", ".", "'"][speck], style) }
    }
  }

  frame.put(0, street_row(frame), "░".repeat(frame.columns), road)
}

const road = Style { color: :numbered(137), dim: true }

fn draw_place(edit frame: Frame, place: Place, scene: Scene) {
  plot = plot_of(place, frame)
  top = min(plot.picture_top, plot.yard_top)
  for row in top..top + picture_rows + 1 + plot.yard_rows {
    frame.put(plot.middle - 8, row, " ".repeat(16), ink.plain)
  }

  street = street_row(frame)
  for row in min(street, plot.yard_top)..max(street, plot.yard_top + plot.yard_rows) {
    frame.put(plot.middle, row, "░", road)
  }

  for row, line in picture(place) {
    for column, byte in line.bytes {
      left = plot.middle - picture_columns / 2
      frame.put(
        left + column,
        plot.picture_top + row,
        "{Char(byte)}",
        paint(byte, row, scene.watch),
      )
    }
  }

  if place is :green and calendar.is_feast(scene.watch) { draw_bunting(edit frame, plot) }

  is_here = scene.to.place_of(:you) == place
  label = [ink.run("{key_of(place)} ", ink.key), ink.run(place.title, Style { reverse: is_here })]
  frame.put_row(plot.middle - (place.title.size + 2) / 2, plot.picture_top + picture_rows, label)

  standing = Person.all.filter(person => standing_place(person, scene) == place)
  draw_crowd(edit frame, plot, standing)
}

fn paint(byte: u8, row: Int, watch: Watch) -> Style {
  is_dark = calendar.hour(watch) is :evening
  match byte {
    '~' => Style { color: :numbered(39) }
    '^' => Style { color: :numbered(202) }
    '&' | '"' | ',' => Style { color: foliage(calendar.season(watch)), dim: is_dark }
    '[' | ']' if is_dark => Style { color: :numbered(220), bold: true }
    else => Style { color: :numbered(if row < 2 { 179 } else { 246 }), dim: is_dark }
  }
}

fn draw_bunting(edit frame: Frame, plot: Plot) {
  colors: [Color; 3] = [:red, :yellow, :cyan]
  for flag in 0..7 {
    frame.put(plot.middle - 6 + 2 * flag, plot.picture_top + 2, "▼", Style {
      color: colors[flag % 3],
    })
  }
}

fn initial(person: Person) -> Str {
  if person is :you { "@" } else { person.title[..1] }
}

// By name if there's room, and otherwise by initial.
fn draw_crowd(edit frame: Frame, plot: Plot, people: [Person]) {
  if people.is_empty() { return }
  groups = people.chunks(people.size.ceil_div(plot.yard_rows)).list()
  has_room = groups.all(group => group.sum(person => short_name(person).size + 1) <= plot.width)
  for row, group in groups {
    gap = if has_room or 2 * group.size <= plot.width { " " } else { "" }
    runs = group.map(person => {
      ink.run(
        "{if has_room { short_name(person) } else { initial(person) }}{gap}",
        ink.of_person(person),
      )
    })

    frame.put_row(plot.middle - (tui.row_width(runs) - gap.size) / 2, plot.yard_top + row, runs)
  }
}

fn short_name(person: Person) -> Str {
  if person is :you { "@" } else { person.title }
}

// People set out at slightly different times, so that they don't all walk as one.
const frames_on_the_road = walk_frames - 4

fn frames_under_way(person: Person, scene: Scene) -> Int { scene.frames_walked - Int(person) % 5 }

fn standing_place(person: Person, scene: Scene) -> Place? {
  (from, to) = (scene.from.place_of(person), scene.to.place_of(person))
  if from == to or frames_under_way(person, scene) >= frames_on_the_road { return to }
  if frames_under_way(person, scene) <= 0 { from } else { none }
}

// Down the lane, along the street and up the other lane.
fn walking_position(frame: Frame, person: Person, scene: Scene) -> (Int, Int)? {
  if standing_place(person, scene) is not none { return none }
  from = plot_of(scene.from.place_of(person), frame)
  to = plot_of(scene.to.place_of(person), frame)
  street = street_row(frame)
  (out, along, up) = (street - from.yard_top, to.middle - from.middle, to.yard_top - street)
  length = out.abs() + along.abs() + up.abs()
  gone = length * frames_under_way(person, scene) / frames_on_the_road
  if gone < out.abs() { return (from.middle, from.yard_top + gone * out.sign()) }
  if gone < out.abs() + along.abs() {
    return (from.middle + (gone - out.abs()) * along.sign(), street)
  }

  (to.middle, street + (gone - out.abs() - along.abs()) * up.sign())
}
