// The colors that the screens share.
import extra/tui { Color, Run, Style }
import ./folk { Person }

pub const plain = Style {}
pub const faint = Style { dim: true }
pub const strong = Style { bold: true }
pub const heading = Style { color: :cyan, bold: true }
pub const alarm = Style { color: :red, bold: true }
pub const key = Style { color: :yellow, bold: true }

pub fn run(text: Str, style: Style = plain) -> Run { Run { text, style } }

// Kin share a color, and the young stand out from their elders.
pub fn of_person(person: Person) -> Style {
  color: Color = match person.home {
    :rose => :numbered(211)
    :brook => :numbered(75)
    :thatch => :numbered(214)
    :yew => :numbered(78)
    else => :usual
  }

  Style { color, bold: person.is_young() or person is :you }
}

pub fn name(person: Person) -> Run { run(person.title, of_person(person)) }

// A line of hints, such as "l listen  a ask".
pub fn hints(keys: [(Str, Str)]) -> List<Run> {
  keys.flat_map(((stroke, meaning)) => [run(stroke, key), run(" {meaning}  ", faint)])
}
