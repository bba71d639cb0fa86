// Think of a color, and find it among 512 by saying which swatch is closest. It needs a terminal
// that shows 24-bit color.

import closest { Collection, Search }
import io

const levels = 8  // Each of red, green and blue takes this many values.

type Color { red: Int, green: Int, blue: Int }
type Reply = closest(Int) | reject(Int) | found(Int) | undo | quit

fn color_of(item: Int) -> Color {
  Color { red: level(item / levels / levels), green: level(item / levels), blue: level(item) }
}

fn level(digits: Int) -> Int { digits % levels * 255 / (levels - 1) }

// The eye notices green most, and red least.
fn Color.features(self) -> List<F64> { [1.4 * F64(@red), 2.0 * F64(@green), 1.7 * F64(@blue)] }

fn Color.swatch(self) -> Text {
  "\u{1b}[48;2;{@red};{@green};{@blue}m      \u{1b}[0m #{@red.hex(2)}{@green.hex(2)}{@blue.hex(2)}"
}

fn show(search: Search, panel: [Int]) {
  Console.print("")
  if search.warning() is some(warning) { Console.print("Warning: {warning}.") }
  if not search.answers.is_empty() {
    for favorite in search.favorites(3) {
      percent = (100.0 * favorite.probability).to_fixed(1)
      Console.print("Favorite: {color_of(favorite.item).swatch()} {percent}%")
    }
  }

  for place, item in panel { Console.print("{place + 1}: {color_of(item).swatch()}") }
}

fn parse_reply(line: [u8], panel: [Int]) -> Reply? {
  match (try line.utf8()).words().list() {
    ["undo"] => :undo
    ["quit"] => :quit
    ["yes", number] => :found(try item_at(number, panel))
    ["no", number] => :reject(try item_at(number, panel))
    [number] => :closest(try item_at(number, panel))
    else => none
  }
}

fn item_at(number: Str, panel: [Int]) -> Int? {
  place = try number.to_int()
  if 1 <= place <= panel.size { panel[place - 1] } else { none }
}

fn ask(panel: [Int]) -> Reply {
  loop {
    Console.print("Type the closest one's number, or: yes N, no N, undo, quit")
    line = io.read_stdin_line(4096) else return :quit
    if parse_reply(line, panel) is some(reply) { return reply }
  }
}

fn main() {
  features = List.filled_by(levels.pow(3), item => color_of(item).features())
  var search = Search(Collection.from_features(features))

  Console.print("Think of a color.")
  while search.next_panel() is some(panel) {
    show(search, panel.items)
    match ask(panel.items) {
      :closest(item) => search.pick(panel.items, closest: item)
      :reject(item) => search.reject([item])
      :undo => if search.undo() is none { Console.print("There's nothing to undo.") }
      :found(item) => {
        Console.print("Found {color_of(item).swatch()}")
        return
      }
      :quit => return
    }
  }

  Console.print("You've rejected every color.")
}
