// Reads a printed report as a user would, sharing no code with the program that wrote it.
import ./point { Point }
import ./sketches { at }

pub fn whole_numbers(line: Str) -> List<Int> {
  spaced = line.bytes.map(byte => if byte.is_digit() or byte == '-' { byte } else { u8(' ') })
  spaced.words().filter_map(word => word.to_int())
}

// A line such as "  move (5,2) to (5,1), leaving g" or "  erase (3,0)".
pub data PrintedChange { from: Point, to: Point?, color_left: u8? }

// Returns the changes of the edits that weren't rejected, in order.
pub fn printed_changes(printed: Str) -> List<PrintedChange> {
  lines =
    printed.lines().filter(line => line.starts_with("  move ") or line.starts_with("  erase "))
  lines.map(line => {
    (change, left) = line.cut_text(", leaving ")
    numbers = whole_numbers(change)
    PrintedChange {
      from: at(numbers[0], numbers[1]),
      to: if numbers is [_, _, x, y] { at(x, y) } else { none },
      color_left: left.map(name => if name == "blank" { u8('.') } else { name[0] }),
    }
  })
}
