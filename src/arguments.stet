// Values as they're written on the command line.
import ./layout { Count, Layout, Width, max_count }

pub data BadArgument { message: LogLine }

// Two counts, such as 360x181. The one along longitude comes first.
pub data Pair { x: Count, y: Count }

Pair is Shown {
  fn text(self) -> Text { "{@x}x{@y}" }
}

pub Pair is FromText {
  misfit = "must be two numbers from 1 to 1,000,000,000, as in 360x181"

  fn read(text: Str) -> Pair? {
    claim if result is some(pair) {
      any at in 0..text.size {
        text[at] == 'x'
          and pair.x == value_of_digits(text.bytes[..at], 10)
          and pair.y == value_of_digits(text.bytes[at + 1..], 10)
      }
    }

    claim every pair: Pair {
      if text == "{pair.x}x{pair.y}" { result == pair }
    }

    (x, y) = text.cut('x')
    Pair { x: try read_count(x), y: try read_count(try y) }
  }
}

fn read_count(digits: Str) -> Count? { Count.of(try digits.parse_digits(10)) }

pub spec fn is_as_typed(layout: Layout, grid: Pair, patches: Pair, border: Int) -> Bool {
  (layout.columns, layout.rows) == (grid.x, grid.y)
    and (layout.across, layout.down) == (patches.x, patches.y)
    and layout.border == border
}

// Whether no patch would be empty, and there are at most a billion.
pub spec fn can_fill(grid: Pair, patches: Pair) -> Bool {
  patches.x <= grid.x and patches.y <= grid.y and patches.x * patches.y <= 1_000_000_000
}

pub fn to_layout(grid: Pair, patches: Pair, border: Width = 0) -> Layout {
  claim if succeeds { is_as_typed(result, grid, patches, border) }
  claim succeeds == can_fill(grid, patches)

  if patches.x > grid.x or patches.y > grid.y {
    fail BadArgument { message: "a {grid} grid can't fill {patches} patches" }
  }

  if patches.x * patches.y > max_count {
    fail BadArgument { message: "there can't be more than 1,000,000,000 patches" }
  }

  Layout { columns: grid.x, rows: grid.y, across: patches.x, down: patches.y, border }
}
