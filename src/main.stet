import cli
import ./arguments { BadArgument, Pair, to_layout }
import ./comparison { Comparison }
import ./formulas { New, Old }
import ./inspect
import ./layout { Width }
import ./report

// Divides a global grid into patches, and checks the new formulas against the old C module.
// GRID is COLUMNSxROWS, as in 360x181, and PATCHES is ACROSSxDOWN, as in 8x12.
type Command =
  | split(grid: Pair, patches: Pair)                         // list each rank's patch
  | owner(grid: Pair, patches: Pair, column: Int, row: Int)  // name the rank that owns a cell
  | borders(grid: Pair, patches: Pair, rank: Int, Borders)   // list what a rank sends and receives
  | compare(grid: Pair, patches: Pair, Compare)              // check one layout, old against new

data Borders {
  border: Width = 1,  // the border's width, in cells
  uses_old: Bool,     // list the C module's messages
}

data Compare {
  border: Width = 1,  // the border's width, in cells
}

Command is cli.Cli
Compare is cli.Cli { border as "-b --border WIDTH" }
Borders is cli.Cli { border as "-b --border WIDTH", uses_old as "--old" }

fn run(command: Command) -> u8 {
  match command {
    :split(grid, patches) => inspect.print_patches(to_layout(grid, patches))
    :owner(grid, patches, column, row) => inspect.print_owner(to_layout(grid, patches), column, row)
    :borders(grid, patches, rank, options) => {
      layout = to_layout(grid, patches, options.border)
      if options.uses_old {
        inspect.print_borders(Old {}, layout, rank)
      } else {
        inspect.print_borders(New {}, layout, rank)
      }
    }
    :compare(grid, patches, options) => {
      found = Comparison.of(New {}, to_layout(grid, patches, options.border))
      Console.print(report.describe(found))
      if not found.passes() { return 1 }
    }
  }

  0
}

fn main() -> u8 {
  command = cli.read<Command>("gridsplit") catch e { return cli.report(e) }
  run(command) catch BadArgument(e) { cli.report(cli.invalid("gridsplit", e.message)) }
}
