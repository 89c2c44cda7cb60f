import cli
import ./arguments { BadArgument, Pair, to_layout }
import ./inspect

// Divides a global grid into patches, and checks the new formulas against the old C module.
// GRID is COLUMNSxROWS, as in 360x181, and PATCHES is ACROSSxDOWN, as in 8x12.
type Command =
  | split(grid: Pair, patches: Pair)                         // list each rank's patch
  | owner(grid: Pair, patches: Pair, column: Int, row: Int)  // name the rank that owns a cell

Command is cli.Cli

fn run(command: Command) -> u8 {
  match command {
    :split(grid, patches) => inspect.print_patches(to_layout(grid, patches))
    :owner(grid, patches, column, row) => inspect.print_owner(to_layout(grid, patches), column, row)
  }

  0
}

fn main() -> u8 {
  command = cli.read<Command>("gridsplit") catch e { return cli.report(e) }
  run(command) catch BadArgument(e) { cli.report(cli.invalid("gridsplit", e.message)) }
}
