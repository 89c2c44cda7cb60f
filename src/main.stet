must only panic explicitly

import cli
import ./arguments { BadArgument, Pair, can_fill, is_as_typed, to_layout }
import ./borders
import ./comparison { Comparison }
import ./formulas { New, Old }
import ./inspect
import ./layout { Layout, Width }
import ./move { Move }
import ./old_move
import ./plan { Form }
import ./report
import ./series { Counts, Series }
import ./sweep { Summary }

// Divides a global grid into patches, and checks the new formulas against the old C module.
// GRID is COLUMNSxROWS, as in 360x181, and PATCHES, FROM and TO are ACROSSxDOWN, as in 8x12.
// A LIST has N, FIRST:LAST or FIRST:LAST:STEP between commas, as in 1:4,8,16:64:16.
type Command =
  | split(grid: Pair, patches: Pair)  // list each rank's patch
  | owner(grid: Pair, patches: Pair, column: Int, row: Int)  // name the rank that owns a cell
  | borders(grid: Pair, patches: Pair, rank: Int, Borders)  // list what a rank sends and receives
  | compare(grid: Pair, patches: Pair, Compare)  // check one layout, old against new
  | sweep(Sweep)  // check every combination of many sizes
  | move(grid: Pair, from: Pair, to: Pair, MoveOptions)  // plan a move of data to other patches

data Borders {
  border: Width = 1,  // the border's width, in cells
  uses_old: Bool,     // list the C module's messages
}

data Compare {
  border: Width = 1,  // the border's width, in cells
}

data MoveOptions {
  border: Width = 1,  // the width of the TO patches' borders, in cells
  uses_old: Bool,     // the C module cut the FROM patches
  in_place: Bool,     // leave out the pieces that a rank already has in place
  list: Bool,         // print every piece before the totals
  table: Bool,        // print only the pieces, as CSV
  rank: Int?,         // keep only the pieces that this rank sends or receives
} where not (list and table), "--list and --table can't both be given"

fn MoveOptions.form(self) -> Form {
  if @table { :table } else if @list { :list } else { :totals }
}

// The defaults are grids from 3.75 degrees down to 1, with and without a row at each pole.
data Sweep {
  // the grid's columns
  columns: Counts = preset_counts("96,144,360"),
  rows: Counts = preset_counts("72,73,90,91,180,181"),  // the grid's rows
  across: Counts = preset_counts("1,4,7,16"),           // patches along longitude
  down: Counts = preset_counts("2,6,12,18,32,48,64"),   // patches along latitude
  border: Series = preset("1,3"),                       // the border's widths
  list: Bool,                                           // print each layout that has a fault
}

fn preset(text: Str) -> Series { Series.parse(text) else panic("a default is well formed") }

fn preset_counts(text: Str) -> Counts { Counts.of(preset(text)) else panic("a default has no 0") }

Command is cli.Cli

Sweep is cli.Cli {
  columns as "--columns LIST", rows as "--rows LIST"
  across as "--across LIST", down as "--down LIST"
  border as "-b --border LIST"
}

Compare is cli.Cli { border as "-b --border WIDTH" }
Borders is cli.Cli { border as "-b --border WIDTH", uses_old as "--old" }

MoveOptions is cli.Cli {
  border as "-b --border WIDTH", uses_old as "--old", rank as "--rank RANK"
}

fn Sweep.for_each(self, visit: fn(Pair, Pair, Width)) {
  @columns.for_each(columns => @rows.for_each(rows => {
    @across.for_each(across => @down.for_each(down => {
      @border.for_each(
        border => visit(Pair { x: columns, y: rows }, Pair { x: across, y: down }, border)
      )
    }))
  }))
}

spec fn Sweep.has(self, layout: Layout) -> Bool {
  @columns.has(layout.columns)
    and @rows.has(layout.rows)
    and @across.has(layout.across)
    and @down.has(layout.down)
    and @border.has(layout.border)
}

spec fn has_failure() -> Bool {
  any Comparison.of<New>(_, _) returned found { not found.passes() }
}

fn add_layout(edit summary: Summary, grid: Pair, patches: Pair, border: Width, uses_list: Bool) {
  // **Counted once.** A layout that's accepted is compared and counted once, and no other is.
  claim summary.compared == old summary.compared + Int(can_fill(grid, patches))
  claim after to_layout(_, _, _) returned layout { Comparison.of<New>(_, layout) called }

  layout = to_layout(grid, patches, border) catch BadArgument(_) {
    summary.skip()
    return
  }

  found = Comparison.of(New {}, layout)
  summary.add(found)
  is_listed = uses_list and not found.before.faults().is_empty()
  if is_listed or not found.passes() { Console.print(sweep.line(found)) }
}

fn run_sweep(options: Sweep) -> Summary {
  claim if succeeds { result.passes() == not has_failure() }
  claim after Comparison.of<New>(_, _) returned found { Summary.add(_, found) called }
  claim never uses Summary.add except [add_layout]

  var summary = Summary.new()
  options.for_each(
    (grid, patches, border) => add_layout(edit summary, grid, patches, border, options.list)
  )

  if summary.compared == 0 {
    fail BadArgument { message: "every layout has too many patches" }
  }

  summary
}

fn run_move(from: Layout, to: Layout, options: MoveOptions) {
  proved require from.columns == to.columns, from.rows == to.rows

  // It's refused exactly when the rank is in neither layout, and then nothing is printed.
  claim succeeds
    == (options.rank is none
      or (options.rank is some(rank) and (from.has_rank(rank) or to.has_rank(rank))))
  claim plan.print.calls.size == Int(succeeds)

  // Without --old, the data starts in the proved patches.
  claim before plan.print(move, only, _) {
    move.to == to and only == options.rank and (options.uses_old or move.starts_from(from))
  }

  claim before plan.print(move, _, _) { move.is_in_place == options.in_place }

  ranks = max(from.patch_count(), to.patch_count())
  if options.rank is some(rank) and not (0 <= rank < ranks) {
    fail BadArgument { message: "the rank must be from 0 to {ranks - 1}" }
  }

  var move = if options.uses_old { old_move.read(from, to, options.rank) } else { Move(from, to) }
  move.is_in_place = options.in_place
  plan.print(move, options.rank, options.form())
}

fn run(command: Command) -> u8 {
  // **As typed.** Each command works on the layout, and the cell or rank, that it was given.
  claim before inspect.print_patches(layout) {
    command is :split(grid, patches) and is_as_typed(layout, grid, patches, 0)
  }

  claim before inspect.print_owner(layout, column, row) {
    command is :owner(grid, patches, typed_column, typed_row)
      and is_as_typed(layout, grid, patches, 0)
      and (column, row) == (typed_column, typed_row)
  }

  claim before inspect.print_borders(_, layout, rank) {
    command is :borders(grid, patches, typed_rank, options)
      and is_as_typed(layout, grid, patches, options.border)
      and rank == typed_rank
  }

  claim before Comparison.of(_, layout) {
    (command is :compare(grid, patches, options)
        and is_as_typed(layout, grid, patches, options.border))
      or (command is :sweep(sizes) and sizes.has(layout))
  }

  claim before run_move(from, to, options) {
    command is :move(grid, typed_from, typed_to, typed_options)
      and is_as_typed(from, grid, typed_from, 0)
      and is_as_typed(to, grid, typed_to, options.border)
      and options == typed_options
  }

  // No command succeeds without doing its work.
  claim if succeeds {
    match command {
      :split(_, _) => inspect.print_patches returned _
      :owner(_, _, _, _) => inspect.print_owner returned _
      :borders(_, _, _, _) => inspect.print_borders returned _
      :compare(_, _, _) => Comparison.of<New> returned _
      :sweep(_) => run_sweep returned _
      :move(_, _, _, _) => plan.print returned _
    }
  }

  // **Verdict.** It exits with 1 if any comparison fails, and with 0 if none does.
  claim if succeeds {
    result == if has_failure() { 1 } else { 0 }
  }

  // Without --old, the lists that it prints are the ones that are proved whole and matched.
  claim before inspect.print_sends(layout, messages) {
    command is :borders(grid, patches, rank, options)
      and is_as_typed(layout, grid, patches, options.border)
      and (options.uses_old or messages == borders.sends(layout, rank))
  }

  claim before inspect.print_receives(layout, messages) {
    command is :borders(grid, patches, rank, options)
      and is_as_typed(layout, grid, patches, options.border)
      and (options.uses_old or messages == borders.receives(layout, rank))
  }

  match command {
    :split(grid, patches) => inspect.print_patches(to_layout(grid, patches))
    :owner(grid, patches, column, row) => inspect.print_owner(to_layout(grid, patches), column, row)
    :borders(grid, patches, rank, options) => {
      layout = to_layout(grid, patches, options.border)
      if options.uses_old {
        inspect.print_borders(Old {}, layout, rank)
      } else {
        inspect.print_borders(New {}, layout, rank)
      }
    }
    :compare(grid, patches, options) => {
      found = Comparison.of(New {}, to_layout(grid, patches, options.border))
      Console.print(report.describe(found))
      if not found.passes() { return 1 }
    }
    :sweep(options) => {
      summary = run_sweep(options)
      Console.print(summary.describe())
      if not summary.passes() { return 1 }
    }
    :move(grid, from, to, options) => {
      run_move(to_layout(grid, from), to_layout(grid, to, options.border), options)
    }
  }

  0
}

fn main() -> u8 {
  command = cli.read<Command>("gridsplit", reject_repeats: true) catch e { return cli.report(e) }
  run(command) catch BadArgument(e) { cli.report(cli.invalid("gridsplit", e.message)) }
}
