// Ways to run the real main and the real C module, and the rules that several commands share.
// Each command's own tests are in commands/.
import server/scenarios { CommandResult, run_command }
import ./faulty { AsModule }
import ./legacy { Legacy }

pub fn on_a_machine(steps: fn()) { scenarios.run(main, autostart: false, steps) }

pub fn expect_output(arguments: Str, lines: Str) {
  on_a_machine(() => {
    expect run_command(arguments) == CommandResult { stdout: "{lines}\n" }
  })
}

pub fn expect_refusal(arguments: Str, message: Str) {
  on_a_machine(() => {
    result = run_command(arguments)
    expect result.exit_code == 2 and result.stdout == ""
    expect result.stderr.contains(message)
  })
}

// Runs a command without a simulated machine, so that a test can replace the C module, or expect a
// panic. Returns the exit code. It takes a Text, since `stet test --thorough` would take a Str for
// a library's input, and damage it into a whole default sweep.
pub fn run_directly(take arguments: Text) -> u8 {
  run(cli.parse<Command>("gridsplit", arguments.words().list()))
}

test "an old module that drops a send, or doubles a receive, doesn't fail the new formulas" {
  (mistake, columns) = each((faulty.lost_send, 8), (faulty.repeated_receive, 12))
  arguments = each(
    "compare {columns}x4 2x2",
    "sweep --columns {columns} --rows 4 --across 2 --down 2 --border 1",
  )

  with Legacy = AsModule { mistake } { expect run_directly(arguments) == 0 }
  expect Console.print.calls.size == 1
  expect Console.print.calls[0].args.t.ends_with("\nThe new formulas pass.")
}

// To keep only the last value would report on less than was asked for.
test "an option that's given twice is refused" with scenarios {
  (arguments, option) = each(
    ("sweep --columns 360 --rows 182 --rows 180 --across 8 --down 12 -b 1", "--rows"),
    ("sweep --rows 180 --rows 182", "--rows"),
    ("sweep --columns 8 --columns 9", "--columns"),
    ("sweep --across 1 --across 2", "--across"),
    ("sweep --down 2 --down 6", "--down"),
    ("sweep -b 3 --border=1", "--border"),
    ("compare 3x7 1x4 -b 2 --border 1", "--border"),
    ("borders 10x2 5x1 0 --border 3 --old --border 1", "--border"),
    ("move 6x4 2x1 3x2 -b 2 --border 1", "--border"),
    ("move 6x4 2x1 3x2 --rank 0 --rank 1", "--rank"),
  )

  expect_refusal(arguments, "{option} was given twice")
}

test "only move takes --in-place, and it has no value" with scenarios {
  arguments = each(
    "split 6x4 2x1 --in-place",
    "owner 6x4 2x1 0 0 --in-place",
    "borders 6x4 2x1 0 --in-place",
    "compare 6x4 2x1 --in-place",
    "sweep --in-place",
    "move 6x4 2x1 3x2 --in-place=1",
  )

  expect_refusal(arguments, "--in-place")
}
