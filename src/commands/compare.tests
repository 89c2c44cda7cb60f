// What `compare` prints, and how it exits.
import server/scenarios { run_command }
import ../helpers { rect }
import ../legacy { Legacy }
import ../main { expect_output, on_a_machine }

test "compare sets the old figures beside the new" with scenarios {
  expect_output(
    "compare 3x7 1x4 -b 2",
    """
      3x7 1x4 --border 2                             old     new
      cells in the heaviest patch                     12       6
      cells in the lightest patch                      3       3
      heaviest, over an even share               +128.6%  +14.3%
      loads                                       uneven    even
      cells not in their owner's patch                 0       0
      cells in a patch that isn't their owner's        0       0
      border cells needed                            105     105
      missing border cells                            28       0
      stray border cells                               0       0
      unmatched messages                               0       0

      Cells with another owner: 9 of 21
      Patches with other boundaries: 3 of 4
      Patches with other border lists: 4 of 4
      Patches whose old border has gaps: 4 of 4, starting with rank 0
      The new formulas pass.
      """,
  )
}

test "compare writes a real grid's figures with commas" with scenarios {
  expect_output(
    "compare 360x181 8x64 --border 3",
    """
      360x181 8x64 --border 3                         old      new
      cells in the heaviest patch                   2,475      135
      cells in the lightest patch                      90       90
      heaviest, over an even share               +1844.8%    +6.1%
      loads                                        uneven     even
      cells not in their owner's patch                  0        0
      cells in a patch that isn't their owner's         0        0
      border cells needed                         162,504  162,504
      missing border cells                         50,592        0
      stray border cells                                0        0
      unmatched messages                                0        0

      Cells with another owner: 62,280 of 65,160
      Patches with other boundaries: 504 of 512
      Patches with other border lists: 512 of 512
      Patches whose old border has gaps: 512 of 512, starting with rank 0
      The new formulas pass.
      """,
  )
}

test "an even grid's lists may change if the old borders had gaps" with scenarios {
  expect_output(
    "compare 12x8 4x4 --border 3",
    """
      12x8 4x4 --border 3                          old    new
      cells in the heaviest patch                    6      6
      cells in the lightest patch                    6      6
      heaviest, over an even share               +0.0%  +0.0%
      loads                                       even   even
      cells not in their owner's patch               0      0
      cells in a patch that isn't their owner's      0      0
      border cells needed                          768    768
      missing border cells                         144      0
      stray border cells                             0      0
      unmatched messages                             0      0

      Cells with another owner: 0 of 96
      Patches with other boundaries: 0 of 16
      Patches with other border lists: 16 of 16
      Patches whose old border has gaps: 16 of 16, starting with rank 0
      The new formulas pass.
      """,
  )
}

test "an even grid whose old patches are different exits with 1" with scenarios {
  on_a_machine(() => {
    Legacy.patch.answer_next(rect(0, 3, 0, 2))
    result = run_command("compare 4x2 2x1")
    expect result.exit_code == 1
    expect result.stdout.ends_with("so it shouldn't change.\nThe new formulas FAIL.\n")
  })
}
