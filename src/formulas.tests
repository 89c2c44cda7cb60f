import sim
import tasks
import ./helpers { rect }

const halves = Layout { columns: 4, rows: 2, across: 2, down: 1, border: 1 }
const billion = 1_000_000_000

// An extra owner could make up for a wrong one, and a huge number could overflow a total.
test "an answer from the C module that can't be checked stops the program" {
  sim.allow_panics(4)
  message = Transfer { sender: 1, receiver: 0, cells: rect(0, billion, 0, billion), laps: 0 }

  Legacy.patch.answer_next(rect(0, billion + 1, 0, 2))
  expect tasks.isolated(() => Old {}.patch(halves, 0)) fails tasks.StopReport(_)

  Legacy.owners.answer_next([0, 1, 1, 1, 1])
  expect tasks.isolated(
    () => Old {}.owners(halves, Span { start: 0, end: 4 }, 0)
  ) fails tasks.StopReport(_)

  Legacy.sends.answer_next([Transfer { ..message, laps: Int.max_value() }])
  expect tasks.isolated(() => Old {}.sends(halves, 0)) fails tasks.StopReport(_)

  Legacy.receives.answer_next(List.filled(10, message))
  expect tasks.isolated(() => Old {}.receives(halves, 0)) fails tasks.StopReport(_)
}
