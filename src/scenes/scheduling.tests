// When helpers are started and stopped, as cells settle and vanish.
import server/scenarios { start_command }
import /src/main { with_machine }
import ./support/commands { finish, pass, requests, shapes_in, usual }
import ./support/diary { Diary, Plan, Plans, Reaction, Room, Workshop, check_run }
import ./support/scarce_files { StartLog, Starts }
import ./support/steps { Step, Steps }

with scenarios
with Starts = StartLog {}
with Workshop = Diary {}

test "a cell that's being edited waits, and doesn't hold up one that has settled" {
  with_machine(() => {
    process = start_command(usual)
    process.type_text("join a f\ncut d e\n")
    pass(4s)
    process.type_text("cut a b\njoin d")
    pass(500ms)
    expect requests() == ""
    pass(1s)
    expect requests() == "5 6"
    pass(4s)
    expect requests() == "5 6 4"

    pass(6s)
    expect shapes_in(process.stdout()).sorted() == ["5: d", "6: e"]
    process.type_text(" e\n")
    expect finish(process) == 0
    expect shapes_in(process.stdout())[2..] == ["4: a b c f", "7: d e"]
  })
}

test "no more helpers run at once than --jobs allows" {
  with_machine(() => {
    process = start_command("{usual} --jobs 3", piped_input: "cut d e\ncut a b\ncut a c\n")
    pass(9s)
    expect requests() == "4 5 6"
    expect process.wait_for_exit(12s) == 0 and shapes_in(process.stdout()).size == 4
  })
}

test "by default, four helpers run at once" {
  with_machine(() => {
    process = start_command(usual, piped_input: "cut d e\ncut a b\ncut a c\ncut b c\n")
    pass(9s)
    expect requests() == "4 5 6 8"
    expect process.wait_for_exit(12s) == 0 and requests() == "4 5 6 8 9"
  })
}

test "the helper of a cell that vanishes is stopped, and its place is used again" {
  with_machine(() => {
    process = start_command("{usual} --jobs 1 --settle 1s")
    process.type_text("join a d\n")
    pass(2s)
    process.type_text("join a f\n")
    pass(1500ms)
    expect Exec.signals.has(:term) and requests() == "4 5"
    expect finish(process) == 0 and shapes_in(process.stdout()) == ["5: a b c d e f"]
  })
}

test "a retired cell's helper is told to stop at once, and its answer isn't published" {
  when_stopped = each(Reaction.all)
  runs = check_run(
    [
      Step { verb: :join, a: 0, b: 3, then: :helper },
      Step { verb: :join, a: 0, b: 5, then: :helper },
    ],
    [Plan { work: :slow, when_stopped }],
  )

  expect runs.map(run => (run.cell, run.started)) == [(4, 5s), (5, 15s)]
  expect runs[0].told_to_stop == 10s and runs[0].has_answered == (when_stopped is :answers_anyway)
  expect runs[0].ended == 10s + 1s * Int(when_stopped)
}

test "however edits and helpers overlap, just the surviving cells are published, and on time" (
  steps: Steps,
  plans: Plans,
  room: Room,
) {
  _ = check_run(steps, plans, room)
}
