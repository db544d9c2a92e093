// A machine that doesn't have enough open files for all the helpers.
import server/scenarios { start_command }
import /src/events
import /src/main { with_machine }
import ./support/brains { ring }
import ./support/commands { events_in, fewer_helpers, finish, pass, requests, shapes_in, usual }
import ./support/scarce_files { StartLog, Starts }

with scenarios
with Starts = StartLog {}

test "a cell that finds no room keeps its place, and starts as soon as a helper has ended" {
  with_machine(ring, :files_for(1), () => {
    process =
      start_command("{usual} --attempts 1 --retry-delay 1h", piped_input: "cut d e\njoin a f\n")
    expect process.wait_for_exit(30_001ms) == 0 and process.stderr() == fewer_helpers
    expect shapes_in(process.stdout()) == ["4: d", "5: e", "6: a b c f"] and Starts.refused == 2
  })
}

test "an edit retires a cell that's waiting for room, or restarts its wait to settle" {
  (line, next) = each(("cut a f", "7"), ("cut a b", "6"))
  with_machine(ring, :files_for(1), () => {
    process = start_command(usual)
    process.type_text("cut d e\njoin a f\n")

    // Cells 4 and 5 run from 5 s to 25 s, and cell 6 is refused at 15 s.
    pass(22s)
    process.type_text("{line}\n")
    pass(4999ms)
    expect requests() == "4 5" and Starts.refused == 2
    pass(2ms)
    expect requests() == "4 5 {next}" and finish(process) == 0
  })
}

test "with no other helper to wait for, a shortage of open files is a failed attempt" {
  with_machine(ring, :files_for(0), () => {
    process = start_command("{usual} --attempts 2", piped_input: "cut d e\n")
    pass(4999ms)
    expect Starts.refused == 2
    expect process.wait_for_exit(2ms) == 1 and Starts.refused == 4
    reason = "the helper didn't start: too many files are open"
    expect events_in(process.stdout()).last_items(2)
      == [:failed(events.Failed { cell: 4, reason }), :failed(events.Failed { cell: 5, reason })]
    expect process.stderr() == "follower: edits refused: 0, shapes failed: 2\n"
  })
}
