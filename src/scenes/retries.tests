// Helpers that fail or run out of time.
import exec { Script }
import server/scenarios { CommandResult, run_command, start_command }
import /src/main { with_machine }
import ./support/brains { example_cells, ring_cells, two_cells }
import ./support/commands { finish, lines, pass, requests, shapes_in, usual }
import ./support/diary { Diary, Plan, Workshop, planned_helper }

with scenarios
with Workshop = Diary {}

test "a helper that fails has none of its output published" {
  with_machine(() => {
    Exec.register("mesh", Script { steps: [:stdout("half a mesh")], code: 3 }, ["4"])
    run = run_command(usual, input: "cut d e\n")
    expect run.exit_code == 1 and shapes_in(run.stdout) == ["5: e"] and requests() == "4 5 4 4"
    expect run.stdout.contains(
      `{"event":"failed","cell":4,"reason":"the helper exited with code 3"}`
    )
  })
}

test "by default, a helper that failed is tried again after 5 s" {
  with_machine(() => {
    Exec.register_once("mesh", Script { code: 1 })
    process = start_command(usual, piped_input: "join a d\n")
    pass(4999ms)
    expect requests() == "4"
    pass(2ms)
    expect requests() == "4 4" and process.wait_for_exit(11s) == 0
  })
}

test "a cell that vanishes while it waits for a retry isn't tried again" {
  with_machine(() => {
    Exec.register("mesh", Script { code: 1 }, ["4"])
    process = start_command("{usual} --settle 0s")
    process.type_text("join a d\n")
    pass(1s)
    process.type_text("join a f\n")
    expect finish(process) == 0 and requests() == "4 5"
  })
}

test "a helper that hangs is killed at its time limit, and then tried again" {
  with_machine(() => {
    Exec.register_once("mesh", Script { steps: [:sleep(24h)], ignores_signals: true })
    process = start_command("{usual} --timeout 1m --retry-delay 30s", piped_input: "join a d\n")
    pass(90s)
    expect Exec.signals.has(:kill) and requests() == "4"
    expect process.wait_for_exit(15s) == 0 and shapes_in(process.stdout()) == ["4: a b c d e"]
  })
}

test "what a helper answers after its time is up isn't published" {
  Workshop.plans = [Plan { work: :very_slow, when_stopped: :answers_anyway }]
  with_machine(mesh: planned_helper, () => {
    Workshop.opened = Clock.monotonic()
    run = run_command("{usual} --timeout 15s --attempts 1", input: "join a d\n")
    expect Workshop.runs.size == 1 and Workshop.runs[0].has_answered
    expect run.exit_code == 1
      and run.stdout
        == ring_cells + lines([
          `{"event":"edited","line":1,"retired":[1,2],"created":[4]}`,
          `{"event":"failed","cell":4,"reason":"the helper took too long"}`,
        ])
  })
}

test "a helper that prints nothing, or always runs out of time, is reported once" {
  // Reruns with damaged inputs take nearly a minute here, and the tests above already get them.
  run_as_written()
  (helper, reason) = each(
    ("true --attempts 1", "printed nothing"),
    ("sleep --timeout 200ms --attempts 2 --retry-delay 0s", "took too long"),
  )

  with_machine(two_cells, () => {
    Exec.register("true", Script {})
    Exec.register("sleep", Script { steps: [:sleep(3s)] })
    expect run_command("brain --helper {helper}", input: "join c d\n") == CommandResult {
      exit_code: 1,
      stdout: example_cells + lines([
        `{"event":"edited","line":1,"retired":[1,2],"created":[3]}`,
        `{"event":"failed","cell":3,"reason":"the helper ` + reason + `"}`,
      ]),
      stderr: "follower: edits refused: 0, shapes failed: 1\n",
    }
  })
}
