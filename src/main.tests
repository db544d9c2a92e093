// These tests run the real main on a simulated machine, with simulated helpers.
import exec { Script, ScriptStep }
import io
import sim
import tasks
import unix { SignalKind }
import server/scenarios { CommandResult, run_command, start_command, write_file }
import ./events
import ./scenes/support/brains {
  Tables, chain, chain_cells, chain_halves, chain_with_d, example, example_cells, ring, ring_cells,
}
import ./scenes/support/commands {
  events_in, expect_refusal, fewer_helpers, finish, keeping, lines, one_echo, pass, requests,
  resumed, shapes_in, usual,
}
import ./scenes/support/diary {
  Diary, Plan, Plans, Reaction, Room, Workshop, check_run, planned_helper, runaway_delay,
}
import ./scenes/support/output_file { OutputFile }
import ./scenes/support/scarce_files { ScarceFiles, StartLog, Starts }
import ./scenes/support/steps { Step, Steps }

with scenarios
with Starts = StartLog {}
with Workshop = Diary {}

// The helper takes 10 s, and its shape is the cell's identifier and fragments, as in "4: a b".
pub fn slow_mesh() -> u8 {
  fragments = io.read_stdin() catch _ { return 1 }
  if tasks.sleep(10s) is not :woke { return 1 }
  Console.print("{Env.args()[0]}: {fragments.utf8_lossy().lines().join(" ")}")
  0
}

// Prints its cell's identifier, as the real `echo` does.
fn echo() -> u8 {
  Console.print("{Env.args()[0]}")
  0
}

// Where the follower runs.
pub type Surroundings =
  | ordinary
  | files_for(helpers: Int)  // There are only the open files for this many helpers at once.
  | output_to_file

fn follower_in(surroundings: Surroundings) -> u8 {
  match surroundings {
    :ordinary => main()
    :files_for(room) => with Exec = ScarceFiles { room } { main() }
    :output_to_file => with Stdout = OutputFile {} { main() }
  }
}

// Runs the scene on a machine that has the tables in brain/, and the helpers `mesh`, `echo` and
// `false`.
pub fn with_machine(
  brain: Tables = ring,
  surroundings: Surroundings = :ordinary,
  mesh: concurrent fn() -> u8 = slow_mesh,
  scene: fn(),
) {
  files: [(Str, [u8])] = [
    ("brain/fragments.csv", brain.fragments.bytes),
    ("brain/links.csv", brain.links.bytes),
    ("brain/contacts.csv", brain.contacts.bytes),
  ]

  sim.set_max_delay(0ms)
  scenarios.run(
    () => follower_in(surroundings),
    autostart: false,
    files: files,
    other_programs: name => if name == "echo" { echo() } else { mesh() },
    () => {
      Exec.register("false", Script { code: 1 })
      if surroundings is :output_to_file {
        output_file.create() catch e { panic("can't make the output file: {e}") }
      }

      scene()
    },
  )
}

test "with no edits, only the starting cells are printed" {
  with_machine(() => {
    expect run_command(usual) == CommandResult { stdout: ring_cells }
  })
}

test "a table that's missing or wrong stops the run" {
  with_machine(() => {
    expect run_command("lost --helper mesh") == CommandResult {
      exit_code: 2,
      stderr: "follower: \"lost/fragments.csv\": no such file or folder\n",
    }

    write_file("brain/links.csv", "a,b\na,z\n")
    expect run_command(usual) == CommandResult {
      exit_code: 2,
      stderr: "follower: links.csv: line 2: there's no fragment z\n",
    }
  })
}

test "an option that's out of range stops the run" {
  wrong = each(
    "--jobs 0",
    "--attempts 0",
    "--timeout 0s",
    "--settle soon",
    "--max-shape-bytes 0",
    "--max-shape-bytes -1",
    "--max-shape-bytes 1.5",
    "--max-shape-bytes 1k",
  )
  with_machine(() => {
    run = run_command("{usual} {wrong}", input: "cut d e\n")
    expect run.exit_code == 2 and run.stdout == "" and run.stderr.contains(wrong.cut(' ').0)
  })
}

test "a cut makes new cells only once no other path is left" {
  with_machine(() => {
    stdout = ring_cells + lines([
      `{"event":"edited","line":1,"retired":[],"created":[]}`,
      `{"event":"edited","line":3,"retired":[1],"created":[4,5]}`,
      `{"event":"edited","line":4,"retired":[3,5],"created":[6]}`,
      `{"event":"shape","cell":4,"fragments":["b","c"],"parents":[1],"ancestors":[1],`
        + `"outputs":[{"cell":2,"contacts":1}],"inputs":[{"cell":6,"contacts":1}],`
        + `"shape":"4: b c\n"}`,
      `{"event":"shape","cell":6,"fragments":["a","f"],"parents":[3,5],"ancestors":[1,3,5],`
        + `"outputs":[{"cell":2,"contacts":2},{"cell":4,"contacts":1}],`
        + `"inputs":[{"cell":2,"contacts":1}],"shape":"6: a f\n"}`,
    ])

    expect run_command("{usual} --jobs 1", input: "cut a b\n\ncut c a\njoin a f\n")
      == CommandResult { stdout }
  })
}

test "a refused edit is reported, and the next is still applied" {
  with_machine(() => {
    stdout = ring_cells + lines([
      `{"event":"refused","line":1,"reason":"there's no link between those fragments"}`,
      `{"event":"edited","line":2,"retired":[],"created":[]}`,
      `{"event":"refused","line":3,"reason":"the input ended in the middle of this line"}`,
    ])

    expect run_command(usual, input: "cut a d\njoin a b\njoin a d") == CommandResult {
      exit_code: 1,
      stdout,
      stderr: "follower: edits refused: 2, shapes failed: 0\n",
    }
  })
}

test "a cell that's being edited waits, and doesn't hold up one that has settled" {
  with_machine(() => {
    process = start_command(usual)
    process.type_text("join a f\ncut d e\n")
    pass(4s)
    process.type_text("cut a b\njoin d")
    pass(500ms)
    expect requests() == ""
    pass(1s)
    expect requests() == "5 6"
    pass(4s)
    expect requests() == "5 6 4"

    pass(6s)
    expect shapes_in(process.stdout()).sorted() == ["5: d", "6: e"]
    process.type_text(" e\n")
    expect finish(process) == 0
    expect shapes_in(process.stdout())[2..] == ["4: a b c f", "7: d e"]
  })
}

test "the helper of a cell that vanishes is stopped, and its place is used again" {
  with_machine(() => {
    process = start_command("{usual} --jobs 1 --settle 1s")
    process.type_text("join a d\n")
    pass(2s)
    process.type_text("join a f\n")
    pass(1500ms)
    expect Exec.signals.has(:term) and requests() == "4 5"
    expect finish(process) == 0 and shapes_in(process.stdout()) == ["5: a b c d e f"]
  })
}

test "no more helpers run at once than --jobs allows" {
  with_machine(() => {
    process = start_command("{usual} --jobs 3", piped_input: "cut d e\ncut a b\ncut a c\n")
    pass(9s)
    expect requests() == "4 5 6"
    expect process.wait_for_exit(12s) == 0 and shapes_in(process.stdout()).size == 4
  })
}

test "by default, four helpers run at once" {
  with_machine(() => {
    process = start_command(usual, piped_input: "cut d e\ncut a b\ncut a c\ncut b c\n")
    pass(9s)
    expect requests() == "4 5 6 8"
    expect process.wait_for_exit(12s) == 0 and requests() == "4 5 6 8 9"
  })
}

test "by default, a helper that failed is tried again after 5 s" {
  with_machine(() => {
    Exec.register_once("mesh", Script { code: 1 })
    process = start_command(usual, piped_input: "join a d\n")
    pass(4999ms)
    expect requests() == "4"
    pass(2ms)
    expect requests() == "4 4" and process.wait_for_exit(11s) == 0
  })
}

test "a helper that fails has none of its output published" {
  with_machine(() => {
    Exec.register("mesh", Script { steps: [:stdout("half a mesh")], code: 3 }, ["4"])
    run = run_command(usual, input: "cut d e\n")
    expect run.exit_code == 1 and shapes_in(run.stdout) == ["5: e"] and requests() == "4 5 4 4"
    expect run.stdout.contains(
      `{"event":"failed","cell":4,"reason":"the helper exited with code 3"}`
    )
  })
}

test "a helper that hangs is killed at its time limit, and then tried again" {
  with_machine(() => {
    Exec.register_once("mesh", Script { steps: [:sleep(24h)], ignores_signals: true })
    process = start_command("{usual} --timeout 1m --retry-delay 30s", piped_input: "join a d\n")
    pass(90s)
    expect Exec.signals.has(:kill) and requests() == "4"
    expect process.wait_for_exit(15s) == 0 and shapes_in(process.stdout()) == ["4: a b c d e"]
  })
}

test "a cell that vanishes while it waits for a retry isn't tried again" {
  with_machine(() => {
    Exec.register("mesh", Script { code: 1 }, ["4"])
    process = start_command("{usual} --settle 0s")
    process.type_text("join a d\n")
    pass(1s)
    process.type_text("join a f\n")
    expect finish(process) == 0 and requests() == "4 5"
  })
}

test "a helper that's missing stops the run" {
  with_machine(() => {
    Exec.only_scripts = true
    run = run_command(usual, input: "cut d e\n")
    expect run.exit_code == 2 and run.stderr == "follower: can't run mesh: no such file or folder\n"
  })
}

test "a helper that goes missing later stops the run when a shape falls due" {
  with_machine(() => {
    process = start_command(usual)
    process.type_text("cut d e\n")
    pass(1s)
    Exec.only_scripts = true
    expect process.wait_for_exit(3999ms) is none and process.wait_for_exit(2ms) == 2
    expect process.stderr() == "follower: can't run mesh: no such file or folder\n"
  })
}

test "a signal stops the helpers, and nothing more is published" {
  (sent, exit_code) = each((SignalKind.term, 143), (SignalKind.int, 130), (SignalKind.hup, 129))
  with_machine(() => {
    process = start_command(usual)
    process.type_text("cut d e\n")
    pass(6s)
    process.signal(sent)
    expect process.wait_for_exit(3s) == exit_code
      and Exec.signals.count(signal => signal == :term) >= 2
    expect process.stdout().ends_with("\"created\":[4,5]}\n") and process.stderr() == ""
  })
}

test "a reader that goes away stops the run and its helpers" {
  with_machine(() => {
    process = start_command(usual)
    process.type_text("cut d e\n")
    pass(6s)
    process.close_output()
    process.type_text("join a f\n")
    expect process.wait_for_exit(3s) == 3 and Exec.signals.has(:term)
  })
}

test "a cell that finds no room keeps its place, and starts as soon as a helper has ended" {
  with_machine(ring, :files_for(1), () => {
    process =
      start_command("{usual} --attempts 1 --retry-delay 1h", piped_input: "cut d e\njoin a f\n")
    expect process.wait_for_exit(30_001ms) == 0 and process.stderr() == fewer_helpers
    expect shapes_in(process.stdout()) == ["4: d", "5: e", "6: a b c f"] and Starts.refused == 2
  })
}

test "an edit retires a cell that's waiting for room, or restarts its wait to settle" {
  (line, next) = each(("cut a f", "7"), ("cut a b", "6"))
  with_machine(ring, :files_for(1), () => {
    process = start_command(usual)
    process.type_text("cut d e\njoin a f\n")

    // Cells 4 and 5 run from 5 s to 25 s, and cell 6 is refused at 15 s.
    pass(22s)
    process.type_text("{line}\n")
    pass(4999ms)
    expect requests() == "4 5" and Starts.refused == 2
    pass(2ms)
    expect requests() == "4 5 {next}" and finish(process) == 0
  })
}

test "with no other helper to wait for, a shortage of open files is a failed attempt" {
  with_machine(ring, :files_for(0), () => {
    process = start_command("{usual} --attempts 2", piped_input: "cut d e\n")
    pass(4999ms)
    expect Starts.refused == 2
    expect process.wait_for_exit(2ms) == 1 and Starts.refused == 4
    reason = "the helper didn't start: too many files are open"
    expect events_in(process.stdout()).last_items(2)
      == [:failed(events.Failed { cell: 4, reason }), :failed(events.Failed { cell: 5, reason })]
    expect process.stderr() == "follower: edits refused: 0, shapes failed: 2\n"
  })
}

type Spare = Int where -8 <= it <= 2

// Each of these takes more bytes in JSON, or in UTF-8, than it has characters.
table Scrap | text: Str {
  quote     | "\""
  line      | "a\n"
  accent    | "é"
  control   | "\u{1}\u{1}\u{1}"
}

test "a shape is all that its helper printed, unless that's more bytes than the limit" (
  first: Scrap,
  rest: List<(Scrap, Bool)>,
  spare: Spare,
  is_broken: Bool,
  ignores_signals: Bool,
) {
  var printed = copy first.text, steps: List<ScriptStep> = [:read_to_end, :stdout(first.text)]
  for (scrap, is_after_pause) in rest {
    if is_after_pause { steps.push(:sleep(100ms)) }
    steps.push(:stdout(scrap.text))
    printed.add(scrap.text)
  }

  limit = max(printed.size + spare, 1)
  with_machine(() => {
    Exec.register("mesh", Script { steps, code: Int(is_broken), ignores_signals })
    run = run_command("{usual} --max-shape-bytes {limit} --attempts 2", input: "join a d\n")
    [.., :edited(_), outcome] = events_in(run.stdout) else panic("expected one outcome")
    if printed.size <= limit and not is_broken {
      expect outcome is :shape(shape) and shape.shape == printed
      expect run.exit_code == 0 and requests() == "4"
    } else {
      reason = if printed.size > limit { "printed too much" } else { "exited with code 1" }
      expect outcome is :failed(failed) and failed.reason == "the helper {reason}"
      expect run.exit_code == 1 and requests() == "4 4"
    }
  })
}

test "however edits and helpers overlap, just the surviving cells are published, and on time" (
  steps: Steps,
  plans: Plans,
  room: Room,
) {
  _ = check_run(steps, plans, room)
}

test "a retired cell's helper is told to stop at once, and its answer isn't published" {
  when_stopped = each(Reaction.all)
  runs = check_run(
    [
      Step { verb: :join, a: 0, b: 3, then: :helper },
      Step { verb: :join, a: 0, b: 5, then: :helper },
    ],
    [Plan { work: :slow, when_stopped }],
  )

  expect runs.map(run => (run.cell, run.started)) == [(4, 5s), (5, 15s)]
  expect runs[0].told_to_stop == 10s and runs[0].has_answered == (when_stopped is :answers_anyway)
  expect runs[0].ended == 10s + 1s * Int(when_stopped)
}

test "a helper that prints too much is stopped like a retired cell's, and is tried again" {
  when_stopped = each(Reaction.all)
  runs = check_run(
    [Step { verb: :join, a: 0, b: 3, then: :settle }],
    [Plan { work: :quick, is_runaway: true, when_stopped }, Plan { work: :quick }],
  )

  expect runs.size == 2 and runs[1].has_answered
  told = 10s + runaway_delay
  expect runs[0].told_to_stop == told and runs[0].ended == told + 1s * Int(when_stopped)
}

test "a helper that has two reasons to be stopped gets one SIGTERM, and no more time" {
  // It prints too much at 5 s, and its time runs out a second before or after that.
  timeout = each(4s, 6s)
  with_machine(() => {
    steps: List<ScriptStep> = [:read_to_end, :sleep(5s), :stdout("too much"), :sleep(1h)]
    Exec.register("mesh", Script { steps, ignores_signals: true })
    process = start_command(
      "{usual} --timeout {timeout} --max-shape-bytes 7 --attempts 1",
      piped_input: "join a d\n",
    )

    expect process.wait_for_exit(min(timeout, 5s) + 2100ms) == 1
    expect Exec.signals.count(signal => signal == :term) == 1
    expect process.stdout().ends_with(`"cell":4,"reason":"the helper printed too much"}` + "\n")
  })
}

test "a runaway whose cell vanishes gets no event, one SIGTERM, and no more time" {
  // It prints too much at 5 s, and its cell vanishes then, or a second before or after.
  vanishes = each(4s, 5s, 6s)
  with_machine(() => {
    steps: List<ScriptStep> = [:read_to_end, :sleep(5s), :stdout("too much"), :sleep(1h)]
    Exec.register("mesh", Script { steps, ignores_signals: true }, ["4"])
    Exec.register("mesh", Script { steps: [:read_to_end, :stdout("mesh")] }, ["5"])
    process = start_command("{usual} --jobs 1 --settle 0s --max-shape-bytes 7 --attempts 1")
    process.type_text("join a d\n")
    pass(vanishes)
    process.type_text("join a f\n")
    process.close_input()
    expect process.wait_for_exit(min(vanishes, 5s) + 2100ms - vanishes) == 0
    expect Exec.signals.count(signal => signal == :term) == 1
    expect shapes_in(process.stdout()) == ["mesh"] and not process.stdout().contains("failed")
  })
}

test "what a helper answers after its time is up isn't published" {
  Workshop.plans = [Plan { work: :very_slow, when_stopped: :answers_anyway }]
  with_machine(mesh: planned_helper, () => {
    Workshop.opened = Clock.monotonic()
    run = run_command("{usual} --timeout 15s --attempts 1", input: "join a d\n")
    expect Workshop.runs.size == 1 and Workshop.runs[0].has_answered
    expect run.exit_code == 1
      and run.stdout
        == ring_cells + lines([
          `{"event":"edited","line":1,"retired":[1,2],"created":[4]}`,
          `{"event":"failed","cell":4,"reason":"the helper took too long"}`,
        ])
  })
}

test "a wanted starting cell gets a shape, with no parents or ancestors" {
  with_machine(chain, () => {
    stdout = chain_cells + lines([
      `{"event":"wanted","line":1,"cell":1}`,
      `{"event":"shape","cell":1,"fragments":["a","b","c"],"parents":[],"ancestors":[],`
        + `"outputs":[{"cell":1,"contacts":1},{"cell":2,"contacts":1}],`
        + `"inputs":[{"cell":1,"contacts":1},{"cell":2,"contacts":1},{"cell":3,"contacts":1}],`
        + `"shape":"1\n"}`,
    ])

    expect run_command(one_echo, input: "want 1\n") == CommandResult { stdout }
  })
}

test "a cell that's wanted twice gets one shape, which counts its current partners" {
  with_machine(chain, () => {
    stdout = chain_cells + lines([
      `{"event":"wanted","line":2,"cell":2}`,
      `{"event":"wanted","line":3,"cell":3}`,
      `{"event":"wanted","line":4,"cell":3}`,
      `{"event":"edited","line":5,"retired":[1],"created":[4,5]}`,
      `{"event":"shape","cell":2,"fragments":["d"],"parents":[],"ancestors":[],`
        + `"outputs":[{"cell":4,"contacts":1}],"inputs":[{"cell":5,"contacts":1}],"shape":"2\n"}`,
      `{"event":"shape","cell":3,"fragments":["e"],"parents":[],"ancestors":[],`
        + `"outputs":[{"cell":4,"contacts":1}],"inputs":[],"shape":"3\n"}`,
    ])

    expect run_command(one_echo, input: "# partners\n want\t2 \r\nwant 3\nwant 3\ncut a b\n")
      == CommandResult { stdout: stdout + chain_halves }
  })
}

test "an edit retires a wanted cell, and a new cell that's wanted gets one shape" {
  with_machine(chain, () => {
    stdout = chain_cells + lines([
      `{"event":"wanted","line":1,"cell":2}`,
      `{"event":"edited","line":2,"retired":[1,2],"created":[4]}`,
      `{"event":"wanted","line":3,"cell":4}`,
    ])

    expect run_command(one_echo, input: "want 2\njoin c d\nwant 4\n")
      == CommandResult { stdout: stdout + chain_with_d }
  })
}

test "a request that can't be met is refused" {
  with_machine(chain, () => {
    stdout = chain_cells + lines([
      `{"event":"edited","line":1,"retired":[1],"created":[4,5]}`,
      `{"event":"refused","line":2,"reason":"cell 1 has been retired"}`,
      `{"event":"refused","line":3,"reason":"there's no cell 6"}`,
      `{"event":"refused","line":4,"reason":"there's no cell 02"}`,
      `{"event":"refused","line":5,"reason":"there's no cell d"}`,
      `{"event":"refused","line":6,"reason":"expected want, and then one cell"}`,
      `{"event":"refused","line":7,"reason":"expected want, and then one cell"}`,
      `{"event":"refused","line":8,"reason":"the input ended in the middle of this line"}`,
    ])

    input = "cut a b\nwant 1\nwant 6\nwant 02\nwant d\nwant\nwant 2 3\nwant 2"
    expect run_command(one_echo, input: input) == CommandResult {
      exit_code: 1,
      stdout: stdout + chain_halves,
      stderr: "follower: edits refused: 7, shapes failed: 0\n",
    }
  })
}

test "a wanted starting cell stays owed across restarts, until it's published or retired" {
  with_machine(chain, () => {
    log = "want 2\nwant 3\n"
    expect run_command("brain --helper false --jobs 1 --attempts 1 --state kept", input: log)
      == CommandResult {
        exit_code: 1,
        stdout: chain_cells + lines([
          `{"event":"wanted","line":1,"cell":2}`,
          `{"event":"wanted","line":2,"cell":3}`,
          `{"event":"failed","cell":2,"reason":"the helper exited with code 1"}`,
          `{"event":"failed","cell":3,"reason":"the helper exited with code 1"}`,
        ]),
        stderr: "follower: edits refused: 0, shapes failed: 2\n",
      }

    stdout = lines([
      `{"event":"resumed","line":2,"owed":[2,3]}`,
      `{"event":"edited","line":3,"retired":[1,2],"created":[4]}`,
      `{"event":"shape","cell":3,"fragments":["e"],"parents":[],"ancestors":[],`
        + `"outputs":[{"cell":4,"contacts":1}],"inputs":[],"shape":"3\n"}`,
    ])

    expect run_command("{one_echo} --state kept", input: "{log}join a d\n")
      == CommandResult { stdout: stdout + chain_with_d }

    expect run_command("{one_echo} --state kept", input: "{log}join a d\ncut a d\n")
      == CommandResult {
        stdout: lines([
          `{"event":"resumed","line":3,"owed":[]}`,
          `{"event":"edited","line":4,"retired":[4],"created":[5,6]}`,
          `{"event":"shape","cell":5,"fragments":["a","b","c"],"parents":[4],"ancestors":[1,2,4],`
            + `"outputs":[{"cell":5,"contacts":1},{"cell":6,"contacts":1}],`
            + `"inputs":[{"cell":3,"contacts":1},{"cell":5,"contacts":1},{"cell":6,"contacts":1}],`
            + `"shape":"5\n"}`,
          `{"event":"shape","cell":6,"fragments":["d"],"parents":[4],"ancestors":[1,2,4],`
            + `"outputs":[{"cell":5,"contacts":1}],"inputs":[{"cell":5,"contacts":1}],"shape":"6\n"}`,
        ]),
      }
  })
}

test "a cell that failed has all its attempts when it's wanted, and none more while it's owed" {
  want = Step { verb: :want, a: 0, b: 0, then: :helper }
  broken = Plan { work: :quick, is_broken: true }

  // It fails at 18 s and is published at 38 s, so only the request at 20 s changes anything.
  runs = check_run(
    [Step { verb: :join, a: 0, b: 3, then: :helper }, want, want, want, want],
    [broken, broken, broken, Plan { work: :quick }],
  )

  expect runs.map(run => (run.cell, run.started)) == [(4, 5s), (4, 13s), (4, 25s), (4, 33s)]
}

test "an edit restarts a wanted cell's wait, and stops its helper by retiring it" {
  runs = check_run(
    [
      Step { verb: :want, a: 0, b: 0, then: :short },
      Step { verb: :cut, a: 0, b: 1, then: :helper },
      Step { verb: :join, a: 0, b: 3, then: :helper },
    ],
    [Plan { work: :slow }],
  )

  expect runs.map(run => (run.cell, run.started)) == [(1, 9999ms), (4, 19_999ms)]
  expect runs[0].told_to_stop == 14_999ms
}

test "a published shape isn't made again, in that run or a later one" {
  (first, cell) = each(("join a d", 4), ("want 2", 2))
  command = each(usual, keeping)
  refusal = events.Refused { line: 2, reason: "cell {cell} has already been published" }
  with_machine(() => {
    process = start_command(command)
    process.type_text("{first}\n")
    pass(1m)
    process.type_text("want {cell}\n")
    expect finish(process) == 1 and events_in(process.stdout()).last() == :refused(refusal)

    if command == keeping {
      later = run_command(keeping, input: "{first}\nwant {cell}\nwant {cell}\n")
      expect events_in(later.stdout)
        == [resumed(2), :refused(events.Refused { ..refusal, line: 3 })]
    }

    expect requests() == "{cell}"
  })
}

test "every line that arrives is a new line, even if the log is sent twice" {
  with_machine(example, () => {
    stdout = example_cells + lines([
      `{"event":"edited","line":1,"retired":[1,2],"created":[3]}`,
      `{"event":"edited","line":2,"retired":[3],"created":[4,5]}`,
      `{"event":"edited","line":3,"retired":[4,5],"created":[6]}`,
      `{"event":"edited","line":4,"retired":[6],"created":[7,8]}`,
      `{"event":"shape","cell":7,"fragments":["a","b","c"],"parents":[6],"ancestors":[1,2,3,4,5,6],`
        + `"outputs":[{"cell":8,"contacts":2}],"inputs":[{"cell":8,"contacts":1}],"shape":"7\n"}`,
      `{"event":"shape","cell":8,"fragments":["d"],"parents":[6],"ancestors":[1,2,3,4,5,6],`
        + `"outputs":[{"cell":7,"contacts":1}],"inputs":[{"cell":7,"contacts":2}],"shape":"8\n"}`,
    ])

    expect run_command(one_echo, input: "join a d\ncut a d\n".repeat(2)) == CommandResult { stdout }
  })
}

fn expect_missing(helper: Str, options: Str, input: Str) {
  Exec.only_scripts = true
  message = "can't run {helper}: no such file or folder"
  expect_refusal("brain --helper {helper} {options}", input, message)
  Exec.only_scripts = false
}

test "a helper that's missing is refused at the start, and the state carries on without that run" {
  with_machine(example, () => {
    expect_missing("./no-such-helper", "", "")

    command = "{one_echo} --state kept"
    log = "cut a b\ncut c a\n"
    expect run_command(command, input: log) == CommandResult {
      stdout: example_cells + lines([
        `{"event":"edited","line":1,"retired":[],"created":[]}`,
        `{"event":"edited","line":2,"retired":[1],"created":[3,4]}`,
        `{"event":"shape","cell":3,"fragments":["b","c"],"parents":[1],"ancestors":[1],`
          + `"outputs":[{"cell":2,"contacts":1}],"inputs":[{"cell":2,"contacts":1}],"shape":"3\n"}`,
        `{"event":"shape","cell":4,"fragments":["a"],"parents":[1],"ancestors":[1],`
          + `"outputs":[{"cell":2,"contacts":1}],"inputs":[],"shape":"4\n"}`,
      ]),
    }

    expect_missing("no-such-helper", "--state kept", "{log}join b d\n")

    expect run_command(command, input: "{log}join a d\n") == CommandResult {
      stdout: lines([
        `{"event":"resumed","line":2,"owed":[]}`,
        `{"event":"edited","line":3,"retired":[2,4],"created":[5]}`,
        `{"event":"shape","cell":5,"fragments":["a","d"],"parents":[2,4],"ancestors":[1,2,4],`
          + `"outputs":[{"cell":3,"contacts":1},{"cell":5,"contacts":1}],`
          + `"inputs":[{"cell":3,"contacts":1},{"cell":5,"contacts":1}],"shape":"5\n"}`,
      ]),
    }

    expect run_command(command, input: "{log}join a d\nwant 3\nwant 4\n") == CommandResult {
      exit_code: 1,
      stdout: lines([
        `{"event":"resumed","line":3,"owed":[]}`,
        `{"event":"refused","line":4,"reason":"cell 3 has already been published"}`,
        `{"event":"refused","line":5,"reason":"cell 4 has been retired"}`,
      ]),
      stderr: "follower: edits refused: 2, shapes failed: 0\n",
    }
  })
}
