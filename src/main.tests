// These tests run the real main on a simulated machine, with simulated helpers.
import exec { Script, ScriptStep }
import io
import sim
import tasks
import unix { SignalKind }
import server/scenarios {
  CommandResult, HostProcess, main_host, power_loss, read_file, run_command, set_disk_fault,
  start_command, write_file,
}
import ./events
import ./scenes/support/brains {
  Tables, chain, chain_cells, chain_halves, chain_with_d, example, example_cells, ring, ring_cells,
  unlinked_pairs,
}
import ./scenes/support/commands {
  events_in, expect_refusal, fewer_helpers, finish, keeping, lines, one_echo, pass, requests,
  resumed, saved_state, shapes_in, usual,
}
import ./scenes/support/diary {
  Diary, Plan, Plans, Reaction, Room, Workshop, check_run, planned_helper, runaway_delay,
}
import ./scenes/support/model { Model }
import ./scenes/support/output_file { OutputFile }
import ./scenes/support/scarce_files { ScarceFiles, StartLog, Starts }
import ./scenes/support/series { Series }
import ./scenes/support/steps { FewSteps, Step, Steps }

with scenarios
with Starts = StartLog {}
with Workshop = Diary {}

// The helper takes 10 s, and its shape is the cell's identifier and fragments, as in "4: a b".
pub fn slow_mesh() -> u8 {
  fragments = io.read_stdin() catch _ { return 1 }
  if tasks.sleep(10s) is not :woke { return 1 }
  Console.print("{Env.args()[0]}: {fragments.utf8_lossy().lines().join(" ")}")
  0
}

// Prints its cell's identifier, as the real `echo` does.
fn echo() -> u8 {
  Console.print("{Env.args()[0]}")
  0
}

// Where the follower runs.
pub type Surroundings =
  | ordinary
  | files_for(helpers: Int)  // There are only the open files for this many helpers at once.
  | output_to_file

fn follower_in(surroundings: Surroundings) -> u8 {
  match surroundings {
    :ordinary => main()
    :files_for(room) => with Exec = ScarceFiles { room } { main() }
    :output_to_file => with Stdout = OutputFile {} { main() }
  }
}

// Runs the scene on a machine that has the tables in brain/, and the helpers `mesh`, `echo` and
// `false`.
pub fn with_machine(
  brain: Tables = ring,
  surroundings: Surroundings = :ordinary,
  mesh: concurrent fn() -> u8 = slow_mesh,
  scene: fn(),
) {
  files: [(Str, [u8])] = [
    ("brain/fragments.csv", brain.fragments.bytes),
    ("brain/links.csv", brain.links.bytes),
    ("brain/contacts.csv", brain.contacts.bytes),
  ]

  sim.set_max_delay(0ms)
  scenarios.run(
    () => follower_in(surroundings),
    autostart: false,
    files: files,
    other_programs: name => if name == "echo" { echo() } else { mesh() },
    () => {
      Exec.register("false", Script { code: 1 })
      if surroundings is :output_to_file {
        output_file.create() catch e { panic("can't make the output file: {e}") }
      }

      scene()
    },
  )
}

test "with no edits, only the starting cells are printed" {
  with_machine(() => {
    expect run_command(usual) == CommandResult { stdout: ring_cells }
  })
}

test "a table that's missing or wrong stops the run" {
  with_machine(() => {
    expect run_command("lost --helper mesh") == CommandResult {
      exit_code: 2,
      stderr: "follower: \"lost/fragments.csv\": no such file or folder\n",
    }

    write_file("brain/links.csv", "a,b\na,z\n")
    expect run_command(usual) == CommandResult {
      exit_code: 2,
      stderr: "follower: links.csv: line 2: there's no fragment z\n",
    }
  })
}

test "an option that's out of range stops the run" {
  wrong = each(
    "--jobs 0",
    "--attempts 0",
    "--timeout 0s",
    "--settle soon",
    "--max-shape-bytes 0",
    "--max-shape-bytes -1",
    "--max-shape-bytes 1.5",
    "--max-shape-bytes 1k",
  )
  with_machine(() => {
    run = run_command("{usual} {wrong}", input: "cut d e\n")
    expect run.exit_code == 2 and run.stdout == "" and run.stderr.contains(wrong.cut(' ').0)
  })
}

test "a cut makes new cells only once no other path is left" {
  with_machine(() => {
    stdout = ring_cells + lines([
      `{"event":"edited","line":1,"retired":[],"created":[]}`,
      `{"event":"edited","line":3,"retired":[1],"created":[4,5]}`,
      `{"event":"edited","line":4,"retired":[3,5],"created":[6]}`,
      `{"event":"shape","cell":4,"fragments":["b","c"],"parents":[1],"ancestors":[1],`
        + `"outputs":[{"cell":2,"contacts":1}],"inputs":[{"cell":6,"contacts":1}],`
        + `"shape":"4: b c\n"}`,
      `{"event":"shape","cell":6,"fragments":["a","f"],"parents":[3,5],"ancestors":[1,3,5],`
        + `"outputs":[{"cell":2,"contacts":2},{"cell":4,"contacts":1}],`
        + `"inputs":[{"cell":2,"contacts":1}],"shape":"6: a f\n"}`,
    ])

    expect run_command("{usual} --jobs 1", input: "cut a b\n\ncut c a\njoin a f\n")
      == CommandResult { stdout }
  })
}

test "a refused edit is reported, and the next is still applied" {
  with_machine(() => {
    stdout = ring_cells + lines([
      `{"event":"refused","line":1,"reason":"there's no link between those fragments"}`,
      `{"event":"edited","line":2,"retired":[],"created":[]}`,
      `{"event":"refused","line":3,"reason":"the input ended in the middle of this line"}`,
    ])

    expect run_command(usual, input: "cut a d\njoin a b\njoin a d") == CommandResult {
      exit_code: 1,
      stdout,
      stderr: "follower: edits refused: 2, shapes failed: 0\n",
    }
  })
}

test "a cell that's being edited waits, and doesn't hold up one that has settled" {
  with_machine(() => {
    process = start_command(usual)
    process.type_text("join a f\ncut d e\n")
    pass(4s)
    process.type_text("cut a b\njoin d")
    pass(500ms)
    expect requests() == ""
    pass(1s)
    expect requests() == "5 6"
    pass(4s)
    expect requests() == "5 6 4"

    pass(6s)
    expect shapes_in(process.stdout()).sorted() == ["5: d", "6: e"]
    process.type_text(" e\n")
    expect finish(process) == 0
    expect shapes_in(process.stdout())[2..] == ["4: a b c f", "7: d e"]
  })
}

test "the helper of a cell that vanishes is stopped, and its place is used again" {
  with_machine(() => {
    process = start_command("{usual} --jobs 1 --settle 1s")
    process.type_text("join a d\n")
    pass(2s)
    process.type_text("join a f\n")
    pass(1500ms)
    expect Exec.signals.has(:term) and requests() == "4 5"
    expect finish(process) == 0 and shapes_in(process.stdout()) == ["5: a b c d e f"]
  })
}

test "no more helpers run at once than --jobs allows" {
  with_machine(() => {
    process = start_command("{usual} --jobs 3", piped_input: "cut d e\ncut a b\ncut a c\n")
    pass(9s)
    expect requests() == "4 5 6"
    expect process.wait_for_exit(12s) == 0 and shapes_in(process.stdout()).size == 4
  })
}

test "by default, four helpers run at once" {
  with_machine(() => {
    process = start_command(usual, piped_input: "cut d e\ncut a b\ncut a c\ncut b c\n")
    pass(9s)
    expect requests() == "4 5 6 8"
    expect process.wait_for_exit(12s) == 0 and requests() == "4 5 6 8 9"
  })
}

test "by default, a helper that failed is tried again after 5 s" {
  with_machine(() => {
    Exec.register_once("mesh", Script { code: 1 })
    process = start_command(usual, piped_input: "join a d\n")
    pass(4999ms)
    expect requests() == "4"
    pass(2ms)
    expect requests() == "4 4" and process.wait_for_exit(11s) == 0
  })
}

test "a helper that fails has none of its output published" {
  with_machine(() => {
    Exec.register("mesh", Script { steps: [:stdout("half a mesh")], code: 3 }, ["4"])
    run = run_command(usual, input: "cut d e\n")
    expect run.exit_code == 1 and shapes_in(run.stdout) == ["5: e"] and requests() == "4 5 4 4"
    expect run.stdout.contains(
      `{"event":"failed","cell":4,"reason":"the helper exited with code 3"}`
    )
  })
}

test "a helper that hangs is killed at its time limit, and then tried again" {
  with_machine(() => {
    Exec.register_once("mesh", Script { steps: [:sleep(24h)], ignores_signals: true })
    process = start_command("{usual} --timeout 1m --retry-delay 30s", piped_input: "join a d\n")
    pass(90s)
    expect Exec.signals.has(:kill) and requests() == "4"
    expect process.wait_for_exit(15s) == 0 and shapes_in(process.stdout()) == ["4: a b c d e"]
  })
}

test "a cell that vanishes while it waits for a retry isn't tried again" {
  with_machine(() => {
    Exec.register("mesh", Script { code: 1 }, ["4"])
    process = start_command("{usual} --settle 0s")
    process.type_text("join a d\n")
    pass(1s)
    process.type_text("join a f\n")
    expect finish(process) == 0 and requests() == "4 5"
  })
}

test "a helper that's missing stops the run" {
  with_machine(() => {
    Exec.only_scripts = true
    run = run_command(usual, input: "cut d e\n")
    expect run.exit_code == 2 and run.stderr == "follower: can't run mesh: no such file or folder\n"
  })
}

test "a helper that goes missing later stops the run when a shape falls due" {
  with_machine(() => {
    process = start_command(usual)
    process.type_text("cut d e\n")
    pass(1s)
    Exec.only_scripts = true
    expect process.wait_for_exit(3999ms) is none and process.wait_for_exit(2ms) == 2
    expect process.stderr() == "follower: can't run mesh: no such file or folder\n"
  })
}

test "a signal stops the helpers, and nothing more is published" {
  (sent, exit_code) = each((SignalKind.term, 143), (SignalKind.int, 130), (SignalKind.hup, 129))
  with_machine(() => {
    process = start_command(usual)
    process.type_text("cut d e\n")
    pass(6s)
    process.signal(sent)
    expect process.wait_for_exit(3s) == exit_code
      and Exec.signals.count(signal => signal == :term) >= 2
    expect process.stdout().ends_with("\"created\":[4,5]}\n") and process.stderr() == ""
  })
}

test "a reader that goes away stops the run and its helpers" {
  with_machine(() => {
    process = start_command(usual)
    process.type_text("cut d e\n")
    pass(6s)
    process.close_output()
    process.type_text("join a f\n")
    expect process.wait_for_exit(3s) == 3 and Exec.signals.has(:term)
  })
}

test "a cell that finds no room keeps its place, and starts as soon as a helper has ended" {
  with_machine(ring, :files_for(1), () => {
    process =
      start_command("{usual} --attempts 1 --retry-delay 1h", piped_input: "cut d e\njoin a f\n")
    expect process.wait_for_exit(30_001ms) == 0 and process.stderr() == fewer_helpers
    expect shapes_in(process.stdout()) == ["4: d", "5: e", "6: a b c f"] and Starts.refused == 2
  })
}

test "an edit retires a cell that's waiting for room, or restarts its wait to settle" {
  (line, next) = each(("cut a f", "7"), ("cut a b", "6"))
  with_machine(ring, :files_for(1), () => {
    process = start_command(usual)
    process.type_text("cut d e\njoin a f\n")

    // Cells 4 and 5 run from 5 s to 25 s, and cell 6 is refused at 15 s.
    pass(22s)
    process.type_text("{line}\n")
    pass(4999ms)
    expect requests() == "4 5" and Starts.refused == 2
    pass(2ms)
    expect requests() == "4 5 {next}" and finish(process) == 0
  })
}

test "with no other helper to wait for, a shortage of open files is a failed attempt" {
  with_machine(ring, :files_for(0), () => {
    process = start_command("{usual} --attempts 2", piped_input: "cut d e\n")
    pass(4999ms)
    expect Starts.refused == 2
    expect process.wait_for_exit(2ms) == 1 and Starts.refused == 4
    reason = "the helper didn't start: too many files are open"
    expect events_in(process.stdout()).last_items(2)
      == [:failed(events.Failed { cell: 4, reason }), :failed(events.Failed { cell: 5, reason })]
    expect process.stderr() == "follower: edits refused: 0, shapes failed: 2\n"
  })
}

type Spare = Int where -8 <= it <= 2

// Each of these takes more bytes in JSON, or in UTF-8, than it has characters.
table Scrap | text: Str {
  quote     | "\""
  line      | "a\n"
  accent    | "é"
  control   | "\u{1}\u{1}\u{1}"
}

test "a shape is all that its helper printed, unless that's more bytes than the limit" (
  first: Scrap,
  rest: List<(Scrap, Bool)>,
  spare: Spare,
  is_broken: Bool,
  ignores_signals: Bool,
) {
  var printed = copy first.text, steps: List<ScriptStep> = [:read_to_end, :stdout(first.text)]
  for (scrap, is_after_pause) in rest {
    if is_after_pause { steps.push(:sleep(100ms)) }
    steps.push(:stdout(scrap.text))
    printed.add(scrap.text)
  }

  limit = max(printed.size + spare, 1)
  with_machine(() => {
    Exec.register("mesh", Script { steps, code: Int(is_broken), ignores_signals })
    run = run_command("{usual} --max-shape-bytes {limit} --attempts 2", input: "join a d\n")
    [.., :edited(_), outcome] = events_in(run.stdout) else panic("expected one outcome")
    if printed.size <= limit and not is_broken {
      expect outcome is :shape(shape) and shape.shape == printed
      expect run.exit_code == 0 and requests() == "4"
    } else {
      reason = if printed.size > limit { "printed too much" } else { "exited with code 1" }
      expect outcome is :failed(failed) and failed.reason == "the helper {reason}"
      expect run.exit_code == 1 and requests() == "4 4"
    }
  })
}

test "however edits and helpers overlap, just the surviving cells are published, and on time" (
  steps: Steps,
  plans: Plans,
  room: Room,
) {
  _ = check_run(steps, plans, room)
}

test "a retired cell's helper is told to stop at once, and its answer isn't published" {
  when_stopped = each(Reaction.all)
  runs = check_run(
    [
      Step { verb: :join, a: 0, b: 3, then: :helper },
      Step { verb: :join, a: 0, b: 5, then: :helper },
    ],
    [Plan { work: :slow, when_stopped }],
  )

  expect runs.map(run => (run.cell, run.started)) == [(4, 5s), (5, 15s)]
  expect runs[0].told_to_stop == 10s and runs[0].has_answered == (when_stopped is :answers_anyway)
  expect runs[0].ended == 10s + 1s * Int(when_stopped)
}

test "a helper that prints too much is stopped like a retired cell's, and is tried again" {
  when_stopped = each(Reaction.all)
  runs = check_run(
    [Step { verb: :join, a: 0, b: 3, then: :settle }],
    [Plan { work: :quick, is_runaway: true, when_stopped }, Plan { work: :quick }],
  )

  expect runs.size == 2 and runs[1].has_answered
  told = 10s + runaway_delay
  expect runs[0].told_to_stop == told and runs[0].ended == told + 1s * Int(when_stopped)
}

test "a helper that has two reasons to be stopped gets one SIGTERM, and no more time" {
  // It prints too much at 5 s, and its time runs out a second before or after that.
  timeout = each(4s, 6s)
  with_machine(() => {
    steps: List<ScriptStep> = [:read_to_end, :sleep(5s), :stdout("too much"), :sleep(1h)]
    Exec.register("mesh", Script { steps, ignores_signals: true })
    process = start_command(
      "{usual} --timeout {timeout} --max-shape-bytes 7 --attempts 1",
      piped_input: "join a d\n",
    )

    expect process.wait_for_exit(min(timeout, 5s) + 2100ms) == 1
    expect Exec.signals.count(signal => signal == :term) == 1
    expect process.stdout().ends_with(`"cell":4,"reason":"the helper printed too much"}` + "\n")
  })
}

test "a runaway whose cell vanishes gets no event, one SIGTERM, and no more time" {
  // It prints too much at 5 s, and its cell vanishes then, or a second before or after.
  vanishes = each(4s, 5s, 6s)
  with_machine(() => {
    steps: List<ScriptStep> = [:read_to_end, :sleep(5s), :stdout("too much"), :sleep(1h)]
    Exec.register("mesh", Script { steps, ignores_signals: true }, ["4"])
    Exec.register("mesh", Script { steps: [:read_to_end, :stdout("mesh")] }, ["5"])
    process = start_command("{usual} --jobs 1 --settle 0s --max-shape-bytes 7 --attempts 1")
    process.type_text("join a d\n")
    pass(vanishes)
    process.type_text("join a f\n")
    process.close_input()
    expect process.wait_for_exit(min(vanishes, 5s) + 2100ms - vanishes) == 0
    expect Exec.signals.count(signal => signal == :term) == 1
    expect shapes_in(process.stdout()) == ["mesh"] and not process.stdout().contains("failed")
  })
}

test "what a helper answers after its time is up isn't published" {
  Workshop.plans = [Plan { work: :very_slow, when_stopped: :answers_anyway }]
  with_machine(mesh: planned_helper, () => {
    Workshop.opened = Clock.monotonic()
    run = run_command("{usual} --timeout 15s --attempts 1", input: "join a d\n")
    expect Workshop.runs.size == 1 and Workshop.runs[0].has_answered
    expect run.exit_code == 1
      and run.stdout
        == ring_cells + lines([
          `{"event":"edited","line":1,"retired":[1,2],"created":[4]}`,
          `{"event":"failed","cell":4,"reason":"the helper took too long"}`,
        ])
  })
}

test "eight runs on one state carry on from each other, or are refused" {
  echoing = "{one_echo} --state kept"
  failing = "brain --helper false --jobs 1 --attempts 1 --state kept"
  monday = "# Monday\ncut a b\njoin a zz\njoin a d\ncut b c\n"
  tuesday = "{monday}\njoin c d\n# Tuesday\n"
  wednesday = "{tuesday}join b e\n"
  with_machine(chain, () => {
    expect run_command(echoing, input: "# Monday\ncut a b\njoin a zz\njoin a d") == CommandResult {
      exit_code: 1,
      stdout: chain_cells
        + lines([
          `{"event":"edited","line":2,"retired":[1],"created":[4,5]}`,
          `{"event":"refused","line":3,"reason":"there's no fragment zz"}`,
          `{"event":"refused","line":4,"reason":"the input ended in the middle of this line"}`,
        ])
        + chain_halves,
      stderr: "follower: edits refused: 2, shapes failed: 0\n",
    }

    expect run_command(failing, input: monday) == CommandResult {
      exit_code: 1,
      stdout: lines([
        `{"event":"resumed","line":3,"owed":[]}`,
        `{"event":"edited","line":4,"retired":[2,4],"created":[6]}`,
        `{"event":"edited","line":5,"retired":[5],"created":[7,8]}`,
        `{"event":"failed","cell":6,"reason":"the helper exited with code 1"}`,
        `{"event":"failed","cell":7,"reason":"the helper exited with code 1"}`,
        `{"event":"failed","cell":8,"reason":"the helper exited with code 1"}`,
      ]),
      stderr: "follower: edits refused: 0, shapes failed: 3\n",
    }

    expect run_command(echoing, input: tuesday) == CommandResult {
      stdout: lines([
        `{"event":"resumed","line":5,"owed":[6,7,8]}`,
        `{"event":"edited","line":7,"retired":[6,8],"created":[9]}`,
        `{"event":"shape","cell":7,"fragments":["b"],"parents":[5],"ancestors":[1,5],`
          + `"outputs":[],"inputs":[{"cell":9,"contacts":1}],"shape":"7\n"}`,
        `{"event":"shape","cell":9,"fragments":["a","c","d"],"parents":[6,8],`
          + `"ancestors":[1,2,4,5,6,8],"outputs":[{"cell":7,"contacts":1},{"cell":9,"contacts":2}],`
          + `"inputs":[{"cell":3,"contacts":1},{"cell":9,"contacts":2}],"shape":"9\n"}`,
      ]),
    }

    expect_refusal(
      echoing,
      wednesday.replace("zz", "e"),
      "line 3 isn't the one that an earlier run dealt with",
    )
    expect_refusal(
      echoing,
      monday,
      "the input ended without line 6, which an earlier run dealt with",
    )
    write_file("brain/contacts.csv", chain.contacts.replace("e,a", "e,b"))
    expect_refusal(echoing, wednesday, "changed since the first run: contacts.csv")
    write_file("brain/contacts.csv", chain.contacts)

    nothing_owed = `{"event":"resumed","line":8,"owed":[]}`
    expect run_command(failing, input: tuesday) == CommandResult { stdout: lines([nothing_owed]) }
    expect run_command(echoing, input: wednesday) == CommandResult {
      stdout: lines([
        nothing_owed,
        `{"event":"edited","line":9,"retired":[3,7],"created":[10]}`,
        `{"event":"shape","cell":10,"fragments":["b","e"],"parents":[3,7],"ancestors":[1,3,5,7],`
          + `"outputs":[{"cell":9,"contacts":1}],"inputs":[{"cell":9,"contacts":1}],"shape":"10\n"}`,
      ]),
    }
  })
}

test "a power cut costs nothing once the follower has caught up" {
  (time, published) = each((1s, 0), (16s, 1), (26s, 2))
  made: List<Size> = [4, 5]
  with_machine(() => {
    start_command("{keeping} --jobs 1").type_text("cut d e\n")
    pass(time)
    power_loss()
    expect events_in(run_command(keeping, input: "cut d e\n").stdout)[0]
      == resumed(1, made[published..])
    power_loss()
    expect events_in(run_command(keeping, input: "cut d e\n").stdout) == [resumed(1)]
  })
}

test "a sync that fails stops the run and its helpers" {
  with_machine(() => {
    process = start_command(keeping)
    process.type_text("cut d e\n")
    pass(6s)
    set_disk_fault(:error, checks_next_run: false)
    process.type_text("# a note\n")
    expect process.wait_for_exit(3s) == 3 and Exec.signals.has(:term)
    expect process.stderr().starts_with("follower: can't write the state: ")
  })
}

type Trouble = nothing | sigterm | sigkill | lost_output | full_disk
data Session { has_broken_helper: Bool, before: FewSteps, trouble: Trouble, after: FewSteps }
type Sessions = List<Session> where it.size <= 4

test "however each run ends, the next carries on, and nothing is lost or printed twice" (
  sessions: Sessions,
) {
  with_machine(() => {
    var series = Series { expected: Model.new() }
    for session in sessions {
      helper = if session.has_broken_helper { "false" } else { "mesh" }
      process = series.start("brain --helper {helper} --jobs 2 --attempts 2 --state kept")
      for step in session.before {
        process.type_text(series.add(step))
        pass(step.then.time)
      }

      match session.trouble {
        :nothing => {}
        :sigterm => process.signal(:term)
        :sigkill => process.signal(:kill)
        :lost_output => process.close_output()
        :full_disk => main_host().edit_disk((edit disk) => { disk.free_bytes = 0 })
      }

      for step in session.after {
        process.type_text(series.add(step))
        pass(step.then.time)
      }

      exit_code = finish(process)
      expect match session.trouble {
        :nothing => exit_code is some(0 | 1)
        :sigterm => exit_code == 143
        :sigkill => exit_code == 137
        :lost_output | :full_disk if session.after.is_empty() => exit_code is some(0 | 1 | 3)
        :lost_output | :full_disk => exit_code == 3
      }

      series.check(process, was_cut_off: session.trouble is :sigkill)
      main_host().edit_disk((edit disk) => { disk.free_bytes = 1 << 30 })
    }

    series.finish()
  })
}

// The faults that lose what has been written are in the next test.
test "any write may be cut short, find the disk full, or be the last before a kill" {
  with_machine(() => {
    var series = Series { expected: Model.new() }
    simulate(only: [:crash, :disk_full, :cut_short, :slow], () => {
      for (a, b) in [(3, 4), (3, 5)] {
        process = series.start("{keeping} --jobs 1 --timeout 1m")  // A helper may hang.
        process.type_text(series.add(Step { verb: :flip, a, b, then: :no_pause }))
        process.type_text(series.add(Step { verb: :want, a: 0, b: 0, then: :no_pause }))

        // These faults can also refuse a write in place, which comes just after a print. The test
        // above has a disk that's merely full, and there nothing may be repeated.
        series.check(process, was_cut_off: finish(process) is some(137 | 3))
      }
    })

    series.finish()
  })
}

test "a power cut or a failing disk can cost repeats or the whole state, but never an event" {
  log = "cut d e\nwant 1\njoin d f\n"
  with_machine(() => {
    command = "{keeping} --jobs 1 --timeout 1m"
    earlier = simulate(() => {
      process = start_command(command, piped_input: log)
      _ = process.wait_for_exit(1h)
      process.stdout()
    })

    later = run_command(command, input: log)
    if later == CommandResult { exit_code: 2, stderr: "follower: the state is damaged\n" } {
      return
    }

    expect later.exit_code == 0

    whole = run_command("{usual} --jobs 1", input: log).stdout
    expect whole.lines().all(line => earlier.contains(line) or later.stdout.contains(line))
    expect later.stdout.lines().all(line => whole.contains(line) or line.contains(`"resumed"`))
  })
}

test "a first run prints just what a run without a state does, and that saves nothing" (
  steps: Steps,
) {
  var expected = Model.new()
  log = steps.map(step => step.make(edit expected, 0s)).join("")
  with_machine(() => {
    without_state = run_command("{usual} --jobs 1", input: log)
    expect main_host()
      .edit_disk((edit disk) => disk.files.keys())
      .all(path => path.contains("brain/"))
    expect run_command("{keeping} --jobs 1", input: log) == without_state
  })
}

test "a run whose start events are lost leaves the next a first run, with any tables" {
  with_machine(() => {
    write_file("brain/contacts.csv", "pre,post\n")
    process = start_command(keeping)
    process.close_output()
    expect finish(process) == 3

    write_file("brain/contacts.csv", "pre,post\na,b\n")
    expect run_command(keeping) == CommandResult { stdout: ring_cells }
    expect events_in(run_command(keeping).stdout) == [resumed(0)]
  })
}

test "the cells that are owed wait to settle from when the log has matched, and follow new edits" {
  with_machine(() => {
    log = "cut d e\njoin a f\ncut a b\n"
    expect run_command("brain --helper false --state kept", input: log).exit_code == 1

    process = start_command("{keeping} --settle 20s")
    pass(1m)
    process.type_text(log)
    pass(10s)
    expect events_in(process.stdout()) == [resumed(3, [4, 5, 6])]
    process.type_text("join a b\n")
    pass(9999ms)
    expect requests() == ""
    pass(2ms)
    expect requests() == "4 5"
    process.type_text("join d e\n")
    expect finish(process) == 0 and shapes_in(process.stdout()).sorted() == ["6: a b c f", "7: d e"]
  })
}

test "lines have to match byte for byte, even where they'd mean the same" {
  (input, line) = each(
    ("# one\n\r\ncut d e\n", 1),
    ("\u{feff}# one \n\r\ncut d e\n", 1),
    ("\u{feff}# one\n\ncut d e\n", 2),
    ("\u{feff}# one\n\r\ncut d  e\n", 3),
    ("\u{feff}# one\n\r\ncut d e \n", 3),
  )

  with_machine(() => {
    log = "\u{feff}# one\n\r\ncut d e\n"
    expect run_command(keeping, input: "{log}# unfinished").exit_code == 0
    expect_refusal(keeping, input, "line {line} isn't the one that an earlier run dealt with")
    expect_refusal(
      keeping,
      log.trim_end(),
      "the input ended without line 3, which an earlier run dealt with",
    )
    expect events_in(run_command(keeping, input: "{log}# other\n").stdout) == [resumed(3)]
  })
}

test "a table that has changed is named, even if it makes another wrong" {
  with_machine(() => {
    expect run_command(keeping).exit_code == 0
    write_file("brain/fragments.csv", "fragment\na\n")
    expect_refusal(keeping, "", "changed since the first run: fragments.csv")
    write_file("brain/links.csv", "a,b\na,b\nb,c\nc,a\nd,e\n\n")
    expect_refusal(keeping, "", "changed since the first run: fragments.csv, links.csv")
  })
}

test "of several followers that start on one folder, just one runs" {
  with_machine(() => {
    processes = [0, 1, 2].map(_ => start_command(keeping))
    pass(1s)
    [running] = processes.filter(process => process.exit_code() is none) else panic("expected one")
    expect processes.count(process => process.exit_code() == 2 and process.stdout() == "") == 2
    expect_refusal(keeping, "cut d e\n", "another follower is using the state's folder")
    expect finish(running) == 0 and running.stdout() == ring_cells
  })
}

test "a state that's damaged or can't be used is refused" {
  with_machine(() => {
    expect run_command(keeping, input: "cut d e\n").exit_code == 0
    whole = saved_state() else panic("it was saved")
    write_file("kept/journal", whole[..each(0, whole.size / 2, whole.size - 1)])
    expect_refusal(keeping, "cut d e\n", "the state is damaged")

    run = run_command("{usual} --state brain/links.csv")
    expect run.exit_code == 2 and run.stdout == "" and run.stderr.contains("links.csv")
  })
}

test "a wanted starting cell gets a shape, with no parents or ancestors" {
  with_machine(chain, () => {
    stdout = chain_cells + lines([
      `{"event":"wanted","line":1,"cell":1}`,
      `{"event":"shape","cell":1,"fragments":["a","b","c"],"parents":[],"ancestors":[],`
        + `"outputs":[{"cell":1,"contacts":1},{"cell":2,"contacts":1}],`
        + `"inputs":[{"cell":1,"contacts":1},{"cell":2,"contacts":1},{"cell":3,"contacts":1}],`
        + `"shape":"1\n"}`,
    ])

    expect run_command(one_echo, input: "want 1\n") == CommandResult { stdout }
  })
}

test "a cell that's wanted twice gets one shape, which counts its current partners" {
  with_machine(chain, () => {
    stdout = chain_cells + lines([
      `{"event":"wanted","line":2,"cell":2}`,
      `{"event":"wanted","line":3,"cell":3}`,
      `{"event":"wanted","line":4,"cell":3}`,
      `{"event":"edited","line":5,"retired":[1],"created":[4,5]}`,
      `{"event":"shape","cell":2,"fragments":["d"],"parents":[],"ancestors":[],`
        + `"outputs":[{"cell":4,"contacts":1}],"inputs":[{"cell":5,"contacts":1}],"shape":"2\n"}`,
      `{"event":"shape","cell":3,"fragments":["e"],"parents":[],"ancestors":[],`
        + `"outputs":[{"cell":4,"contacts":1}],"inputs":[],"shape":"3\n"}`,
    ])

    expect run_command(one_echo, input: "# partners\n want\t2 \r\nwant 3\nwant 3\ncut a b\n")
      == CommandResult { stdout: stdout + chain_halves }
  })
}

test "an edit retires a wanted cell, and a new cell that's wanted gets one shape" {
  with_machine(chain, () => {
    stdout = chain_cells + lines([
      `{"event":"wanted","line":1,"cell":2}`,
      `{"event":"edited","line":2,"retired":[1,2],"created":[4]}`,
      `{"event":"wanted","line":3,"cell":4}`,
    ])

    expect run_command(one_echo, input: "want 2\njoin c d\nwant 4\n")
      == CommandResult { stdout: stdout + chain_with_d }
  })
}

test "a request that can't be met is refused" {
  with_machine(chain, () => {
    stdout = chain_cells + lines([
      `{"event":"edited","line":1,"retired":[1],"created":[4,5]}`,
      `{"event":"refused","line":2,"reason":"cell 1 has been retired"}`,
      `{"event":"refused","line":3,"reason":"there's no cell 6"}`,
      `{"event":"refused","line":4,"reason":"there's no cell 02"}`,
      `{"event":"refused","line":5,"reason":"there's no cell d"}`,
      `{"event":"refused","line":6,"reason":"expected want, and then one cell"}`,
      `{"event":"refused","line":7,"reason":"expected want, and then one cell"}`,
      `{"event":"refused","line":8,"reason":"the input ended in the middle of this line"}`,
    ])

    input = "cut a b\nwant 1\nwant 6\nwant 02\nwant d\nwant\nwant 2 3\nwant 2"
    expect run_command(one_echo, input: input) == CommandResult {
      exit_code: 1,
      stdout: stdout + chain_halves,
      stderr: "follower: edits refused: 7, shapes failed: 0\n",
    }
  })
}

test "a wanted starting cell stays owed across restarts, until it's published or retired" {
  with_machine(chain, () => {
    log = "want 2\nwant 3\n"
    expect run_command("brain --helper false --jobs 1 --attempts 1 --state kept", input: log)
      == CommandResult {
        exit_code: 1,
        stdout: chain_cells + lines([
          `{"event":"wanted","line":1,"cell":2}`,
          `{"event":"wanted","line":2,"cell":3}`,
          `{"event":"failed","cell":2,"reason":"the helper exited with code 1"}`,
          `{"event":"failed","cell":3,"reason":"the helper exited with code 1"}`,
        ]),
        stderr: "follower: edits refused: 0, shapes failed: 2\n",
      }

    stdout = lines([
      `{"event":"resumed","line":2,"owed":[2,3]}`,
      `{"event":"edited","line":3,"retired":[1,2],"created":[4]}`,
      `{"event":"shape","cell":3,"fragments":["e"],"parents":[],"ancestors":[],`
        + `"outputs":[{"cell":4,"contacts":1}],"inputs":[],"shape":"3\n"}`,
    ])

    expect run_command("{one_echo} --state kept", input: "{log}join a d\n")
      == CommandResult { stdout: stdout + chain_with_d }

    expect run_command("{one_echo} --state kept", input: "{log}join a d\ncut a d\n")
      == CommandResult {
        stdout: lines([
          `{"event":"resumed","line":3,"owed":[]}`,
          `{"event":"edited","line":4,"retired":[4],"created":[5,6]}`,
          `{"event":"shape","cell":5,"fragments":["a","b","c"],"parents":[4],"ancestors":[1,2,4],`
            + `"outputs":[{"cell":5,"contacts":1},{"cell":6,"contacts":1}],`
            + `"inputs":[{"cell":3,"contacts":1},{"cell":5,"contacts":1},{"cell":6,"contacts":1}],`
            + `"shape":"5\n"}`,
          `{"event":"shape","cell":6,"fragments":["d"],"parents":[4],"ancestors":[1,2,4],`
            + `"outputs":[{"cell":5,"contacts":1}],"inputs":[{"cell":5,"contacts":1}],"shape":"6\n"}`,
        ]),
      }
  })
}

test "a cell that failed has all its attempts when it's wanted, and none more while it's owed" {
  want = Step { verb: :want, a: 0, b: 0, then: :helper }
  broken = Plan { work: :quick, is_broken: true }

  // It fails at 18 s and is published at 38 s, so only the request at 20 s changes anything.
  runs = check_run(
    [Step { verb: :join, a: 0, b: 3, then: :helper }, want, want, want, want],
    [broken, broken, broken, Plan { work: :quick }],
  )

  expect runs.map(run => (run.cell, run.started)) == [(4, 5s), (4, 13s), (4, 25s), (4, 33s)]
}

test "an edit restarts a wanted cell's wait, and stops its helper by retiring it" {
  runs = check_run(
    [
      Step { verb: :want, a: 0, b: 0, then: :short },
      Step { verb: :cut, a: 0, b: 1, then: :helper },
      Step { verb: :join, a: 0, b: 3, then: :helper },
    ],
    [Plan { work: :slow }],
  )

  expect runs.map(run => (run.cell, run.started)) == [(1, 9999ms), (4, 19_999ms)]
  expect runs[0].told_to_stop == 14_999ms
}

test "a published shape isn't made again, in that run or a later one" {
  (first, cell) = each(("join a d", 4), ("want 2", 2))
  command = each(usual, keeping)
  refusal = events.Refused { line: 2, reason: "cell {cell} has already been published" }
  with_machine(() => {
    process = start_command(command)
    process.type_text("{first}\n")
    pass(1m)
    process.type_text("want {cell}\n")
    expect finish(process) == 1 and events_in(process.stdout()).last() == :refused(refusal)

    if command == keeping {
      later = run_command(keeping, input: "{first}\nwant {cell}\nwant {cell}\n")
      expect events_in(later.stdout)
        == [resumed(2), :refused(events.Refused { ..refusal, line: 3 })]
    }

    expect requests() == "{cell}"
  })
}

test "every line that arrives is a new line, even if the log is sent twice" {
  with_machine(example, () => {
    stdout = example_cells + lines([
      `{"event":"edited","line":1,"retired":[1,2],"created":[3]}`,
      `{"event":"edited","line":2,"retired":[3],"created":[4,5]}`,
      `{"event":"edited","line":3,"retired":[4,5],"created":[6]}`,
      `{"event":"edited","line":4,"retired":[6],"created":[7,8]}`,
      `{"event":"shape","cell":7,"fragments":["a","b","c"],"parents":[6],"ancestors":[1,2,3,4,5,6],`
        + `"outputs":[{"cell":8,"contacts":2}],"inputs":[{"cell":8,"contacts":1}],"shape":"7\n"}`,
      `{"event":"shape","cell":8,"fragments":["d"],"parents":[6],"ancestors":[1,2,3,4,5,6],`
        + `"outputs":[{"cell":7,"contacts":1}],"inputs":[{"cell":7,"contacts":2}],"shape":"8\n"}`,
    ])

    expect run_command(one_echo, input: "join a d\ncut a d\n".repeat(2)) == CommandResult { stdout }
  })
}

fn expect_missing(helper: Str, options: Str, input: Str) {
  Exec.only_scripts = true
  message = "can't run {helper}: no such file or folder"
  expect_refusal("brain --helper {helper} {options}", input, message)
  Exec.only_scripts = false
}

test "a helper that's missing is refused at the start, and the state carries on without that run" {
  with_machine(example, () => {
    expect_missing("./no-such-helper", "", "")

    command = "{one_echo} --state kept"
    log = "cut a b\ncut c a\n"
    expect run_command(command, input: log) == CommandResult {
      stdout: example_cells + lines([
        `{"event":"edited","line":1,"retired":[],"created":[]}`,
        `{"event":"edited","line":2,"retired":[1],"created":[3,4]}`,
        `{"event":"shape","cell":3,"fragments":["b","c"],"parents":[1],"ancestors":[1],`
          + `"outputs":[{"cell":2,"contacts":1}],"inputs":[{"cell":2,"contacts":1}],"shape":"3\n"}`,
        `{"event":"shape","cell":4,"fragments":["a"],"parents":[1],"ancestors":[1],`
          + `"outputs":[{"cell":2,"contacts":1}],"inputs":[],"shape":"4\n"}`,
      ]),
    }

    expect_missing("no-such-helper", "--state kept", "{log}join b d\n")

    expect run_command(command, input: "{log}join a d\n") == CommandResult {
      stdout: lines([
        `{"event":"resumed","line":2,"owed":[]}`,
        `{"event":"edited","line":3,"retired":[2,4],"created":[5]}`,
        `{"event":"shape","cell":5,"fragments":["a","d"],"parents":[2,4],"ancestors":[1,2,4],`
          + `"outputs":[{"cell":3,"contacts":1},{"cell":5,"contacts":1}],`
          + `"inputs":[{"cell":3,"contacts":1},{"cell":5,"contacts":1}],"shape":"5\n"}`,
      ]),
    }

    expect run_command(command, input: "{log}join a d\nwant 3\nwant 4\n") == CommandResult {
      exit_code: 1,
      stdout: lines([
        `{"event":"resumed","line":3,"owed":[]}`,
        `{"event":"refused","line":4,"reason":"cell 3 has already been published"}`,
        `{"event":"refused","line":5,"reason":"cell 4 has been retired"}`,
      ]),
      stderr: "follower: edits refused: 2, shapes failed: 0\n",
    }
  })
}

fn output_to(is_file: Bool) -> Surroundings {
  if is_file { :output_to_file } else { :ordinary }
}

fn shapes_from(process: HostProcess, to_file: Bool) -> List<Text> {
  shapes_in(if to_file { output_in_file() } else { process.stdout() })
}

test "on a slow disk, a trickle of edits doesn't hold up the shapes that have settled" {
  to_file = each(false, true)
  with_machine(unlinked_pairs(300), output_to(to_file), () => {
    set_disk_fault(:slow(30ms))
    process = start_command("brain --helper echo --settle 1s --state kept")
    for pair in 0..300 {
      process.type_text("join a{pair} b{pair}\n")
      pass(20ms)
    }

    expect shapes_from(process, to_file).size >= 245
    expect finish(process) == 0 and shapes_from(process, to_file).size == 300
  })
}

// From 4 ms to 4 s, with as many short times as long ones.
type Doublings = Int where 2 <= it <= 12

fn time_of(doublings: Doublings) -> Duration { 1ms * (1 << doublings) }

test "whatever the pace of the edits and the disk, both shapes and syncs keep coming" (
  between_edits: Doublings,
  each_sync: Doublings,
  to_file: Bool,
) {
  (gap, sync_time) = (time_of(between_edits), time_of(each_sync))
  syncs_in_a_round = 1 + Int(to_file)
  patience = 1100ms + sync_time * syncs_in_a_round * 2
  with_machine(ring, output_to(to_file), () => {
    process = start_command("brain --helper echo --settle 1s --state kept")
    pass(1m)
    set_disk_fault(:slow(sync_time))
    for cell in 2..=3 {
      process.type_text("want {cell}\n")
      began = Clock.monotonic()
      earlier_syncs = Disk.sync_yielding.calls.size
      while Clock.monotonic() - began < patience {
        process.type_text("join a b\n")
        pass(gap)
      }

      expect shapes_from(process, to_file).has("{cell}")
      expect Disk.sync_yielding.calls.size > earlier_syncs
    }

    expect finish(process) == 0
  })
}

test "the last edits of a trickle are synced a quarter of a second after it stops" {
  edits = each(1, 30, 50, 51, 80)
  with_machine(() => {
    process = start_command(keeping)
    for _ in 0..edits {
      pass(20ms)
      process.type_text("join a b\n")
    }

    pass(253ms)  // A simulated sync takes 2 ms.
    power_loss()
    later = run_command(keeping, input: "join a b\n".repeat(edits))
    expect events_in(later.stdout) == [resumed(edits)]
  })
}

fn output_in_file() -> Text { read_file("kept/out") else panic("a run has made it") }

test "a power cut takes no shape from the output file of an idle follower" {
  with_machine(ring, :output_to_file, () => {
    start_command(keeping).type_text("join a d\n")
    pass(1m)
    expect shapes_in(output_in_file()) == ["4: a b c d e"]
    power_loss()
    expect shapes_in(output_in_file()) == ["4: a b c d e"]
  })
}

// Some events change nothing in the state: `failed`, and the refusal of an unfinished line.
test "whatever an idle or finished follower printed last, a power cut takes nothing from its file" (
  steps: FewSteps,
  has_broken_helper: Bool,
  is_finished: Bool,
) {
  with_machine(ring, :output_to_file, () => {
    if has_broken_helper { Exec.register("mesh", Script { code: 1 }) }
    var expected = Model.new()
    process = start_command(keeping)
    for step in steps {
      process.type_text(step.make(edit expected, 0s))
      pass(step.then.time)
    }

    pass(1m)
    if is_finished {
      process.type_text("join a")
      expect finish(process) == 1
    }

    printed = output_in_file()
    power_loss()
    expect printed.starts_with(ring_cells) and output_in_file() == printed
  })
}
