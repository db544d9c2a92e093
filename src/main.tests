// These tests run the real main on a simulated machine, with simulated helpers.
import exec { Script }
import io
import sim
import tasks
import unix { SignalKind }
import server/scenarios { CommandResult, run_command, start_command, write_file }
import ./events
import ./scenes/support/brains {
  Tables, chain, chain_cells, chain_halves, chain_with_d, example, example_cells, ring, ring_cells,
}
import ./scenes/support/commands {
  events_in, finish, keeping, lines, one_echo, pass, requests, resumed, usual,
}
import ./scenes/support/diary { Diary, Plan, Workshop, check_run }
import ./scenes/support/output_file { OutputFile }
import ./scenes/support/scarce_files { ScarceFiles, StartLog, Starts }
import ./scenes/support/steps { Step }

with scenarios
with Starts = StartLog {}
with Workshop = Diary {}

// The helper takes 10 s, and its shape is the cell's identifier and fragments, as in "4: a b".
pub fn slow_mesh() -> u8 {
  fragments = io.read_stdin() catch _ { return 1 }
  if tasks.sleep(10s) is not :woke { return 1 }
  Console.print("{Env.args()[0]}: {fragments.utf8_lossy().lines().join(" ")}")
  0
}

// Prints its cell's identifier, as the real `echo` does.
fn echo() -> u8 {
  Console.print("{Env.args()[0]}")
  0
}

// Where the follower runs.
pub type Surroundings =
  | ordinary
  | files_for(helpers: Int)  // There are only the open files for this many helpers at once.
  | output_to_file

fn follower_in(surroundings: Surroundings) -> u8 {
  match surroundings {
    :ordinary => main()
    :files_for(room) => with Exec = ScarceFiles { room } { main() }
    :output_to_file => with Stdout = OutputFile {} { main() }
  }
}

// Runs the scene on a machine that has the tables in brain/, and the helpers `mesh`, `echo` and
// `false`.
pub fn with_machine(
  brain: Tables = ring,
  surroundings: Surroundings = :ordinary,
  mesh: concurrent fn() -> u8 = slow_mesh,
  scene: fn(),
) {
  files: [(Str, [u8])] = [
    ("brain/fragments.csv", brain.fragments.bytes),
    ("brain/links.csv", brain.links.bytes),
    ("brain/contacts.csv", brain.contacts.bytes),
  ]

  sim.set_max_delay(0ms)
  scenarios.run(
    () => follower_in(surroundings),
    autostart: false,
    files: files,
    other_programs: name => if name == "echo" { echo() } else { mesh() },
    () => {
      Exec.register("false", Script { code: 1 })
      if surroundings is :output_to_file {
        output_file.create() catch e { panic("can't make the output file: {e}") }
      }

      scene()
    },
  )
}

test "with no edits, only the starting cells are printed" {
  with_machine(() => {
    expect run_command(usual) == CommandResult { stdout: ring_cells }
  })
}

test "a table that's missing or wrong stops the run" {
  with_machine(() => {
    expect run_command("lost --helper mesh") == CommandResult {
      exit_code: 2,
      stderr: "follower: \"lost/fragments.csv\": no such file or folder\n",
    }

    write_file("brain/links.csv", "a,b\na,z\n")
    expect run_command(usual) == CommandResult {
      exit_code: 2,
      stderr: "follower: links.csv: line 2: there's no fragment z\n",
    }
  })
}

test "an option that's out of range stops the run" {
  wrong = each(
    "--jobs 0",
    "--attempts 0",
    "--timeout 0s",
    "--settle soon",
    "--max-shape-bytes 0",
    "--max-shape-bytes -1",
    "--max-shape-bytes 1.5",
    "--max-shape-bytes 1k",
  )
  with_machine(() => {
    run = run_command("{usual} {wrong}", input: "cut d e\n")
    expect run.exit_code == 2 and run.stdout == "" and run.stderr.contains(wrong.cut(' ').0)
  })
}

test "a cut makes new cells only once no other path is left" {
  with_machine(() => {
    stdout = ring_cells + lines([
      `{"event":"edited","line":1,"retired":[],"created":[]}`,
      `{"event":"edited","line":3,"retired":[1],"created":[4,5]}`,
      `{"event":"edited","line":4,"retired":[3,5],"created":[6]}`,
      `{"event":"shape","cell":4,"fragments":["b","c"],"parents":[1],"ancestors":[1],`
        + `"outputs":[{"cell":2,"contacts":1}],"inputs":[{"cell":6,"contacts":1}],`
        + `"shape":"4: b c\n"}`,
      `{"event":"shape","cell":6,"fragments":["a","f"],"parents":[3,5],"ancestors":[1,3,5],`
        + `"outputs":[{"cell":2,"contacts":2},{"cell":4,"contacts":1}],`
        + `"inputs":[{"cell":2,"contacts":1}],"shape":"6: a f\n"}`,
    ])

    expect run_command("{usual} --jobs 1", input: "cut a b\n\ncut c a\njoin a f\n")
      == CommandResult { stdout }
  })
}

test "a refused edit is reported, and the next is still applied" {
  with_machine(() => {
    stdout = ring_cells + lines([
      `{"event":"refused","line":1,"reason":"there's no link between those fragments"}`,
      `{"event":"edited","line":2,"retired":[],"created":[]}`,
      `{"event":"refused","line":3,"reason":"the input ended in the middle of this line"}`,
    ])

    expect run_command(usual, input: "cut a d\njoin a b\njoin a d") == CommandResult {
      exit_code: 1,
      stdout,
      stderr: "follower: edits refused: 2, shapes failed: 0\n",
    }
  })
}

test "a signal stops the helpers, and nothing more is published" {
  (sent, exit_code) = each((SignalKind.term, 143), (SignalKind.int, 130), (SignalKind.hup, 129))
  with_machine(() => {
    process = start_command(usual)
    process.type_text("cut d e\n")
    pass(6s)
    process.signal(sent)
    expect process.wait_for_exit(3s) == exit_code
      and Exec.signals.count(signal => signal == :term) >= 2
    expect process.stdout().ends_with("\"created\":[4,5]}\n") and process.stderr() == ""
  })
}

test "a reader that goes away stops the run and its helpers" {
  with_machine(() => {
    process = start_command(usual)
    process.type_text("cut d e\n")
    pass(6s)
    process.close_output()
    process.type_text("join a f\n")
    expect process.wait_for_exit(3s) == 3 and Exec.signals.has(:term)
  })
}

test "a wanted starting cell gets a shape, with no parents or ancestors" {
  with_machine(chain, () => {
    stdout = chain_cells + lines([
      `{"event":"wanted","line":1,"cell":1}`,
      `{"event":"shape","cell":1,"fragments":["a","b","c"],"parents":[],"ancestors":[],`
        + `"outputs":[{"cell":1,"contacts":1},{"cell":2,"contacts":1}],`
        + `"inputs":[{"cell":1,"contacts":1},{"cell":2,"contacts":1},{"cell":3,"contacts":1}],`
        + `"shape":"1\n"}`,
    ])

    expect run_command(one_echo, input: "want 1\n") == CommandResult { stdout }
  })
}

test "a cell that's wanted twice gets one shape, which counts its current partners" {
  with_machine(chain, () => {
    stdout = chain_cells + lines([
      `{"event":"wanted","line":2,"cell":2}`,
      `{"event":"wanted","line":3,"cell":3}`,
      `{"event":"wanted","line":4,"cell":3}`,
      `{"event":"edited","line":5,"retired":[1],"created":[4,5]}`,
      `{"event":"shape","cell":2,"fragments":["d"],"parents":[],"ancestors":[],`
        + `"outputs":[{"cell":4,"contacts":1}],"inputs":[{"cell":5,"contacts":1}],"shape":"2\n"}`,
      `{"event":"shape","cell":3,"fragments":["e"],"parents":[],"ancestors":[],`
        + `"outputs":[{"cell":4,"contacts":1}],"inputs":[],"shape":"3\n"}`,
    ])

    expect run_command(one_echo, input: "# partners\n want\t2 \r\nwant 3\nwant 3\ncut a b\n")
      == CommandResult { stdout: stdout + chain_halves }
  })
}

test "an edit retires a wanted cell, and a new cell that's wanted gets one shape" {
  with_machine(chain, () => {
    stdout = chain_cells + lines([
      `{"event":"wanted","line":1,"cell":2}`,
      `{"event":"edited","line":2,"retired":[1,2],"created":[4]}`,
      `{"event":"wanted","line":3,"cell":4}`,
    ])

    expect run_command(one_echo, input: "want 2\njoin c d\nwant 4\n")
      == CommandResult { stdout: stdout + chain_with_d }
  })
}

test "a request that can't be met is refused" {
  with_machine(chain, () => {
    stdout = chain_cells + lines([
      `{"event":"edited","line":1,"retired":[1],"created":[4,5]}`,
      `{"event":"refused","line":2,"reason":"cell 1 has been retired"}`,
      `{"event":"refused","line":3,"reason":"there's no cell 6"}`,
      `{"event":"refused","line":4,"reason":"there's no cell 02"}`,
      `{"event":"refused","line":5,"reason":"there's no cell d"}`,
      `{"event":"refused","line":6,"reason":"expected want, and then one cell"}`,
      `{"event":"refused","line":7,"reason":"expected want, and then one cell"}`,
      `{"event":"refused","line":8,"reason":"the input ended in the middle of this line"}`,
    ])

    input = "cut a b\nwant 1\nwant 6\nwant 02\nwant d\nwant\nwant 2 3\nwant 2"
    expect run_command(one_echo, input: input) == CommandResult {
      exit_code: 1,
      stdout: stdout + chain_halves,
      stderr: "follower: edits refused: 7, shapes failed: 0\n",
    }
  })
}

test "a wanted starting cell stays owed across restarts, until it's published or retired" {
  with_machine(chain, () => {
    log = "want 2\nwant 3\n"
    expect run_command("brain --helper false --jobs 1 --attempts 1 --state kept", input: log)
      == CommandResult {
        exit_code: 1,
        stdout: chain_cells + lines([
          `{"event":"wanted","line":1,"cell":2}`,
          `{"event":"wanted","line":2,"cell":3}`,
          `{"event":"failed","cell":2,"reason":"the helper exited with code 1"}`,
          `{"event":"failed","cell":3,"reason":"the helper exited with code 1"}`,
        ]),
        stderr: "follower: edits refused: 0, shapes failed: 2\n",
      }

    stdout = lines([
      `{"event":"resumed","line":2,"owed":[2,3]}`,
      `{"event":"edited","line":3,"retired":[1,2],"created":[4]}`,
      `{"event":"shape","cell":3,"fragments":["e"],"parents":[],"ancestors":[],`
        + `"outputs":[{"cell":4,"contacts":1}],"inputs":[],"shape":"3\n"}`,
    ])

    expect run_command("{one_echo} --state kept", input: "{log}join a d\n")
      == CommandResult { stdout: stdout + chain_with_d }

    expect run_command("{one_echo} --state kept", input: "{log}join a d\ncut a d\n")
      == CommandResult {
        stdout: lines([
          `{"event":"resumed","line":3,"owed":[]}`,
          `{"event":"edited","line":4,"retired":[4],"created":[5,6]}`,
          `{"event":"shape","cell":5,"fragments":["a","b","c"],"parents":[4],"ancestors":[1,2,4],`
            + `"outputs":[{"cell":5,"contacts":1},{"cell":6,"contacts":1}],`
            + `"inputs":[{"cell":3,"contacts":1},{"cell":5,"contacts":1},{"cell":6,"contacts":1}],`
            + `"shape":"5\n"}`,
          `{"event":"shape","cell":6,"fragments":["d"],"parents":[4],"ancestors":[1,2,4],`
            + `"outputs":[{"cell":5,"contacts":1}],"inputs":[{"cell":5,"contacts":1}],"shape":"6\n"}`,
        ]),
      }
  })
}

test "a cell that failed has all its attempts when it's wanted, and none more while it's owed" {
  want = Step { verb: :want, a: 0, b: 0, then: :helper }
  broken = Plan { work: :quick, is_broken: true }

  // It fails at 18 s and is published at 38 s, so only the request at 20 s changes anything.
  runs = check_run(
    [Step { verb: :join, a: 0, b: 3, then: :helper }, want, want, want, want],
    [broken, broken, broken, Plan { work: :quick }],
  )

  expect runs.map(run => (run.cell, run.started)) == [(4, 5s), (4, 13s), (4, 25s), (4, 33s)]
}

test "an edit restarts a wanted cell's wait, and stops its helper by retiring it" {
  runs = check_run(
    [
      Step { verb: :want, a: 0, b: 0, then: :short },
      Step { verb: :cut, a: 0, b: 1, then: :helper },
      Step { verb: :join, a: 0, b: 3, then: :helper },
    ],
    [Plan { work: :slow }],
  )

  expect runs.map(run => (run.cell, run.started)) == [(1, 9999ms), (4, 19_999ms)]
  expect runs[0].told_to_stop == 14_999ms
}

test "a published shape isn't made again, in that run or a later one" {
  (first, cell) = each(("join a d", 4), ("want 2", 2))
  command = each(usual, keeping)
  refusal = events.Refused { line: 2, reason: "cell {cell} has already been published" }
  with_machine(() => {
    process = start_command(command)
    process.type_text("{first}\n")
    pass(1m)
    process.type_text("want {cell}\n")
    expect finish(process) == 1 and events_in(process.stdout()).last() == :refused(refusal)

    if command == keeping {
      later = run_command(keeping, input: "{first}\nwant {cell}\nwant {cell}\n")
      expect events_in(later.stdout)
        == [resumed(2), :refused(events.Refused { ..refusal, line: 3 })]
    }

    expect requests() == "{cell}"
  })
}

test "every line that arrives is a new line, even if the log is sent twice" {
  with_machine(example, () => {
    stdout = example_cells + lines([
      `{"event":"edited","line":1,"retired":[1,2],"created":[3]}`,
      `{"event":"edited","line":2,"retired":[3],"created":[4,5]}`,
      `{"event":"edited","line":3,"retired":[4,5],"created":[6]}`,
      `{"event":"edited","line":4,"retired":[6],"created":[7,8]}`,
      `{"event":"shape","cell":7,"fragments":["a","b","c"],"parents":[6],"ancestors":[1,2,3,4,5,6],`
        + `"outputs":[{"cell":8,"contacts":2}],"inputs":[{"cell":8,"contacts":1}],"shape":"7\n"}`,
      `{"event":"shape","cell":8,"fragments":["d"],"parents":[6],"ancestors":[1,2,3,4,5,6],`
        + `"outputs":[{"cell":7,"contacts":1}],"inputs":[{"cell":7,"contacts":2}],"shape":"8\n"}`,
    ])

    expect run_command(one_echo, input: "join a d\ncut a d\n".repeat(2)) == CommandResult { stdout }
  })
}
