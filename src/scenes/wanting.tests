// Requests for a shape, which are lines such as `want 2`.
import server/scenarios { CommandResult, run_command, start_command }
import /src/events
import /src/main { with_machine }
import ./support/brains { Tables, chain, chain_cells, chain_halves, chain_with_d }
import ./support/commands {
  events_in, finish, keeping, lines, one_echo, pass, requests, resumed, usual,
}
import ./support/diary { Diary, Plan, Workshop, check_run }
import ./support/scarce_files { StartLog, Starts }
import ./support/steps { Step }

with scenarios
with Starts = StartLog {}
with Workshop = Diary {}

test "a wanted starting cell gets a shape, with no parents or ancestors" {
  with_machine(chain, () => {
    stdout = chain_cells + lines([
      `{"event":"wanted","line":1,"cell":1}`,
      `{"event":"shape","cell":1,"fragments":["a","b","c"],"parents":[],"ancestors":[],`
        + `"outputs":[{"cell":1,"contacts":1},{"cell":2,"contacts":1}],`
        + `"inputs":[{"cell":1,"contacts":1},{"cell":2,"contacts":1},{"cell":3,"contacts":1}],`
        + `"shape":"1\n"}`,
    ])

    expect run_command(one_echo, input: "want 1\n") == CommandResult { stdout }
  })
}

test "a cell that's wanted twice gets one shape, which counts its current partners" {
  with_machine(chain, () => {
    stdout = chain_cells + lines([
      `{"event":"wanted","line":2,"cell":2}`,
      `{"event":"wanted","line":3,"cell":3}`,
      `{"event":"wanted","line":4,"cell":3}`,
      `{"event":"edited","line":5,"retired":[1],"created":[4,5]}`,
      `{"event":"shape","cell":2,"fragments":["d"],"parents":[],"ancestors":[],`
        + `"outputs":[{"cell":4,"contacts":1}],"inputs":[{"cell":5,"contacts":1}],"shape":"2\n"}`,
      `{"event":"shape","cell":3,"fragments":["e"],"parents":[],"ancestors":[],`
        + `"outputs":[{"cell":4,"contacts":1}],"inputs":[],"shape":"3\n"}`,
    ])

    expect run_command(one_echo, input: "# partners\n want\t2 \r\nwant 3\nwant 3\ncut a b\n")
      == CommandResult { stdout: stdout + chain_halves }
  })
}

test "an edit retires a wanted cell, and a new cell that's wanted gets one shape" {
  with_machine(chain, () => {
    stdout = chain_cells + lines([
      `{"event":"wanted","line":1,"cell":2}`,
      `{"event":"edited","line":2,"retired":[1,2],"created":[4]}`,
      `{"event":"wanted","line":3,"cell":4}`,
    ])

    expect run_command(one_echo, input: "want 2\njoin c d\nwant 4\n")
      == CommandResult { stdout: stdout + chain_with_d }
  })
}

test "an edit restarts a wanted cell's wait, and stops its helper by retiring it" {
  runs = check_run(
    [
      Step { verb: :want, a: 0, b: 0, then: :short },
      Step { verb: :cut, a: 0, b: 1, then: :helper },
      Step { verb: :join, a: 0, b: 3, then: :helper },
    ],
    [Plan { work: :slow }],
  )

  expect runs.map(run => (run.cell, run.started)) == [(1, 9999ms), (4, 19_999ms)]
  expect runs[0].told_to_stop == 14_999ms
}

test "a cell that failed has all its attempts when it's wanted, and none more while it's owed" {
  want = Step { verb: :want, a: 0, b: 0, then: :helper }
  broken = Plan { work: :quick, is_broken: true }

  // It fails at 18 s and is published at 38 s, so only the request at 20 s changes anything.
  runs = check_run(
    [Step { verb: :join, a: 0, b: 3, then: :helper }, want, want, want, want],
    [broken, broken, broken, Plan { work: :quick }],
  )

  expect runs.map(run => (run.cell, run.started)) == [(4, 5s), (4, 13s), (4, 25s), (4, 33s)]
}

test "a fragment may be named like a request or a cell, or need escaping" {
  brain = Tables {
    fragments: "fragment\nwant\n2\né\\x\n",
    links: "a,b\n",
    contacts: "pre,post\nwant,é\\x\n2,want\n",
  }

  with_machine(brain, () => {
    stdout = lines([
      `{"event":"start","cell":1,"fragments":["want"]}`,
      `{"event":"start","cell":2,"fragments":["2"]}`,
      `{"event":"start","cell":3,"fragments":["é\\x"]}`,
      `{"event":"edited","line":1,"retired":[1,3],"created":[4]}`,
      `{"event":"wanted","line":2,"cell":2}`,
      `{"event":"shape","cell":2,"fragments":["2"],"parents":[],"ancestors":[],`
        + `"outputs":[{"cell":4,"contacts":1}],"inputs":[],"shape":"2\n"}`,
      `{"event":"shape","cell":4,"fragments":["want","é\\x"],"parents":[1,3],"ancestors":[1,3],`
        + `"outputs":[{"cell":4,"contacts":1}],`
        + `"inputs":[{"cell":2,"contacts":1},{"cell":4,"contacts":1}],"shape":"4\n"}`,
    ])

    expect run_command(one_echo, input: "join want é\\x\nwant 2\n") == CommandResult { stdout }
  })
}

test "a request that can't be met is refused" {
  with_machine(chain, () => {
    stdout = chain_cells + lines([
      `{"event":"edited","line":1,"retired":[1],"created":[4,5]}`,
      `{"event":"refused","line":2,"reason":"cell 1 has been retired"}`,
      `{"event":"refused","line":3,"reason":"there's no cell 6"}`,
      `{"event":"refused","line":4,"reason":"there's no cell 02"}`,
      `{"event":"refused","line":5,"reason":"there's no cell d"}`,
      `{"event":"refused","line":6,"reason":"expected want, and then one cell"}`,
      `{"event":"refused","line":7,"reason":"expected want, and then one cell"}`,
      `{"event":"refused","line":8,"reason":"the input ended in the middle of this line"}`,
    ])

    input = "cut a b\nwant 1\nwant 6\nwant 02\nwant d\nwant\nwant 2 3\nwant 2"
    expect run_command(one_echo, input: input) == CommandResult {
      exit_code: 1,
      stdout: stdout + chain_halves,
      stderr: "follower: edits refused: 7, shapes failed: 0\n",
    }
  })
}

test "a published shape isn't made again, in that run or a later one" {
  (first, cell) = each(("join a d", 4), ("want 2", 2))
  command = each(usual, keeping)
  refusal = events.Refused { line: 2, reason: "cell {cell} has already been published" }
  with_machine(() => {
    process = start_command(command)
    process.type_text("{first}\n")
    pass(1m)
    process.type_text("want {cell}\n")
    expect finish(process) == 1 and events_in(process.stdout()).last() == :refused(refusal)

    if command == keeping {
      later = run_command(keeping, input: "{first}\nwant {cell}\nwant {cell}\n")
      expect events_in(later.stdout)
        == [resumed(2), :refused(events.Refused { ..refusal, line: 3 })]
    }

    expect requests() == "{cell}"
  })
}

test "a wanted starting cell stays owed across restarts, until it's published or retired" {
  with_machine(chain, () => {
    log = "want 2\nwant 3\n"
    expect run_command("brain --helper false --jobs 1 --attempts 1 --state kept", input: log)
      == CommandResult {
        exit_code: 1,
        stdout: chain_cells + lines([
          `{"event":"wanted","line":1,"cell":2}`,
          `{"event":"wanted","line":2,"cell":3}`,
          `{"event":"failed","cell":2,"reason":"the helper exited with code 1"}`,
          `{"event":"failed","cell":3,"reason":"the helper exited with code 1"}`,
        ]),
        stderr: "follower: edits refused: 0, shapes failed: 2\n",
      }

    stdout = lines([
      `{"event":"resumed","line":2,"owed":[2,3]}`,
      `{"event":"edited","line":3,"retired":[1,2],"created":[4]}`,
      `{"event":"shape","cell":3,"fragments":["e"],"parents":[],"ancestors":[],`
        + `"outputs":[{"cell":4,"contacts":1}],"inputs":[],"shape":"3\n"}`,
    ])

    expect run_command("{one_echo} --state kept", input: "{log}join a d\n")
      == CommandResult { stdout: stdout + chain_with_d }

    expect run_command("{one_echo} --state kept", input: "{log}join a d\ncut a d\n")
      == CommandResult {
        stdout: lines([
          `{"event":"resumed","line":3,"owed":[]}`,
          `{"event":"edited","line":4,"retired":[4],"created":[5,6]}`,
          `{"event":"shape","cell":5,"fragments":["a","b","c"],"parents":[4],"ancestors":[1,2,4],`
            + `"outputs":[{"cell":5,"contacts":1},{"cell":6,"contacts":1}],`
            + `"inputs":[{"cell":3,"contacts":1},{"cell":5,"contacts":1},{"cell":6,"contacts":1}],`
            + `"shape":"5\n"}`,
          `{"event":"shape","cell":6,"fragments":["d"],"parents":[4],"ancestors":[1,2,4],`
            + `"outputs":[{"cell":5,"contacts":1}],"inputs":[{"cell":5,"contacts":1}],"shape":"6\n"}`,
        ]),
      }
  })
}
