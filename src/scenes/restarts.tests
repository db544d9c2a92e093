// A later run on a state carries on from the earlier ones.
import server/scenarios { CommandResult, main_host, run_command, start_command, write_file }
import /src/main { with_machine }
import ./support/brains { chain, chain_cells, chain_halves, ring_cells }
import ./support/commands {
  events_in, expect_refusal, finish, keeping, lines, one_echo, pass, requests, resumed, shapes_in,
  usual,
}
import ./support/model { Model }
import ./support/series { Series }
import ./support/steps { FewSteps, Step, Steps }

with scenarios

test "a first run prints just what a run without a state does, and that saves nothing" (
  steps: Steps,
) {
  var expected = Model.new()
  log = steps.map(step => step.make(edit expected, 0s)).join("")
  with_machine(() => {
    without_state = run_command("{usual} --jobs 1", input: log)
    expect main_host()
      .edit_disk((edit disk) => disk.files.keys())
      .all(path => path.contains("brain/"))
    expect run_command("{keeping} --jobs 1", input: log) == without_state
  })
}

test "a run whose start events are lost leaves the next a first run, with any tables" {
  with_machine(() => {
    write_file("brain/contacts.csv", "pre,post\n")
    process = start_command(keeping)
    process.close_output()
    expect finish(process) == 3

    write_file("brain/contacts.csv", "pre,post\na,b\n")
    expect run_command(keeping) == CommandResult { stdout: ring_cells }
    expect events_in(run_command(keeping).stdout) == [resumed(0)]
  })
}

test "eight runs on one state carry on from each other, or are refused" {
  echoing = "{one_echo} --state kept"
  failing = "brain --helper false --jobs 1 --attempts 1 --state kept"
  monday = "# Monday\ncut a b\njoin a zz\njoin a d\ncut b c\n"
  tuesday = "{monday}\njoin c d\n# Tuesday\n"
  wednesday = "{tuesday}join b e\n"
  with_machine(chain, () => {
    expect run_command(echoing, input: "# Monday\ncut a b\njoin a zz\njoin a d") == CommandResult {
      exit_code: 1,
      stdout: chain_cells
        + lines([
          `{"event":"edited","line":2,"retired":[1],"created":[4,5]}`,
          `{"event":"refused","line":3,"reason":"there's no fragment zz"}`,
          `{"event":"refused","line":4,"reason":"the input ended in the middle of this line"}`,
        ])
        + chain_halves,
      stderr: "follower: edits refused: 2, shapes failed: 0\n",
    }

    expect run_command(failing, input: monday) == CommandResult {
      exit_code: 1,
      stdout: lines([
        `{"event":"resumed","line":3,"owed":[]}`,
        `{"event":"edited","line":4,"retired":[2,4],"created":[6]}`,
        `{"event":"edited","line":5,"retired":[5],"created":[7,8]}`,
        `{"event":"failed","cell":6,"reason":"the helper exited with code 1"}`,
        `{"event":"failed","cell":7,"reason":"the helper exited with code 1"}`,
        `{"event":"failed","cell":8,"reason":"the helper exited with code 1"}`,
      ]),
      stderr: "follower: edits refused: 0, shapes failed: 3\n",
    }

    expect run_command(echoing, input: tuesday) == CommandResult {
      stdout: lines([
        `{"event":"resumed","line":5,"owed":[6,7,8]}`,
        `{"event":"edited","line":7,"retired":[6,8],"created":[9]}`,
        `{"event":"shape","cell":7,"fragments":["b"],"parents":[5],"ancestors":[1,5],`
          + `"outputs":[],"inputs":[{"cell":9,"contacts":1}],"shape":"7\n"}`,
        `{"event":"shape","cell":9,"fragments":["a","c","d"],"parents":[6,8],`
          + `"ancestors":[1,2,4,5,6,8],"outputs":[{"cell":7,"contacts":1},{"cell":9,"contacts":2}],`
          + `"inputs":[{"cell":3,"contacts":1},{"cell":9,"contacts":2}],"shape":"9\n"}`,
      ]),
    }

    expect_refusal(
      echoing,
      wednesday.replace("zz", "e"),
      "line 3 isn't the one that an earlier run dealt with",
    )
    expect_refusal(
      echoing,
      monday,
      "the input ended without line 6, which an earlier run dealt with",
    )
    write_file("brain/contacts.csv", chain.contacts.replace("e,a", "e,b"))
    expect_refusal(echoing, wednesday, "changed since the first run: contacts.csv")
    write_file("brain/contacts.csv", chain.contacts)

    nothing_owed = `{"event":"resumed","line":8,"owed":[]}`
    expect run_command(failing, input: tuesday) == CommandResult { stdout: lines([nothing_owed]) }
    expect run_command(echoing, input: wednesday) == CommandResult {
      stdout: lines([
        nothing_owed,
        `{"event":"edited","line":9,"retired":[3,7],"created":[10]}`,
        `{"event":"shape","cell":10,"fragments":["b","e"],"parents":[3,7],"ancestors":[1,3,5,7],`
          + `"outputs":[{"cell":9,"contacts":1}],"inputs":[{"cell":9,"contacts":1}],"shape":"10\n"}`,
      ]),
    }
  })
}

test "the cells that are owed wait to settle from when the log has matched, and follow new edits" {
  with_machine(() => {
    log = "cut d e\njoin a f\ncut a b\n"
    expect run_command("brain --helper false --state kept", input: log).exit_code == 1

    process = start_command("{keeping} --settle 20s")
    pass(1m)
    process.type_text(log)
    pass(10s)
    expect events_in(process.stdout()) == [resumed(3, [4, 5, 6])]
    process.type_text("join a b\n")
    pass(9999ms)
    expect requests() == ""
    pass(2ms)
    expect requests() == "4 5"
    process.type_text("join d e\n")
    expect finish(process) == 0 and shapes_in(process.stdout()).sorted() == ["6: a b c f", "7: d e"]
  })
}

type Trouble = nothing | sigterm | sigkill | lost_output | full_disk
data Session { has_broken_helper: Bool, before: FewSteps, trouble: Trouble, after: FewSteps }
type Sessions = List<Session> where it.size <= 4

test "however each run ends, the next carries on, and nothing is lost or printed twice" (
  sessions: Sessions,
) {
  with_machine(() => {
    var series = Series { expected: Model.new() }
    for session in sessions {
      helper = if session.has_broken_helper { "false" } else { "mesh" }
      process = series.start("brain --helper {helper} --jobs 2 --attempts 2 --state kept")
      for step in session.before {
        process.type_text(series.add(step))
        pass(step.then.time)
      }

      match session.trouble {
        :nothing => {}
        :sigterm => process.signal(:term)
        :sigkill => process.signal(:kill)
        :lost_output => process.close_output()
        :full_disk => main_host().edit_disk((edit disk) => { disk.free_bytes = 0 })
      }

      for step in session.after {
        process.type_text(series.add(step))
        pass(step.then.time)
      }

      exit_code = finish(process)
      expect match session.trouble {
        :nothing => exit_code is some(0 | 1)
        :sigterm => exit_code == 143
        :sigkill => exit_code == 137
        :lost_output | :full_disk if session.after.is_empty() => exit_code is some(0 | 1 | 3)
        :lost_output | :full_disk => exit_code == 3
      }

      series.check(process, was_cut_off: session.trouble is :sigkill)
      main_host().edit_disk((edit disk) => { disk.free_bytes = 1 << 30 })
    }

    series.finish()
  })
}

// The faults that lose what has been written are in power_cuts.tests.
test "any write may be cut short, find the disk full, or be the last before a kill" {
  with_machine(() => {
    var series = Series { expected: Model.new() }
    simulate(only: [:crash, :disk_full, :cut_short, :slow], () => {
      for (a, b) in [(3, 4), (3, 5)] {
        process = series.start("{keeping} --jobs 1 --timeout 1m")  // A helper may hang.
        process.type_text(series.add(Step { verb: :flip, a, b, then: :no_pause }))
        process.type_text(series.add(Step { verb: :want, a: 0, b: 0, then: :no_pause }))

        // These faults can also refuse a write in place, which comes just after a print. The test
        // above has a disk that's merely full, and there nothing may be repeated.
        series.check(process, was_cut_off: finish(process) is some(137 | 3))
      }
    })

    series.finish()
  })
}
