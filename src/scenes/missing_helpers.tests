// A helper that's missing, at the start or later.
import server/scenarios { CommandResult, run_command, start_command }
import /src/main { with_machine }
import ./support/brains { example, example_cells }
import ./support/commands { expect_refusal, lines, one_echo, pass, usual }

with scenarios

fn expect_missing(helper: Str, options: Str, input: Str) {
  Exec.only_scripts = true
  message = "can't run {helper}: no such file or folder"
  expect_refusal("brain --helper {helper} {options}", input, message)
  Exec.only_scripts = false
}

test "a helper that's missing is refused at the start, and the state carries on without that run" {
  with_machine(example, () => {
    expect_missing("./no-such-helper", "", "")
    expect_missing("mesh", "", "join a d\n")

    command = "{one_echo} --state kept"
    log = "cut a b\ncut c a\n"
    expect run_command(command, input: log) == CommandResult {
      stdout: example_cells + lines([
        `{"event":"edited","line":1,"retired":[],"created":[]}`,
        `{"event":"edited","line":2,"retired":[1],"created":[3,4]}`,
        `{"event":"shape","cell":3,"fragments":["b","c"],"parents":[1],"ancestors":[1],`
          + `"outputs":[{"cell":2,"contacts":1}],"inputs":[{"cell":2,"contacts":1}],"shape":"3\n"}`,
        `{"event":"shape","cell":4,"fragments":["a"],"parents":[1],"ancestors":[1],`
          + `"outputs":[{"cell":2,"contacts":1}],"inputs":[],"shape":"4\n"}`,
      ]),
    }

    expect_missing("no-such-helper", "--state kept", "{log}join b d\n")

    expect run_command(command, input: "{log}join a d\n") == CommandResult {
      stdout: lines([
        `{"event":"resumed","line":2,"owed":[]}`,
        `{"event":"edited","line":3,"retired":[2,4],"created":[5]}`,
        `{"event":"shape","cell":5,"fragments":["a","d"],"parents":[2,4],"ancestors":[1,2,4],`
          + `"outputs":[{"cell":3,"contacts":1},{"cell":5,"contacts":1}],`
          + `"inputs":[{"cell":3,"contacts":1},{"cell":5,"contacts":1}],"shape":"5\n"}`,
      ]),
    }

    expect run_command(command, input: "{log}join a d\nwant 3\nwant 4\n") == CommandResult {
      exit_code: 1,
      stdout: lines([
        `{"event":"resumed","line":3,"owed":[]}`,
        `{"event":"refused","line":4,"reason":"cell 3 has already been published"}`,
        `{"event":"refused","line":5,"reason":"cell 4 has been retired"}`,
      ]),
      stderr: "follower: edits refused: 2, shapes failed: 0\n",
    }
  })
}

test "a helper that goes missing later stops the run when a shape falls due" {
  with_machine(() => {
    process = start_command(usual)
    process.type_text("cut d e\n")
    pass(1s)
    Exec.only_scripts = true
    expect process.wait_for_exit(3999ms) is none and process.wait_for_exit(2ms) == 2
    expect process.stderr() == "follower: can't run mesh: no such file or folder\n"
  })
}
