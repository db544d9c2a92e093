// What joins and cuts print.
import server/scenarios { CommandResult, run_command }
import /src/main { with_machine }
import ./support/brains { example, example_cells, ring_cells, two_cells }
import ./support/commands { lines, one_echo, usual }

with scenarios

test "with no edits, only the starting cells are printed" {
  with_machine(() => {
    expect run_command(usual) == CommandResult { stdout: ring_cells }
  })
}

test "a cut makes new cells only once no other path is left" {
  with_machine(() => {
    stdout = ring_cells + lines([
      `{"event":"edited","line":1,"retired":[],"created":[]}`,
      `{"event":"edited","line":3,"retired":[1],"created":[4,5]}`,
      `{"event":"edited","line":4,"retired":[3,5],"created":[6]}`,
      `{"event":"shape","cell":4,"fragments":["b","c"],"parents":[1],"ancestors":[1],`
        + `"outputs":[{"cell":2,"contacts":1}],"inputs":[{"cell":6,"contacts":1}],`
        + `"shape":"4: b c\n"}`,
      `{"event":"shape","cell":6,"fragments":["a","f"],"parents":[3,5],"ancestors":[1,3,5],`
        + `"outputs":[{"cell":2,"contacts":2},{"cell":4,"contacts":1}],`
        + `"inputs":[{"cell":2,"contacts":1}],"shape":"6: a f\n"}`,
    ])

    expect run_command("{usual} --jobs 1", input: "cut a b\n\ncut c a\njoin a f\n")
      == CommandResult { stdout }
  })
}

test "a refused edit is reported, and the next is still applied" {
  with_machine(() => {
    stdout = ring_cells + lines([
      `{"event":"refused","line":1,"reason":"there's no link between those fragments"}`,
      `{"event":"edited","line":2,"retired":[],"created":[]}`,
      `{"event":"refused","line":3,"reason":"the input ended in the middle of this line"}`,
    ])

    expect run_command(usual, input: "cut a d\njoin a b\njoin a d") == CommandResult {
      exit_code: 1,
      stdout,
      stderr: "follower: edits refused: 2, shapes failed: 0\n",
    }
  })
}

test "each kind of bad edit is refused with its own reason" {
  with_machine(two_cells, () => {
    stdout = example_cells + lines([
      `{"event":"refused","line":1,"reason":"there's no link between those fragments"}`,
      `{"event":"refused","line":2,"reason":"fragment d can't be linked to itself"}`,
      `{"event":"refused","line":3,"reason":"expected join or cut, and then two fragments"}`,
      `{"event":"refused","line":4,"reason":"expected join or cut, and then two fragments"}`,
      `{"event":"refused","line":5,"reason":"expected join or cut, and then two fragments"}`,
      `{"event":"edited","line":6,"retired":[1,2],"created":[3]}`,
      `{"event":"shape","cell":3,"fragments":["a","b","c","d"],"parents":[1,2],"ancestors":[1,2],`
        + `"outputs":[{"cell":3,"contacts":3}],"inputs":[{"cell":3,"contacts":3}],"shape":"3\n"}`,
    ])

    input = "cut a c\njoin d d\nmerge a d\njoin a\njoin a d c\njoin a d\n"
    expect run_command(one_echo, input: input) == CommandResult {
      exit_code: 1,
      stdout,
      stderr: "follower: edits refused: 5, shapes failed: 0\n",
    }
  })
}

test "a link that's made twice takes one cut, whose first fragment gets the lower identifier" {
  with_machine(two_cells, () => {
    stdout = example_cells + lines([
      `{"event":"edited","line":1,"retired":[],"created":[]}`,
      `{"event":"edited","line":2,"retired":[1],"created":[3,4]}`,
      `{"event":"refused","line":3,"reason":"there's no link between those fragments"}`,
      `{"event":"shape","cell":3,"fragments":["b","c"],"parents":[1],"ancestors":[1],`
        + `"outputs":[{"cell":2,"contacts":1}],"inputs":[{"cell":4,"contacts":1}],"shape":"3\n"}`,
      `{"event":"shape","cell":4,"fragments":["a"],"parents":[1],"ancestors":[1],`
        + `"outputs":[{"cell":3,"contacts":1}],"inputs":[{"cell":2,"contacts":1}],"shape":"4\n"}`,
    ])

    expect run_command(one_echo, input: "join b a\ncut b a\ncut a b\n") == CommandResult {
      exit_code: 1,
      stdout,
      stderr: "follower: edits refused: 1, shapes failed: 0\n",
    }
  })
}

test "every line that arrives is a new line, even if the log is sent twice" {
  with_machine(example, () => {
    stdout = example_cells + lines([
      `{"event":"edited","line":1,"retired":[1,2],"created":[3]}`,
      `{"event":"edited","line":2,"retired":[3],"created":[4,5]}`,
      `{"event":"edited","line":3,"retired":[4,5],"created":[6]}`,
      `{"event":"edited","line":4,"retired":[6],"created":[7,8]}`,
      `{"event":"shape","cell":7,"fragments":["a","b","c"],"parents":[6],"ancestors":[1,2,3,4,5,6],`
        + `"outputs":[{"cell":8,"contacts":2}],"inputs":[{"cell":8,"contacts":1}],"shape":"7\n"}`,
      `{"event":"shape","cell":8,"fragments":["d"],"parents":[6],"ancestors":[1,2,3,4,5,6],`
        + `"outputs":[{"cell":7,"contacts":1}],"inputs":[{"cell":7,"contacts":2}],"shape":"8\n"}`,
    ])

    expect run_command(one_echo, input: "join a d\ncut a d\n".repeat(2)) == CommandResult { stdout }
  })
}
