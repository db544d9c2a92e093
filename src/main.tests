// These tests run the real main on a simulated machine.
import server/scenarios { CommandResult, run_command, write_file }

// Cell 1 is the ring a-b-c, cell 2 is d-e, and cell 3 is f.
fn with_brain(scene: fn()) {
  files: [(Str, [u8])] = [
    ("brain/fragments.csv", "fragment\na\nb\nc\nd\ne\nf\n"),
    ("brain/links.csv", "a,b\na,b\nb,c\nc,a\nd,e\n"),
    ("brain/contacts.csv", "pre,post\na,d\na,d\nb,e\ne,f\nf,c\n"),
  ]

  scenarios.run(main, autostart: false, files: files, scene)
}

fn lines(each_line: [Str]) -> Text { each_line.map(line => "{line}\n").join("") }

const starting_cells = lines([
  `{"event":"start","cell":1,"fragments":["a","b","c"]}`,
  `{"event":"start","cell":2,"fragments":["d","e"]}`,
  `{"event":"start","cell":3,"fragments":["f"]}`,
])

test "with no edits, only the starting cells are printed" with scenarios {
  with_brain(() => {
    expect run_command("brain") == CommandResult { stdout: starting_cells }
  })
}

test "a table that's missing or wrong stops the run" with scenarios {
  with_brain(() => {
    expect run_command("lost") == CommandResult {
      exit_code: 2,
      stderr: "follower: \"lost/fragments.csv\": no such file or folder\n",
    }

    write_file("brain/links.csv", "a,b\na,z\n")
    expect run_command("brain") == CommandResult {
      exit_code: 2,
      stderr: "follower: links.csv: line 2: there's no fragment z\n",
    }
  })
}

test "a cut makes new cells only once no other path is left" with scenarios {
  with_brain(() => {
    expect run_command("brain", input: "cut a b\n\ncut c a\njoin a f\n").stdout
      == starting_cells + lines([
        `{"event":"edited","line":1,"retired":[],"created":[]}`,
        `{"event":"edited","line":3,"retired":[1],"created":[4,5]}`,
        `{"event":"edited","line":4,"retired":[3,5],"created":[6]}`,
      ])
  })
}

test "a refused edit is reported, and the next is still applied" with scenarios {
  with_brain(() => {
    stdout = starting_cells + lines([
      `{"event":"refused","line":1,"reason":"there's no link between those fragments"}`,
      `{"event":"edited","line":2,"retired":[],"created":[]}`,
      `{"event":"refused","line":3,"reason":"the input ended in the middle of this line"}`,
    ])

    expect run_command("brain", input: "cut a d\njoin a b\njoin a d")
      == CommandResult { exit_code: 1, stdout, stderr: "follower: edits refused: 2\n" }
  })
}
