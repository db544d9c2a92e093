// Reading the options and the tables.
import server/scenarios { CommandResult, run_command, write_file }
import /src/main { with_machine }
import ./support/brains { Tables, two_cells }
import ./support/commands { expect_refusal, lines, one_echo, usual }

with scenarios

test "an option that's out of range stops the run" {
  wrong = each(
    "--jobs 0",
    "--attempts 0",
    "--timeout 0s",
    "--settle soon",
    "--max-shape-bytes 0",
    "--max-shape-bytes -1",
    "--max-shape-bytes 1.5",
    "--max-shape-bytes 1k",
  )
  with_machine(() => {
    run = run_command("{usual} {wrong}", input: "cut d e\n")
    expect run.exit_code == 2 and run.stdout == "" and run.stderr.contains(wrong.cut(' ').0)
  })
}

test "a table that's missing or wrong stops the run" {
  with_machine(() => {
    expect run_command("lost --helper mesh") == CommandResult {
      exit_code: 2,
      stderr: "follower: \"lost/fragments.csv\": no such file or folder\n",
    }

    write_file("brain/links.csv", "a,b\na,z\n")
    expect run_command(usual) == CommandResult {
      exit_code: 2,
      stderr: "follower: links.csv: line 2: there's no fragment z\n",
    }
  })
}

test "a link to an unknown fragment is named, and so is a column that's missing" {
  (brain, message) = each(
    (
      Tables { ..two_cells, links: "a,b\na,b\nb,zz\n" },
      "links.csv: line 3: there's no fragment zz",
    ),
    (
      Tables { ..two_cells, contacts: "pre,target\na,b\n" },
      "contacts.csv: there's no column named post",
    ),
  )

  with_machine(brain, () => expect_refusal("brain --helper echo", "join c d\n", message))
}

test "columns are found by name, and fragments keep their table's order" {
  brain = Tables {
    fragments: "note,fragment\r\n\"big, bent\",z\r\n,m\r\ntwig,a\r\n,k\r\n",
    links: "b,score,a\r\nz,0.9,k\r\n",
    contacts: "post,size,pre\na,1,z\na,2,z\nk,3,m\na,4,a\n",
  }

  with_machine(brain, () => {
    stdout = lines([
      `{"event":"start","cell":1,"fragments":["z","k"]}`,
      `{"event":"start","cell":2,"fragments":["m"]}`,
      `{"event":"start","cell":3,"fragments":["a"]}`,
      `{"event":"edited","line":1,"retired":[1,3],"created":[4]}`,
      `{"event":"shape","cell":4,"fragments":["z","a","k"],"parents":[1,3],"ancestors":[1,3],`
        + `"outputs":[{"cell":4,"contacts":3}],`
        + `"inputs":[{"cell":2,"contacts":1},{"cell":4,"contacts":3}],"shape":"4\n"}`,
    ])

    expect run_command(one_echo, input: "join a k\n") == CommandResult { stdout }
  })
}
