// Reading the options and the tables.
import server/scenarios { CommandResult, run_command, write_file }
import /src/main { with_machine }
import ./support/commands { usual }

with scenarios

test "an option that's out of range stops the run" {
  wrong = each(
    "--jobs 0",
    "--attempts 0",
    "--timeout 0s",
    "--settle soon",
    "--max-shape-bytes 0",
    "--max-shape-bytes -1",
    "--max-shape-bytes 1.5",
    "--max-shape-bytes 1k",
  )
  with_machine(() => {
    run = run_command("{usual} {wrong}", input: "cut d e\n")
    expect run.exit_code == 2 and run.stdout == "" and run.stderr.contains(wrong.cut(' ').0)
  })
}

test "a table that's missing or wrong stops the run" {
  with_machine(() => {
    expect run_command("lost --helper mesh") == CommandResult {
      exit_code: 2,
      stderr: "follower: \"lost/fragments.csv\": no such file or folder\n",
    }

    write_file("brain/links.csv", "a,b\na,z\n")
    expect run_command(usual) == CommandResult {
      exit_code: 2,
      stderr: "follower: links.csv: line 2: there's no fragment z\n",
    }
  })
}
