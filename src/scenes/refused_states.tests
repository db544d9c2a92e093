// A state that doesn't fit the run is refused, and left as it was.
import server/scenarios { run_command, start_command, write_file }
import /src/main { with_machine }
import ./support/brains { ring_cells }
import ./support/commands {
  events_in, expect_refusal, finish, keeping, pass, resumed, saved_state, usual,
}

with scenarios

test "lines have to match byte for byte, even where they'd mean the same" {
  (input, line) = each(
    ("# one\n\r\ncut d e\n", 1),
    ("\u{feff}# one \n\r\ncut d e\n", 1),
    ("\u{feff}# one\n\ncut d e\n", 2),
    ("\u{feff}# one\n\r\ncut d  e\n", 3),
    ("\u{feff}# one\n\r\ncut d e \n", 3),
  )

  with_machine(() => {
    log = "\u{feff}# one\n\r\ncut d e\n"
    expect run_command(keeping, input: "{log}# unfinished").exit_code == 0
    expect_refusal(keeping, input, "line {line} isn't the one that an earlier run dealt with")
    expect_refusal(
      keeping,
      log.trim_end(),
      "the input ended without line 3, which an earlier run dealt with",
    )
    expect events_in(run_command(keeping, input: "{log}# other\n").stdout) == [resumed(3)]
  })
}

test "a table that has changed is named, even if it makes another wrong" {
  with_machine(() => {
    expect run_command(keeping).exit_code == 0
    write_file("brain/fragments.csv", "fragment\na\n")
    expect_refusal(keeping, "", "changed since the first run: fragments.csv")
    write_file("brain/links.csv", "a,b\na,b\nb,c\nc,a\nd,e\n\n")
    expect_refusal(keeping, "", "changed since the first run: fragments.csv, links.csv")
  })
}

test "of several followers that start on one folder, just one runs" {
  with_machine(() => {
    processes = [0, 1, 2].map(_ => start_command(keeping))
    pass(1s)
    [running] = processes.filter(process => process.exit_code() is none) else panic("expected one")
    expect processes.count(process => process.exit_code() == 2 and process.stdout() == "") == 2
    expect_refusal(keeping, "cut d e\n", "another follower is using the state's folder")
    expect finish(running) == 0 and running.stdout() == ring_cells
  })
}

test "a state that's damaged or can't be used is refused" {
  with_machine(() => {
    expect run_command(keeping, input: "cut d e\n").exit_code == 0
    whole = saved_state() else panic("it was saved")
    write_file("kept/journal", whole[..each(0, whole.size / 2, whole.size - 1)])
    expect_refusal(keeping, "cut d e\n", "the state is damaged")

    run = run_command("{usual} --state brain/links.csv")
    expect run.exit_code == 2 and run.stdout == "" and run.stderr.contains("links.csv")
  })
}
