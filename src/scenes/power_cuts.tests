// What a power cut can take from the state, and from an output file.
import exec { Script }
import server/scenarios { CommandResult, power_loss, run_command, start_command }
import /src/main { with_machine }
import ./support/brains { ring, ring_cells }
import ./support/commands { events_in, finish, keeping, pass, resumed, shapes_in, usual }
import ./support/model { Model }
import ./support/output_file
import ./support/steps { FewSteps }

with scenarios

test "a power cut costs nothing once the follower has caught up" {
  (time, published) = each((1s, 0), (16s, 1), (26s, 2))
  made: List<Size> = [4, 5]
  with_machine(() => {
    start_command("{keeping} --jobs 1").type_text("cut d e\n")
    pass(time)
    power_loss()
    expect events_in(run_command(keeping, input: "cut d e\n").stdout)[0]
      == resumed(1, made[published..])
    power_loss()
    expect events_in(run_command(keeping, input: "cut d e\n").stdout) == [resumed(1)]
  })
}

test "a power cut or a failing disk can cost repeats or the whole state, but never an event" {
  log = "cut d e\nwant 1\njoin d f\n"
  with_machine(() => {
    command = "{keeping} --jobs 1 --timeout 1m"
    earlier = simulate(() => {
      process = start_command(command, piped_input: log)
      _ = process.wait_for_exit(1h)
      process.stdout()
    })

    later = run_command(command, input: log)
    if later == CommandResult { exit_code: 2, stderr: "follower: the state is damaged\n" } {
      return
    }

    expect later.exit_code == 0

    whole = run_command("{usual} --jobs 1", input: log).stdout
    expect whole.lines().all(line => earlier.contains(line) or later.stdout.contains(line))
    expect later.stdout.lines().all(line => whole.contains(line) or line.contains(`"resumed"`))
  })
}

test "the last edits of a trickle are synced a quarter of a second after it stops" {
  edits = each(1, 30, 50, 51, 80)
  with_machine(() => {
    process = start_command(keeping)
    for _ in 0..edits {
      pass(20ms)
      process.type_text("join a b\n")
    }

    pass(253ms)  // A simulated sync takes 2 ms.
    power_loss()
    later = run_command(keeping, input: "join a b\n".repeat(edits))
    expect events_in(later.stdout) == [resumed(edits)]
  })
}

test "a power cut takes no shape from the output file of an idle follower" {
  with_machine(ring, :output_to_file, () => {
    start_command(keeping).type_text("join a d\n")
    pass(1m)
    expect shapes_in(output_file.contents()) == ["4: a b c d e"]
    power_loss()
    expect shapes_in(output_file.contents()) == ["4: a b c d e"]
  })
}

// Some events change nothing in the state: `failed`, and the refusal of an unfinished line.
test "whatever an idle or finished follower printed last, a power cut takes nothing from its file" (
  steps: FewSteps,
  has_broken_helper: Bool,
  is_finished: Bool,
) {
  with_machine(ring, :output_to_file, () => {
    if has_broken_helper { Exec.register("mesh", Script { code: 1 }) }
    var expected = Model.new()
    process = start_command(keeping)
    for step in steps {
      process.type_text(step.make(edit expected, 0s))
      pass(step.then.time)
    }

    pass(1m)
    if is_finished {
      process.type_text("join a")
      expect finish(process) == 1
    }

    printed = output_file.contents()
    power_loss()
    expect printed.starts_with(ring_cells) and output_file.contents() == printed
  })
}
