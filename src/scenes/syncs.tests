// Syncs that fail or are slow.
import server/scenarios { HostProcess, set_disk_fault, start_command }
import /src/main { Surroundings, with_machine }
import ./support/brains { ring, unlinked_pairs }
import ./support/commands { finish, keeping, pass, shapes_in }
import ./support/output_file

with scenarios

test "a sync that fails stops the run and its helpers" {
  with_machine(() => {
    process = start_command(keeping)
    process.type_text("cut d e\n")
    pass(6s)
    set_disk_fault(:error, checks_next_run: false)
    process.type_text("# a note\n")
    expect process.wait_for_exit(3s) == 3 and Exec.signals.has(:term)
    expect process.stderr().starts_with("follower: can't write the state: ")
  })
}

fn output_to(is_file: Bool) -> Surroundings {
  if is_file { :output_to_file } else { :ordinary }
}

fn shapes_from(process: HostProcess, to_file: Bool) -> List<Text> {
  shapes_in(if to_file { output_file.contents() } else { process.stdout() })
}

test "on a slow disk, a trickle of edits doesn't hold up the shapes that have settled" {
  to_file = each(false, true)
  with_machine(unlinked_pairs(300), output_to(to_file), () => {
    set_disk_fault(:slow(30ms))
    process = start_command("brain --helper echo --settle 1s --state kept")
    for pair in 0..300 {
      process.type_text("join a{pair} b{pair}\n")
      pass(20ms)
    }

    expect shapes_from(process, to_file).size >= 245
    expect finish(process) == 0 and shapes_from(process, to_file).size == 300
  })
}

// From 4 ms to 4 s, with as many short times as long ones.
type Doublings = Int where 2 <= it <= 12

fn time_of(doublings: Doublings) -> Duration { 1ms * (1 << doublings) }

test "whatever the pace of the edits and the disk, both shapes and syncs keep coming" (
  between_edits: Doublings,
  each_sync: Doublings,
  to_file: Bool,
) {
  (gap, sync_time) = (time_of(between_edits), time_of(each_sync))
  syncs_in_a_round = 1 + Int(to_file)
  patience = 1100ms + sync_time * syncs_in_a_round * 2
  with_machine(ring, output_to(to_file), () => {
    process = start_command("brain --helper echo --settle 1s --state kept")
    pass(1m)
    set_disk_fault(:slow(sync_time))
    for cell in 2..=3 {
      process.type_text("want {cell}\n")
      began = Clock.monotonic()
      earlier_syncs = Disk.sync_yielding.calls.size
      while Clock.monotonic() - began < patience {
        process.type_text("join a b\n")
        pass(gap)
      }

      expect shapes_from(process, to_file).has("{cell}")
      expect Disk.sync_yielding.calls.size > earlier_syncs
    }

    expect finish(process) == 0
  })
}
