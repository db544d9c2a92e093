// A run that's stopped from outside.
import unix { SignalKind }
import server/scenarios { start_command }
import /src/main { with_machine }
import ./support/commands { pass, usual }

with scenarios

test "a signal stops the helpers, and nothing more is published" {
  (sent, exit_code) = each((SignalKind.term, 143), (SignalKind.int, 130), (SignalKind.hup, 129))
  with_machine(() => {
    process = start_command(usual)
    process.type_text("cut d e\n")
    pass(6s)
    process.signal(sent)
    expect process.wait_for_exit(3s) == exit_code
      and Exec.signals.count(signal => signal == :term) >= 2
    expect process.stdout().ends_with("\"created\":[4,5]}\n") and process.stderr() == ""
  })
}

test "a reader that goes away stops the run and its helpers" {
  with_machine(() => {
    process = start_command(usual)
    process.type_text("cut d e\n")
    pass(6s)
    process.close_output()
    process.type_text("join a f\n")
    expect process.wait_for_exit(3s) == 3 and Exec.signals.has(:term)
  })
}
