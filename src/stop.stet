// The reasons for which a run ends early.
import io
import system
import tasks

pub type Stop =
  | input_failed(system.FsError)
  | input_differs(line: Int)
  | input_lacks(line: Int)
  | output_lost(io.Error)
  | cannot_save(io.Error)
  | cannot_run(Text)
  | signaled

// Work that never waits has to call this now and then, or it wouldn't notice a signal.
pub fn heed_signals() {
  if not tasks.yield_now() { fail Stop.signaled }
}
