// Sends a simulated program's standard output to a file, as `>> kept/out` does. It's in the state's
// folder because the limits allow writing nowhere else.
import file_details
import io
import system { Stdout }
import server/scenarios { read_file }

pub fn create() {
  io.make_folders("kept")
  io.save("kept/out", "")
  io.make_folders("/dev")
  file_details.make_symlink("/here/kept/out", "/dev/stdout")
  io.sync("/dev")
}

pub fn contents() -> Text { read_file("kept/out") else panic("a run has made it") }

pub data OutputFile {}

pub OutputFile is Stdout {
  fn write_unbuffered(self, data: [u8], _more_ms: Int) -> Stdout.write_unbuffered {
    io.open_to_write("kept/out", create: false).add(data) catch e { return :failed(e.reason) }
    :done
  }

  forward write, flush
}
