// Standard input, which has the log.
import ./stop { Stop }

pub const chunk_bytes = 1 << 16

pub type Arrival =
  | chunk(List<u8>)
  | ended
  | nothing  // The wait was called off before any input came.

pub fn next(max_bytes: Int = chunk_bytes) -> Arrival {
  claim (succeeds and result is :ended) == (Stdin.read returned :closed)

  match Stdin.read(max_bytes) {
    :ok(chunk) => :chunk(chunk)
    :closed => :ended
    :timed_out | :canceled => :nothing
    :failed(reason) => fail Stop.input_failed(reason)
    :malformed => fail Stop.input_failed(:other)
  }
}

// Reads just as much input as the earlier runs' log has, and fails unless it's the same.
pub fn match_log(log: [u8]) {
  var matched = 0
  while matched < log.size {
    chunk = match next(min(log.size - matched, chunk_bytes)) {
      :chunk(chunk) => chunk
      :ended => fail Stop.input_lacks(line_at(log, matched))
      :nothing => fail Stop.signaled  // Nothing else calls this wait off.
    }

    for byte in chunk {
      if byte != log[matched] { fail Stop.input_differs(line_at(log, matched)) }
      matched += 1
    }
  }
}

fn line_at(log: [u8], offset: Int) -> Int { log[..offset].count(byte => byte == '\n') + 1 }
