import io
import system { FakeDisk }

with Fs, Disk, FileInfo, FileControl = FakeDisk.new()

fn fingerprints(links: u64 = 2) -> List<Fingerprint> {
  [
    Fingerprint { name: "fragments.csv", checksum: 1 },
    Fingerprint { name: "links.csv", checksum: links },
  ]
}

fn history() -> History? { open("kept", fingerprints()).1 }

// One run, whose `start` events get out if it's the first.
fn run(work: fn(edit Progress) fails io.Error) {
  (opened, earlier) = open("kept", fingerprints())
  var progress = opened
  if earlier is none {
    progress.prepare_start()
    progress.confirm()
  }

  work(edit progress)
}

test "a run is the first until its start events are out, and only then are its tables kept" {
  {
    var progress = open("kept", fingerprints(links: 3)).0
    progress.prepare_start()
  }

  expect history() is none
  run((edit _) => {})
  expect history() == History { tables: fingerprints() }
  expect open("kept", fingerprints(links: 3)) fails ChangedTables { names: ["links.csv"] }
}

test "lines are kept before their events are printed, and only once" {
  run((edit progress) => {
    progress.add_line(1, "# one\r\n")
    progress.add_line(2, "\n")
    progress.prepare_lines()
  })

  expect history() == History { tables: fingerprints(), log: copy "# one\r\n\n".bytes }

  run((edit progress) => {
    for at, line in ["# one\r\n", "\n", "cut a b\n", "join a"] { progress.add_line(at + 1, line) }
    progress.prepare_lines()
    progress.confirm()
  })

  expect history() is some(earlier)
    and earlier.log == "# one\r\n\ncut a b\n".bytes
    and earlier.reported_line == 3
}

test "a shape is published once it's confirmed" {
  run((edit progress) => {
    progress.prepare_shape(4)
    progress.confirm()
    progress.prepare_shape(5)
  })

  run((edit progress) => {
    progress.prepare_shape(6)
    progress.confirm()
  })

  expect history() is some(earlier) and earlier.published.keys() == [4, 6]
}

test "entries that can't be read are damage" {
  started = bytes.encode(Entry.started(fingerprints()))
  expect history_in(
    each(bytes.encode(Entry.published(4)), started + started, started + [0xff])
  ) fails Damaged {}
}
