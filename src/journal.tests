import system { FakeDisk }

with Fs, Disk, FileInfo, FileControl = FakeDisk.new()

// One run, which stages the bytes and may commit them.
fn add(addition: [u8], is_committed: Bool = true) {
  var journal = open("kept").0
  journal.stage(addition)
  if is_committed { journal.commit() }
}

test "a journal has just what was committed" (runs: List<(List<u8>, Bool)>) {
  var expected = List<u8>()
  for (addition, is_committed) in runs {
    expect open("kept").1 == expected
    add(addition, is_committed)
    if is_committed { expected.extend(addition) }
  }

  expect open("kept").1 == expected
}

test "a full disk stops a stage, but not a commit, and leaves no damage" {
  {
    var journal = open("kept").0
    journal.stage("one")
    Fs.free_bytes = each(0..3)
    journal.commit()
    expect journal.stage("two") fails io.Error { reason: :full, .. }
  }

  expect open("kept").1 == "one".bytes
}

test "a journal that's cut short or changed anywhere is refused, and left as it is" {
  add("one")
  add("two")
  var damaged = copy Fs.files["kept/journal"]
  at = each(0..head_bytes + 6)
  if each(false, true) { damaged.truncate(at) } else { damaged[at] ^= each(u8(1), 2, 4, 0x80) }
  Fs.files["kept/journal"] = damaged
  expect open("kept") fails Damaged {}
  expect Fs.files["kept/journal"] == damaged
}

test "a journal of zeros isn't an empty one" {
  Fs.files["kept/journal"] = List.filled(each(head_bytes, 100), u8(0))
  expect open("kept") fails Damaged {}
}

test "a journal is open to one run at a time" {
  first = open("kept")
  expect open("kept") fails InUse {}
  _ = take first
  expect open("kept").1.is_empty()
}
