import system { FakeDisk }

with Fs, Disk, FileInfo, FileControl = FakeDisk.new()

test "an output is written in any order, whether or not space can be set aside" {
  if each(false, true) { Disk.reserve.answer_next(:failed(:unsupported)) }
  create("out", [], output => {
    output.set_size(6)
    output.write(4, [0, 0])
    output.write(2, [0, 7])
    output.write(0, [5])
  })

  expect Fs.files["out"] == [5, 0, 0, 7, 0, 0]
}

test "an early sync that fails leaves no file" {
  expect create("out", [], output => output.while_syncing(() => {
    output.set_size(1)
    output.write(0, [5])
    Disk.failing_syncs = 1
    _ = tasks.sleep(5 * sync_interval)
  })) fails Unsaved(_)

  expect Disk.failing_syncs == 0 and not Fs.files.has("out")
}

test "an input that has become shorter isn't read as if it were whole" {
  Fs.files["in"] = [1, 2, 3]
  var buffer = [u8(0); 3]
  expect read(open("in"), 1, edit buffer) fails io.Error { reason: :changed, .. }
}

test "an input is refused exactly when it has bytes past its stated size" {
  (size, stated) = (each(0, 1, 135, 5000), each(0, 1, 134, 135, 4096, 5000))
  Fs.files["in"] = List.filled(size, u8(0))
  Disk.size.answer_next(:ok(stated))
  if size > stated {
    expect open("in") fails error.Error { .. }
  } else {
    expect open("in") succeeds
  }
}
