import system { FakeDisk }
import ./samples { manifest_of, noise }

with Fs, Disk, FileInfo, FileControl = FakeDisk.new()

fn save(file: [u8], damaged: [u8], places: Places) {
  disk.create(
    "part",
    [],
    output => write_found(
      manifest_of(file),
      places,
      Resources { cores: 3 },
      (at, edit buffer) => buffer.copy_from(damaged[at..at + buffer.size]),
      output,
    ),
  )
}

test "cores put each found block at its own offset, with zeros between" {
  file = noise(200)
  save(file, concat([file[192..], file[64..128]]), [none, 8, none, 0])
  expect Fs.files["part"] == concat([[u8(0); 64], file[64..128], [u8(0); 64], file[192..]])
}

test "a block that was wrongly taken for a good one leaves no file" {
  file = noise(200)
  expect save(file, file, [0, 63, none, 192]) fails Spoiled { index: 1 }
  expect not Fs.files.has("part")
}
