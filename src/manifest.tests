import codec

fn usual_block_size(file_size: Size) -> Int? {
  Layout.usual(file_size).map(layout => Int(layout.block_size))
}

test usual_block_size {
  0             => 64
  10_000        => 512
  1 << 20       => 4096
  1 << 30       => 131_072
  1 << 40       => 33_554_432
  1 << 45       => 1_073_741_824
  (1 << 45) + 1 => none
}

test "the blocks cover the file, and only the last is short" (file_size: u16) {
  layout = Layout { file_size, block_size: 192 }
  var end = 0
  for index in 0..layout.block_count() {
    expect layout.start(index) == end == 192 * index
    expect 0 < layout.size_of(index) <= 192
    end += layout.size_of(index)
  }

  expect end == file_size
}

test "a hash is the start of the SHA-256 digest" {
  expect codec.hex(fingerprints(:one_by_one, "abc", 64)[0].hash)
    == "ba7816bf8f01cfea414140de5dae2223"
}
