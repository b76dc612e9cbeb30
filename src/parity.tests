import random
import ./plain

// Picks `count` different numbers, which may be close together or spread out, and be at either end.
fn pick_numbers(edit rng: random.Rng, count: Size) -> List<Number> {
  span = [count, 2 * count, 50 * count][rng.below(3)]
  first = [0, rng.below(max_blocks - span), max_blocks - span][rng.below(3)]
  rng.sample(List.filled_by(span, n => Number(first + n)), count).sorted()
}

fn encode(numbers: [Number], indexes: [Number], data: [u8], width: Size) -> List<u8> {
  Encoder(numbers, indexes).encode(width, (index, edit row) => {
    row.copy_from(data.chunk(indexes.partition_point(other => other < index), width))
  })
}

test "parity is the Cauchy sum" (seed: u32) {
  var rng = random.new(seed)
  block_size = [64, 128, 1088][rng.below(3)]
  parity_count = rng.between(1, 9)
  data_count = rng.between(1, 9)
  numbers = pick_numbers(edit rng, parity_count)
  indexes = pick_numbers(edit rng, data_count)
  data = rng.bytes(data_count * block_size)

  parity = encode(numbers, indexes, data, block_size)
  for position, number in numbers {
    var expected = List.filled(block_size, u8(0))
    for n, index in indexes {
      factor = field.inverse(point(number) ^ point(32768 + index))
      expected = plain.add_scaled(expected, data.chunk(n, block_size), factor)
    }

    expect parity.chunk(position, block_size) == expected
  }
}

test "a parity block is the same alone as among several full groups" {
  var rng = random.new(1)
  indexes = consecutive(0, 1000)
  data = rng.bytes(1000 * 64)
  together = encode(indexes[..600], indexes, data, 64)
  for number in [0, 255, 256, 599] {
    expect encode([number], indexes, data, 64) == together.chunk(number, 64)
  }
}

fn expect_recovery(data: [u8], block_size: Size, numbers: [Number], lost: [Number]) {
  expect_recovery_at(consecutive(0, data.size / block_size), data, block_size, numbers, lost)
}

// `data` has the blocks with these indexes, and any others are zeros.
fn expect_recovery_at(
  indexes: [Number],
  data: [u8],
  block_size: Size,
  numbers: [Number],
  lost: [Number],
) {
  blocks =
    Map.of_pairs(List.filled_by(indexes.size, n => (indexes[n], copy data.chunk(n, block_size))))
  parity = encode(numbers, indexes, data, block_size)

  lost_set = Set.of(lost)
  kept = indexes.filter(index => not lost_set.has(index))
  solved = Solver(numbers, kept, lost).solve(
    block_size,
    (index, edit row) => {
      expect not lost_set.has(index)
      row.copy_from(blocks[index])
    },
    (number, edit row) => {
      row.copy_from(parity.chunk(numbers.partition_point(other => other < number), block_size))
    },
  )

  for position, index in lost { expect solved.chunk(position, block_size) == blocks[index] }
}

test "any n parity blocks give back any n data blocks" (seed: u32) {
  var rng = random.new(seed)
  block_size = [64, 64, 192, 1088][rng.below(4)]
  count = rng.between(1, 40)
  lost_count = rng.between(1, count)
  lost = rng.sample(List.filled_by(count, n => Number(n)), lost_count).sorted()
  numbers = pick_numbers(edit rng, lost_count)
  expect_recovery(rng.bytes(count * block_size), block_size, numbers, lost)
}

test "the same holds of blocks anywhere in the largest file" (seed: u32) {
  var rng = random.new(seed)
  count = rng.between(1, 40)
  indexes = pick_numbers(edit rng, count)
  lost_count = rng.between(1, count)
  lost = rng.sample(indexes, lost_count).sorted()
  numbers = pick_numbers(edit rng, lost_count)
  expect_recovery_at(indexes, rng.bytes(count * 64), 64, numbers, lost)
}

fn set_bits(mask: Int) -> List<Number> { consecutive(0, 6).filter(bit => (mask >> bit) & 1 == 1) }

test "every choice among six data blocks and six parity blocks" {
  var rng = random.new(2)
  data = rng.bytes(6 * 64)
  for lost_mask in 1..64 {
    for parity_mask in 1..64 {
      (lost, numbers) = (set_bits(lost_mask), set_bits(parity_mask))
      if lost.size == numbers.size { expect_recovery(data, 64, numbers, lost) }
    }
  }
}

test "more lost blocks than fit in a group" {
  var rng = random.new(3)
  all = consecutive(0, 1000)
  numbers = rng.sample(all, 600).sorted()
  lost = rng.sample(all, 600).sorted()
  expect_recovery(rng.bytes(1000 * 64), 64, numbers, lost)
}

test "an encoder can be asked for no parity at all" {
  expect encode([], [0], [1; 64], 64).is_empty()
}
