// Spreads a manifest's bytes over small shards, so that a bad byte costs one shard and not them
// all.
//
// The first shards are the bytes themselves, padded with zeros. The rest are their parity blocks,
// from number 0. So any shards will do to get the bytes back, if there are as many as of the first.
import ./parity { Count, Number }

// How many bytes are spread. The largest manifest has about three quarters of this.
pub type Total = Int where 1 <= it <= 1 << 20

const max_shard_size = 1024

// How many shards it takes to get the bytes back.
pub fn needed(total: Total) -> Count { total.ceil_div(max_shard_size) }

pub fn size_of_each(total: Total) -> Size { total.ceil_div(needed(total)).round_up(64) }

// How many shards go at each end of a sidecar.
pub fn per_end(total: Total) -> Count {
  // Either end is enough by itself, after losing two of its shards or a fifth of them.
  claim result - max(2, result / 5) >= needed(total)

  needed(total) + max(needed(total).ceil_div(4), 2)
}

// Returns the shards for both ends, one after another in the order of their numbers.
pub fn split(bytes: [u8]) -> List<u8> {
  total = Total(bytes.size)
  (count, size) = (needed(total), size_of_each(total))
  var plain = copy bytes
  plain.grow_to(count * size, 0)
  numbers = parity.consecutive(0, 2 * per_end(total) - count)
  encoder = parity.Encoder(numbers, parity.consecutive(0, count))
  plain + encoder.encode(size, (index, edit row) => row.copy_from(plain.chunk(index, size)))
}

// Returns the bytes that these shards were split from, or none if there are too few of them.
pub fn join(total: Total, held: Map<Number, List<u8>>) -> List<u8>? {
  claim (result is none) == (held.size < needed(total))

  (count, size) = (needed(total), size_of_each(total))
  if held.size < count { return none }

  var bytes = List.filled(count * size, u8(0))
  found = parity.consecutive(0, count).filter(index => held.has(index))
  for index in found { bytes.chunk(index, size).copy_from(held[index]) }

  lost = parity.consecutive(0, count).filter(index => not held.has(index))
  if not lost.is_empty() {
    spares = held.keys().sorted()[found.size..count].map(number => Number(number - count))
    solved = parity.Solver(spares, found, lost).solve(
      size,
      (index, edit row) => row.copy_from(held[index]),
      (spare, edit row) => row.copy_from(held[count + spare]),
    )

    for n, index in lost { bytes.chunk(index, size).copy_from(solved.chunk(n, size)) }
  }

  bytes.truncate(total)
  bytes
}
