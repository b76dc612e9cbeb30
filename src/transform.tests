import random
import ./plain

type Level = Int where 0 <= it <= 5

test "the basis is a Cantor basis, and gives each number its own point" {
  for n in 1..16 {
    expect plain.multiply(basis[n], basis[n]) ^ basis[n] == basis[n - 1]
  }

  expect Set.of(points).size == 65536
}

// Coefficient n belongs to the product, over n's set bits k, of the polynomial that is zero at the
// first 2^k points.
fn term_at(n: Int, x: u16) -> u16 {
  var product = u16(1)
  for bit in 0..16 {
    if (n >> bit) & 1 == 0 { continue }
    for root in 0..1 << bit { product = plain.multiply(product, x ^ point(root)) }
  }

  product
}

test "evaluating matches a sum of terms, and interpolating undoes it" (seed: u32, level: Level) {
  var rng = random.new(seed)
  count = 1 << level
  first = count * rng.below(65536 / count)
  coefficients = rng.bytes(128 * count)

  var group = copy coefficients
  rows.regroup(edit group)
  evaluate(edit group, first, count)
  rows.regroup(edit group)
  for row in 0..count {
    var expected = List.filled(128, u8(0))
    for n, coefficient in coefficients.chunks(128) {
      expected = plain.add_scaled(expected, coefficient, term_at(n, point(first + row)))
    }

    expect group.chunk(row, 128) == expected
  }

  rows.regroup(edit group)
  interpolate(edit group, first, count)
  rows.regroup(edit group)
  expect group == coefficients
}
