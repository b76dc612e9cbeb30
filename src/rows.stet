// Vector arithmetic on rows of field elements.
//
// A row is a series of 128-byte chunks. A chunk holds the low bytes of 64 elements and then their
// high bytes, which fills two of the widest vectors. A file's bytes stand for elements in the same
// way, but 32 at a time, and `regroup` goes between the two.
import ./field { product }

pub const chunk_size = 128

// One factor's products with each value of each of an element's four nibbles. Table 2n has the low
// bytes for nibble n, and table 2n + 1 the high bytes. A lookup in 16 bytes is a single shuffle.
type Products = [[u8; 16]; 8]

// Multiplying is linear, so the tables for a factor's two bytes add up to those for the factor. The
// build tests each entry.
type Tables { by_low_byte: List<Products>, by_high_byte: List<Products> }
  where by_low_byte.size == 256 and by_high_byte.size == 256 and every byte in 0..256 {
    has_products(by_low_byte[byte], u16(byte)) and has_products(by_high_byte[byte], u16(byte << 8))
  }

const tables = Tables {
  by_low_byte: List.filled_by(256, byte => list_products(u16(byte))),
  by_high_byte: List.filled_by(256, byte => list_products(u16(byte << 8))),
}

fn has_products(products: Products, factor: u16) -> Bool {
  claim if result { are_products(products, factor) }

  every nibble in 0..4 {
    every value in 0..16 {
      pair(products[2 * nibble][value], products[2 * nibble + 1][value])
        == field.multiply(factor, u16(value << (4 * nibble)))
    }
  }
}

spec fn are_products(products: Products, factor: u16) -> Bool {
  every nibble in 0..4 {
    every value in 0..16 {
      pair(products[2 * nibble][value], products[2 * nibble + 1][value])
        == product(factor, u16(value << (4 * nibble)))
    }
  }
}

fn pair(low: u8, high: u8) -> u16 { u16(low) | (u16(high) << 8) }

// Element k of a row's chunk n.
spec fn element(row: [u8], n: Int, k: Int) -> u16 {
  require 0 <= n < row.size / chunk_size, 0 <= k < 64

  pair(row[n * chunk_size + k], row[n * chunk_size + 64 + k])
}

// Two rows have the same elements in the bytes start..end.
spec fn is_same_in(start: Int, end: Int, row: [u8], other: [u8]) -> Bool {
  require 0 <= start, end <= row.size == other.size

  every n in start / chunk_size..end / chunk_size {
    every k in 0..64 { element(row, n, k) == element(other, n, k) }
  }
}

fn list_products(factor: u16) -> Products {
  var products = [[u8(0); 16]; 8]
  for nibble in 0..4 {
    for value in 0..16 {
      [low, high] = field.multiply(factor, u16(value << (4 * nibble))).le_bytes()
      products[2 * nibble][value] = low
      products[2 * nibble + 1][value] = high
    }
  }

  products
}

// Turns a file's bytes into a row, or a row into a file's bytes.
pub simd fn regroup(edit row: [u8]) {
  require row.size % chunk_size == 0

  var at: Size = 0
  while at + chunk_size <= row.size {
    var second = [u8(0); 32], third = [u8(0); 32]
    for k in 0..32 { second[k] = row[at + 32 + k] }
    for k in 0..32 { third[k] = row[at + 64 + k] }
    for k in 0..32 { row[at + 32 + k] = third[k] }
    for k in 0..32 { row[at + 64 + k] = second[k] }
    at += chunk_size
  }
}

// to += from
pub simd fn add(edit to: [u8], from: [u8]) {
  require to.size == from.size
  claim every at in 0..to.size { to[at] == (old to)[at] ^ from[at] }

  for at in 0..to.size { to[at] ^= from[at] }
}

inline fn products_of(factor: u16) -> Products {
  claim are_products(result, factor)

  tables.products_of(factor)
}

inline fn Tables.products_of(self, factor: u16) -> Products {
  claim are_products(result, factor)

  of_low = @by_low_byte[factor & 255]
  of_high = @by_high_byte[factor >> 8]
  var products = [[u8(0); 16]; 8]
  for n in 0..8 {
    for k in 0..16 { products[n][k] = of_low[n][k] ^ of_high[n][k] }
  }

  proof products_add(of_low, of_high, products, factor & 255, (factor >> 8) << 8)
  prove (factor & 255) ^ ((factor >> 8) << 8) == factor

  products
}

proof fn products_add(first: Products, second: Products, sum: Products, a: u16, b: u16) {
  require are_products(first, a), are_products(second, b)
  require every n in 0..8 {
    every k in 0..16 { sum[n][k] == first[n][k] ^ second[n][k] }
  }

  claim are_products(sum, a ^ b)

  prove every c: u16 { product(a ^ b, c) == product(a, c) ^ product(b, c) } by {
    field.distributes_on_left(a, b, c)
  }
}

proof fn nibbles_add(products: Products, factor: u16, low: u8, high: u8) {
  require are_products(products, factor)
  claim product(factor, pair(low, high)) == pair(
    products[0][low & 15] ^ products[2][low >> 4] ^ products[4][high & 15] ^ products[6][high >> 4],
    products[1][low & 15] ^ products[3][low >> 4] ^ products[5][high & 15] ^ products[7][high >> 4],
  )

  (a, b, c, d) = (u16(low & 15), u16(low >> 4) << 4, u16(high & 15) << 8, u16(high >> 4) << 12)
  prove product(factor, a) == pair(products[0][low & 15], products[1][low & 15])
  prove product(factor, b) == pair(products[2][low >> 4], products[3][low >> 4])
  prove product(factor, c) == pair(products[4][high & 15], products[5][high & 15])
  prove product(factor, d) == pair(products[6][high >> 4], products[7][high >> 4])
  prove pair(low, high) == a ^ b ^ c ^ d
  field.distributes_on_right(factor, a, b)
  field.distributes_on_right(factor, a ^ b, c)
  field.distributes_on_right(factor, a ^ b ^ c, d)
}

// These are fields, and not an array of two, so that loops over them get 512-bit vectors.
type Chunk { low: [u8; 64], high: [u8; 64] }

spec fn Chunk.element(self, k: Int) -> u16 {
  require 0 <= k < 64

  pair(@low[k], @high[k])
}

inline fn load(row: [u8], at: Size) -> Chunk {
  require at + chunk_size <= row.size
  proved require at % chunk_size == 0
  claim every k in 0..64 { result.element(k) == element(row, at / chunk_size, k) }

  var low = [u8(0); 64], high = [u8(0); 64]
  for k in 0..64 { low[k] = row[at + k] }
  for k in 0..64 { high[k] = row[at + 64 + k] }
  Chunk { low, high }
}

inline fn store(edit row: [u8], at: Size, chunk: Chunk) {
  require at + chunk_size <= row.size
  proved require at % chunk_size == 0
  claim every n in 0..row.size / chunk_size {
    every k in 0..64 {
      element(row, n, k)
        == if n == at / chunk_size { chunk.element(k) } else { element(old row, n, k) }
    }
  }

  for k in 0..64 { row[at + k] = chunk.low[k] }
  for k in 0..64 { row[at + 64 + k] = chunk.high[k] }
}

inline fn add_chunk(edit to: Chunk, from: Chunk) {
  claim every k in 0..64 { to.element(k) == (old to).element(k) ^ from.element(k) }

  for k in 0..64 { to.low[k] ^= from.low[k] }
  for k in 0..64 { to.high[k] ^= from.high[k] }
}

inline fn add_product(edit to: Chunk, from: Chunk, products: Products) {
  claim every factor: u16 {
    if are_products(products, factor) {
      every k in 0..64 {
        to.element(k) == (old to).element(k) ^ product(factor, from.element(k))
      }
    }
  }

  for k in 0..64 {
    invariant every left in k..64 {
      to.low[left] == (old to).low[left] and to.high[left] == (old to).high[left]
    }

    invariant every factor: u16 {
      if are_products(products, factor) {
        every done in 0..k {
          to.element(done) == (old to).element(done) ^ product(factor, from.element(done))
        }
      }
    }

    (a, b, c, d) = (from.low[k] & 15, from.low[k] >> 4, from.high[k] & 15, from.high[k] >> 4)
    to.low[k] ^= products[0][a] ^ products[2][b] ^ products[4][c] ^ products[6][d]
    to.high[k] ^= products[1][a] ^ products[3][b] ^ products[5][c] ^ products[7][d]
    prove every factor: u16 {
      if are_products(products, factor) {
        to.element(k) == (old to).element(k) ^ product(factor, from.element(k))
      }
    } by {
      nibbles_add(products, factor, from.low[k], from.high[k])
    }
  }
}

// to += factor * from
pub simd fn add_scaled(edit to: [u8], from: [u8], factor: u16) {
  require to.size == from.size, to.size % chunk_size == 0
  claim every n in 0..to.size / chunk_size {
    every k in 0..64 {
      element(to, n, k) == element(old to, n, k) ^ product(factor, element(from, n, k))
    }
  }

  products = products_of(factor)
  var at: Size = 0
  while at + chunk_size <= to.size {
    invariant is_same_in(at, to.size, to, old to)
    invariant every n in 0..at / chunk_size {
      every k in 0..64 {
        element(to, n, k) == element(old to, n, k) ^ product(factor, element(from, n, k))
      }
    }

    var sum = load(to, at)
    add_product(edit sum, load(from, at), products)
    store(edit to, at, sum)
    at += chunk_size
  }
}

spec fn crossed(a: u16, b: u16, factor: u16) -> (u16, u16) {
  (a ^ product(factor, b), b ^ (a ^ product(factor, b)))
}

spec fn uncrossed(a: u16, b: u16, factor: u16) -> (u16, u16) { (a ^ product(factor, b ^ a), b ^ a) }

pub proof fn butterfly_is_undone(a: u16, b: u16, factor: u16) {
  claim uncrossed(crossed(a, b, factor).0, crossed(a, b, factor).1, factor) == (a, b)
}

// first += factor * second, and then second += first
pub simd fn butterfly(edit first: [u8], edit second: [u8], factor: u16) {
  require first.size == second.size, first.size % chunk_size == 0
  claim every n in 0..first.size / chunk_size {
    every k in 0..64 {
      (element(first, n, k), element(second, n, k))
        == crossed(element(old first, n, k), element(old second, n, k), factor)
    }
  }

  products = products_of(factor)
  var at: Size = 0
  while at + chunk_size <= first.size {
    invariant is_same_in(at, first.size, first, old first)
      and is_same_in(at, second.size, second, old second)
    invariant every n in 0..at / chunk_size {
      every k in 0..64 {
        (element(first, n, k), element(second, n, k))
          == crossed(element(old first, n, k), element(old second, n, k), factor)
      }
    }

    var a = load(first, at), b = load(second, at)
    add_product(edit a, b, products)
    add_chunk(edit b, a)
    store(edit first, at, a)
    store(edit second, at, b)
    at += chunk_size
  }
}

pub simd fn undo_butterfly(edit first: [u8], edit second: [u8], factor: u16) {
  require first.size == second.size, first.size % chunk_size == 0
  claim every n in 0..first.size / chunk_size {
    every k in 0..64 {
      (element(first, n, k), element(second, n, k))
        == uncrossed(element(old first, n, k), element(old second, n, k), factor)
    }
  }

  products = products_of(factor)
  var at: Size = 0
  while at + chunk_size <= first.size {
    invariant is_same_in(at, first.size, first, old first)
      and is_same_in(at, second.size, second, old second)
    invariant every n in 0..at / chunk_size {
      every k in 0..64 {
        (element(first, n, k), element(second, n, k))
          == uncrossed(element(old first, n, k), element(old second, n, k), factor)
      }
    }

    var a = load(first, at), b = load(second, at)
    add_chunk(edit b, a)
    add_product(edit a, b, products)
    store(edit first, at, a)
    store(edit second, at, b)
    at += chunk_size
  }
}

// What `undo_butterflies` does to element k of chunk n of each quarter.
spec fn is_undone_at(was: [u8], now: [u8], factors: (u16, u16, u16), n: Int, k: Int) -> Bool {
  require was.size == now.size, 0 <= n < now.size / (4 * chunk_size), 0 <= k < 64

  count = now.size / (4 * chunk_size)
  (a, b) = uncrossed(element(was, n, k), element(was, count + n, k), factors.0)
  (c, d) = uncrossed(element(was, 2 * count + n, k), element(was, 3 * count + n, k), factors.1)
  (element(now, n, k), element(now, 2 * count + n, k)) == uncrossed(a, c, factors.2)
    and (element(now, count + n, k), element(now, 3 * count + n, k)) == uncrossed(b, d, factors.2)
}

// Undoes the butterflies in each half of `group`, whose factors are `first` and `second`, and then
// the one between the halves. That's one pass over memory in place of two.
pub simd fn undo_butterflies(edit group: [u8], first: u16, second: u16, between: u16) {
  require group.size % (4 * chunk_size) == 0
  claim every n in 0..group.size / (4 * chunk_size) {
    every k in 0..64 {
      is_undone_at(old group, group, (first, second, between), n, k)
    }
  }

  quarter = group.size / 4
  (of_first, of_second, of_between) =
    (products_of(first), products_of(second), products_of(between))
  var at: Size = 0
  while at + chunk_size <= quarter {
    invariant at % chunk_size == 0 and at <= quarter
    invariant is_same_in(at, quarter, group, old group)
    invariant is_same_in(quarter + at, 2 * quarter, group, old group)
    invariant is_same_in(2 * quarter + at, 3 * quarter, group, old group)
    invariant is_same_in(3 * quarter + at, 4 * quarter, group, old group)
    invariant every n in 0..at / chunk_size {
      every k in 0..64 {
        is_undone_at(old group, group, (first, second, between), n, k)
      }
    }

    var a = load(group, at), b = load(group, quarter + at)
    add_chunk(edit b, a)
    add_product(edit a, b, of_first)
    var c = load(group, 2 * quarter + at), d = load(group, 3 * quarter + at)
    add_chunk(edit d, c)
    add_product(edit c, d, of_second)

    add_chunk(edit c, a)
    add_product(edit a, c, of_between)
    store(edit group, at, a)
    store(edit group, 2 * quarter + at, c)
    add_chunk(edit d, b)
    add_product(edit b, d, of_between)
    store(edit group, quarter + at, b)
    store(edit group, 3 * quarter + at, d)
    at += chunk_size
  }
}
