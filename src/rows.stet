// Vector arithmetic on rows of field elements.
//
// A row is a series of 128-byte chunks. A chunk holds the low bytes of 64 elements and then their
// high bytes, which fills two of the widest vectors. A file's bytes stand for elements in the same
// way, but 32 at a time, and `regroup` goes between the two.
import ./field

pub const chunk_size = 128

// One factor's products with each value of each of an element's four nibbles. Table 2n has the low
// bytes for nibble n, and table 2n + 1 the high bytes. A lookup in 16 bytes is a single shuffle.
type Products = [[u8; 16]; 8]

// Multiplying is linear, so the tables for a factor's two bytes add up to those for the factor.
const by_low_byte: List<Products> = List.filled_by(256, byte => list_products(u16(byte)))
const by_high_byte: List<Products> = List.filled_by(256, byte => list_products(u16(byte << 8)))

fn list_products(factor: u16) -> Products {
  var products = [[u8(0); 16]; 8]
  for nibble in 0..4 {
    for value in 0..16 {
      [low, high] = field.multiply(factor, u16(value << (4 * nibble))).le_bytes()
      products[2 * nibble][value] = low
      products[2 * nibble + 1][value] = high
    }
  }

  products
}

// Turns a file's bytes into a row, or a row into a file's bytes.
pub simd fn regroup(edit row: [u8]) {
  require row.size % chunk_size == 0

  var at: Size = 0
  while at + chunk_size <= row.size {
    var second = [u8(0); 32], third = [u8(0); 32]
    for k in 0..32 { second[k] = row[at + 32 + k] }
    for k in 0..32 { third[k] = row[at + 64 + k] }
    for k in 0..32 { row[at + 32 + k] = third[k] }
    for k in 0..32 { row[at + 64 + k] = second[k] }
    at += chunk_size
  }
}

// to += from
pub simd fn add(edit to: [u8], from: [u8]) {
  require to.size == from.size

  for at in 0..to.size { to[at] ^= from[at] }
}

inline fn products_of(factor: u16) -> Products {
  of_low = by_low_byte[factor & 255]
  of_high = by_high_byte[factor >> 8]
  var products = [[u8(0); 16]; 8]
  for n in 0..8 {
    for k in 0..16 { products[n][k] = of_low[n][k] ^ of_high[n][k] }
  }

  products
}

// These are fields, and not an array of two, so that loops over them get 512-bit vectors.
type Chunk { low: [u8; 64], high: [u8; 64] }

inline fn load(row: [u8], at: Size) -> Chunk {
  require at + chunk_size <= row.size

  var low = [u8(0); 64], high = [u8(0); 64]
  for k in 0..64 { low[k] = row[at + k] }
  for k in 0..64 { high[k] = row[at + 64 + k] }
  Chunk { low, high }
}

inline fn store(edit row: [u8], at: Size, chunk: Chunk) {
  require at + chunk_size <= row.size

  for k in 0..64 { row[at + k] = chunk.low[k] }
  for k in 0..64 { row[at + 64 + k] = chunk.high[k] }
}

inline fn add_chunk(edit to: Chunk, from: Chunk) {
  for k in 0..64 { to.low[k] ^= from.low[k] }
  for k in 0..64 { to.high[k] ^= from.high[k] }
}

inline fn add_product(edit to: Chunk, from: Chunk, products: Products) {
  for k in 0..64 {
    (a, b, c, d) = (from.low[k] & 15, from.low[k] >> 4, from.high[k] & 15, from.high[k] >> 4)
    to.low[k] ^= products[0][a] ^ products[2][b] ^ products[4][c] ^ products[6][d]
    to.high[k] ^= products[1][a] ^ products[3][b] ^ products[5][c] ^ products[7][d]
  }
}

// to += factor * from
pub simd fn add_scaled(edit to: [u8], from: [u8], factor: u16) {
  require to.size == from.size, to.size % chunk_size == 0

  products = products_of(factor)
  var at: Size = 0
  while at + chunk_size <= to.size {
    var sum = load(to, at)
    add_product(edit sum, load(from, at), products)
    store(edit to, at, sum)
    at += chunk_size
  }
}

// first += factor * second, and then second += first
pub simd fn butterfly(edit first: [u8], edit second: [u8], factor: u16) {
  require first.size == second.size, first.size % chunk_size == 0

  products = products_of(factor)
  var at: Size = 0
  while at + chunk_size <= first.size {
    var a = load(first, at), b = load(second, at)
    add_product(edit a, b, products)
    add_chunk(edit b, a)
    store(edit first, at, a)
    store(edit second, at, b)
    at += chunk_size
  }
}

pub simd fn undo_butterfly(edit first: [u8], edit second: [u8], factor: u16) {
  require first.size == second.size, first.size % chunk_size == 0

  products = products_of(factor)
  var at: Size = 0
  while at + chunk_size <= first.size {
    var a = load(first, at), b = load(second, at)
    add_chunk(edit b, a)
    add_product(edit a, b, products)
    store(edit first, at, a)
    store(edit second, at, b)
    at += chunk_size
  }
}

// Undoes the butterflies in each half of `group`, whose factors are `first` and `second`, and then
// the one between the halves. That's one pass over memory in place of two.
pub simd fn undo_butterflies(edit group: [u8], first: u16, second: u16, between: u16) {
  require group.size % (4 * chunk_size) == 0

  quarter = group.size / 4
  (of_first, of_second, of_between) =
    (products_of(first), products_of(second), products_of(between))
  var at: Size = 0
  while at + chunk_size <= quarter {
    var a = load(group, at), b = load(group, quarter + at)
    add_chunk(edit b, a)
    add_product(edit a, b, of_first)
    var c = load(group, 2 * quarter + at), d = load(group, 3 * quarter + at)
    add_chunk(edit d, c)
    add_product(edit c, d, of_second)

    add_chunk(edit c, a)
    add_product(edit a, c, of_between)
    store(edit group, at, a)
    store(edit group, 2 * quarter + at, c)
    add_chunk(edit d, b)
    add_product(edit b, d, of_between)
    store(edit group, quarter + at, b)
    store(edit group, 3 * quarter + at, d)
    at += chunk_size
  }
}
