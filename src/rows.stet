// Vector arithmetic on rows of field elements.
//
// A row is a series of 64-byte chunks. A chunk holds the low bytes of 32 elements and then their
// high bytes, so a file's bytes can be loaded into vectors as they are.
import ./field

pub const chunk_size = 64

// One factor's products with each value of each of an element's four nibbles. Table 2n has the low
// bytes for nibble n, and table 2n + 1 the high bytes. A lookup in 16 bytes is a single shuffle.
type Products = [[u8; 16]; 8]

// Multiplying is linear, so the tables for a factor's two bytes add up to those for the factor.
const by_low_byte: List<Products> = List.filled_by(256, byte => list_products(u16(byte)))
const by_high_byte: List<Products> = List.filled_by(256, byte => list_products(u16(byte << 8)))

fn list_products(factor: u16) -> Products {
  var products = [[u8(0); 16]; 8]
  for nibble in 0..4 {
    for value in 0..16 {
      [low, high] = field.multiply(factor, u16(value << (4 * nibble))).le_bytes()
      products[2 * nibble][value] = low
      products[2 * nibble + 1][value] = high
    }
  }

  products
}

// to += from
pub simd fn add(edit to: [u8], from: [u8]) {
  require to.size == from.size

  for at in 0..to.size { to[at] ^= from[at] }
}

inline fn products_of(factor: u16) -> Products {
  of_low = by_low_byte[factor & 255]
  of_high = by_high_byte[factor >> 8]
  var products = [[u8(0); 16]; 8]
  for n in 0..8 {
    for k in 0..16 { products[n][k] = of_low[n][k] ^ of_high[n][k] }
  }

  products
}

// A chunk's low bytes, and its high bytes.
type Chunk = [[u8; 32]; 2]

inline fn load(row: [u8], at: Size) -> Chunk {
  require at + chunk_size <= row.size

  var chunk = [[u8(0); 32]; 2]
  for half in 0..2 {
    for k in 0..32 { chunk[half][k] = row[at + 32 * half + k] }
  }

  chunk
}

inline fn store(edit row: [u8], at: Size, chunk: Chunk) {
  require at + chunk_size <= row.size

  for half in 0..2 {
    for k in 0..32 { row[at + 32 * half + k] = chunk[half][k] }
  }
}

inline fn add_chunk(edit to: Chunk, from: Chunk) {
  for half in 0..2 {
    for k in 0..32 { to[half][k] ^= from[half][k] }
  }
}

inline fn add_product(edit to: Chunk, from: Chunk, products: Products) {
  for half in 0..2 {
    for k in 0..32 {
      to[half][k] ^= products[half][from[0][k] & 15]
        ^ products[2 + half][from[0][k] >> 4]
        ^ products[4 + half][from[1][k] & 15]
        ^ products[6 + half][from[1][k] >> 4]
    }
  }
}

// to += factor * from
pub simd fn add_scaled(edit to: [u8], from: [u8], factor: u16) {
  require to.size == from.size, to.size % chunk_size == 0

  products = products_of(factor)
  var at: Size = 0
  while at + chunk_size <= to.size {
    var sum = load(to, at)
    add_product(edit sum, load(from, at), products)
    store(edit to, at, sum)
    at += chunk_size
  }
}

// first += factor * second, and then second += first
pub simd fn butterfly(edit first: [u8], edit second: [u8], factor: u16) {
  require first.size == second.size, first.size % chunk_size == 0

  products = products_of(factor)
  var at: Size = 0
  while at + chunk_size <= first.size {
    var a = load(first, at), b = load(second, at)
    add_product(edit a, b, products)
    add_chunk(edit b, a)
    store(edit first, at, a)
    store(edit second, at, b)
    at += chunk_size
  }
}

pub simd fn undo_butterfly(edit first: [u8], edit second: [u8], factor: u16) {
  require first.size == second.size, first.size % chunk_size == 0

  products = products_of(factor)
  var at: Size = 0
  while at + chunk_size <= first.size {
    var a = load(first, at), b = load(second, at)
    add_chunk(edit b, a)
    add_product(edit a, b, products)
    store(edit first, at, a)
    store(edit second, at, b)
    at += chunk_size
  }
}
