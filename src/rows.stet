// Vector arithmetic on rows of field elements.
//
// A row is a series of 64-byte chunks. A chunk holds the low bytes of 32 elements and then their
// high bytes, so a file's bytes can be loaded into vectors as they are.
import ./field

pub const chunk_size = 64

// One factor's products with each value of each of an element's four nibbles. Table 2n has the low
// bytes for nibble n, and table 2n + 1 the high bytes. A lookup in 16 bytes is a single shuffle.
type Products = [[u8; 16]; 8]

// Multiplying is linear, so the tables for a factor's two bytes add up to those for the factor.
const by_low_byte: List<Products> = List.filled_by(256, byte => list_products(u16(byte)))
const by_high_byte: List<Products> = List.filled_by(256, byte => list_products(u16(byte << 8)))

fn list_products(factor: u16) -> Products {
  var products = [[u8(0); 16]; 8]
  for nibble in 0..4 {
    for value in 0..16 {
      [low, high] = field.multiply(factor, u16(value << (4 * nibble))).le_bytes()
      products[2 * nibble][value] = low
      products[2 * nibble + 1][value] = high
    }
  }

  products
}

// to += from
pub simd fn add(edit to: [u8], from: [u8]) {
  require to.size == from.size

  for at in 0..to.size { to[at] ^= from[at] }
}

// to += factor * from
pub simd fn add_scaled(edit to: [u8], from: [u8], factor: u16) {
  require to.size == from.size, to.size % chunk_size == 0

  of_low = by_low_byte[factor & 255]
  of_high = by_high_byte[factor >> 8]
  var products = [[u8(0); 16]; 8]
  for n in 0..8 {
    for k in 0..16 { products[n][k] = of_low[n][k] ^ of_high[n][k] }
  }

  var at: Size = 0
  while at + chunk_size <= to.size {
    var low = [u8(0); 32], high = [u8(0); 32]
    for k in 0..32 { low[k] = from[at + k] }
    for k in 0..32 { high[k] = from[at + 32 + k] }
    for half in 0..2 {
      var sum = [u8(0); 32]
      for k in 0..32 { sum[k] = to[at + 32 * half + k] }
      for k in 0..32 {
        sum[k] ^= products[half][low[k] & 15]
          ^ products[2 + half][low[k] >> 4]
          ^ products[4 + half][high[k] & 15]
          ^ products[6 + half][high[k] >> 4]
      }

      for k in 0..32 { to[at + 32 * half + k] = sum[k] }
    }

    at += chunk_size
  }
}
