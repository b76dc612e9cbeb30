// Slow and obvious versions of the arithmetic, which share nothing with the code that they check.

// Long multiplication, and then long division by the field's polynomial.
pub fn multiply(a: u16, b: u16) -> u16 {
  var product = u32(0)
  for bit in 0..16 {
    if (b >> bit) & 1 == 1 { product ^= u32(a) << bit }
  }

  for bit in reverse 0..15 {
    if (product >> (16 + bit)) & 1 == 1 { product ^= u32(0x1100b) << bit }
  }

  u16(product)
}

// Returns to + factor * from, an element at a time.
pub fn add_scaled(to: [u8], from: [u8], factor: u16) -> List<u8> {
  var sum = copy to
  for chunk in 0..to.size by 64 {
    for at in chunk..chunk + 32 {
      product = multiply(u16(from[at]) + 256 * u16(from[at + 32]), factor)
      sum[at] ^= u8(product % 256)
      sum[at + 32] ^= u8(product / 256)
    }
  }

  sum
}
