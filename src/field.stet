// Arithmetic in GF(2^16). An element is a polynomial over GF(2), with a bit for each coefficient,
// modulo x^16 + x^12 + x^3 + x + 1. Adding and subtracting are both `^`.

// How many elements aren't zero. Each of them is a power of x.
const order = 65535

// The build tests each entry.
type Tables { powers: List<u16>, logarithms: List<u16> }
  where powers.size == order
    and logarithms.size == order + 1
    and powers[0] == 1
    and (every n in 0..order { powers[(n + 1) % order] == times_x(powers[n]) })
    and every a in 1..order + 1 { logarithms[a] < order and powers[logarithms[a]] == a }

const tables = Tables { powers: list_powers(), logarithms: list_logarithms() }

fn times_x(a: u16) -> u16 {
  (a <<% 1) ^ (if a >= 0x8000 { 0x100b } else { 0 })
}

fn list_powers() -> List<u16> {
  var list = List.filled(order, u16(1))
  for n in 1..order { list[n] = times_x(list[n - 1]) }
  list
}

fn list_logarithms() -> List<u16> {
  var list = List.filled(order + 1, u16(0))
  for n, element in list_powers() { list[element] = u16(n) }
  list
}

// Returns x to the power n, which may be negative.
pub fn exp(n: Int) -> u16 { tables.powers[n.floor_mod(order)] }

pub fn log(a: u16) -> Int {
  require a != 0

  tables.logarithms[a]
}

pub fn multiply(a: u16, b: u16) -> u16 {
  claim result == product(a, b)

  proof logarithms_add(tables, a, b)
  if a == 0 or b == 0 { 0 } else { exp(log(a) + log(b)) }
}

pub fn inverse(a: u16) -> u16 {
  require a != 0
  claim product(a, result) == 1

  proof powers_multiply(tables, log(a), (-log(a)).floor_mod(order))
  exp(-log(a))
}

// What a product is: long multiplication, by Horner's rule.
pub spec fn product(a: u16, b: u16) -> u16 {
  decreases b

  if b == 0 { 0 } else { shifted(product(a, b >> 1)) ^ by_low_bit(a, b) }
}

spec fn by_low_bit(a: u16, b: u16) -> u16 {
  if b & 1 == 1 { a } else { 0 }
}

// An element times x, modulo the field's polynomial.
spec fn shifted(a: u16) -> u16 {
  wide = u32(a) << 1
  u16.wrap(if wide >> 16 == 1 { wide ^ 0x1100b } else { wide })
}

pub proof fn distributes_on_left(a: u16, b: u16, c: u16) {
  decreases c
  claim product(a ^ b, c) == product(a, c) ^ product(b, c)

  if c != 0 { distributes_on_left(a, b, c >> 1) }
}

pub proof fn distributes_on_right(a: u16, b: u16, c: u16) {
  decreases b + c
  claim product(a, b ^ c) == product(a, b) ^ product(a, c)

  if b != 0 or c != 0 {
    distributes_on_right(a, b >> 1, c >> 1)
    prove (b ^ c) >> 1 == (b >> 1) ^ (c >> 1)
    (x, y) = (product(a, b >> 1), product(a, c >> 1))
    prove shifted(x ^ y) == shifted(x) ^ shifted(y)
    prove by_low_bit(a, b ^ c) == by_low_bit(a, b) ^ by_low_bit(a, c)
    prove product(a, b) == shifted(x) ^ by_low_bit(a, b)
    prove product(a, c) == shifted(y) ^ by_low_bit(a, c)
    prove product(a, b ^ c) == shifted(x ^ y) ^ by_low_bit(a, b ^ c)
  }
}

proof fn shift_commutes(a: u16, b: u16) {
  decreases b
  claim product(shifted(a), b) == shifted(product(a, b))

  if b != 0 { shift_commutes(a, b >> 1) }
}

proof fn small_factors(b: u16) {
  decreases b
  claim product(0, b) == 0 and product(1, b) == b

  if b != 0 { small_factors(b >> 1) }
}

proof fn powers_multiply(known: Tables, m: Int, n: Int) {
  require 0 <= m < order, 0 <= n < order
  claim product(known.powers[m], known.powers[n]) == known.powers[(m + n) % order]

  if m == 0 {
    small_factors(known.powers[n])
  } else {
    powers_multiply(known, m - 1, n)
    prove known.powers[m] == shifted(known.powers[m - 1])
    prove known.powers[(m + n) % order] == shifted(known.powers[(m + n - 1) % order])
    shift_commutes(known.powers[m - 1], known.powers[n])
  }
}

proof fn logarithms_add(known: Tables, a: u16, b: u16) {
  claim product(a, b)
    == if a == 0 or b == 0 {
      0
    } else {
      known.powers[(known.logarithms[a] + known.logarithms[b]) % order]
    }

  if a != 0 and b != 0 {
    powers_multiply(known, known.logarithms[a], known.logarithms[b])
  }
}
