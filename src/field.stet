// Arithmetic in GF(2^16). An element is a polynomial over GF(2), with a bit for each coefficient,
// modulo x^16 + x^12 + x^3 + x + 1. Adding and subtracting are both `^`.

// How many elements aren't zero. Each of them is a power of x.
const order = 65535

const powers: List<u16> = list_powers()
const logarithms: List<u16> = list_logarithms()

fn times_x(a: u16) -> u16 {
  (a <<% 1) ^ (if a >= 0x8000 { 0x100b } else { 0 })
}

fn list_powers() -> List<u16> {
  var list = List.filled(order, u16(1))
  for n in 1..order { list[n] = times_x(list[n - 1]) }
  list
}

fn list_logarithms() -> List<u16> {
  var list = List.filled(order + 1, u16(0))
  for n, element in powers { list[element] = u16(n) }
  list
}

// Returns x to the power n, which may be negative.
pub fn exp(n: Int) -> u16 { powers[n.floor_mod(order)] }

pub fn log(a: u16) -> Int {
  require a != 0

  logarithms[a]
}

pub fn multiply(a: u16, b: u16) -> u16 {
  if a == 0 or b == 0 { 0 } else { exp(log(a) + log(b)) }
}

pub fn inverse(a: u16) -> u16 {
  require a != 0

  exp(-log(a))
}
