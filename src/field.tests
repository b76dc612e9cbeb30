import ./plain

test "multiplying matches long multiplication" (a: u16, b: u16) {
  expect multiply(a, b) == plain.multiply(a, b)
}

test "every element but zero has an inverse" {
  for a in 1..=65535 { expect plain.multiply(u16(a), inverse(u16(a))) == 1 }
}
