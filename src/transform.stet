// The additive fast Fourier transform of Lin, Chung and Han ("Novel Polynomial Basis and Its
// Application to Reed-Solomon Erasure Codes", 2014).
//
// The field's elements are numbered, as `point` says. A group is a power of two of consecutive
// numbers, which starts at a multiple of its size. The transform goes between a polynomial's
// coefficients and its values at a group's n points, in n log n steps. It works on n rows that lie
// end to end, and each column is a polynomial of its own.
import ./rows

// A Cantor basis: it starts with 1, and b^2 + b is the element before b. So the polynomial that is
// zero at the first 2^k points takes point(n) to point(n / 2^k), and needs no table.
const basis: [u16; 16] = [
  0x0001, 0x015e, 0x001a, 0x1cf2, 0x169a, 0xbbac, 0xfde2, 0x468a,
  0x0712, 0x1b76, 0xad6c, 0x4640, 0xa79e, 0xf2b4, 0xf77a, 0x7fe2,
]

const points: List<u16> = list_points()

fn list_points() -> List<u16> {
  var list: List<u16> = [0]
  for element in basis { list.append(list.map(earlier => earlier ^ element)) }
  list
}

// Returns the sum of the basis elements that the number's bits select.
pub fn point(number: Int) -> u16 { points[number] }

// Replaces `count` rows of coefficients with the values at the group that starts at `first`.
pub fn evaluate(edit group: [u8], first: Int, count: Int) {
  require count.is_power_of_two(), first % count == 0, group.size % count == 0

  if count == 1 { return }
  (half, middle) = (count / 2, group.size / 2)
  split(edit group, first, count)
  evaluate(edit group[..middle], first, half)
  evaluate(edit group[middle..], first + half, half)
}

// Undoes `evaluate`.
pub fn interpolate(edit group: [u8], first: Int, count: Int) {
  require count.is_power_of_two(), first % count == 0, group.size % count == 0

  if count == 1 { return }
  (half, middle) = (count / 2, group.size / 2)
  interpolate(edit group[..middle], first, half)
  interpolate(edit group[middle..], first + half, half)
  join(edit group, first, count)
}

// Turns a group's polynomial into one for each half, which has the same values there.
pub fn split(edit group: [u8], first: Int, count: Int) {
  require count >= 2

  middle = group.size / 2
  rows.butterfly(edit group[..middle], edit group[middle..], point(first / (count / 2)))
}

// Like `split`, but only makes the polynomial for the half that starts at the point `wanted`, which
// it leaves in the first half of the rows.
pub fn narrow(edit group: [u8], wanted: Int, count: Int) {
  require count >= 2

  middle = group.size / 2
  rows.add_scaled(edit group[..middle], group[middle..], point(wanted / (count / 2)))
}

// Undoes `split`.
pub fn join(edit group: [u8], first: Int, count: Int) {
  require count >= 2

  middle = group.size / 2
  rows.undo_butterfly(edit group[..middle], edit group[middle..], point(first / (count / 2)))
}

// Joins the quarters of a group in pairs, and then its halves.
pub fn join_quarters(edit group: [u8], first: Int, count: Int) {
  require count >= 4

  (half, quarter) = (count / 2, count / 4)
  rows.undo_butterflies(
    edit group,
    point(first / quarter),
    point((first + half) / quarter),
    point(first / half),
  )
}
