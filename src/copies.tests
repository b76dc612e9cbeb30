test "a stretch is shared among the copies that have its bytes, and empty ones have none" {
  var shares = List<(Size, Size, Size)>()
  Copies([0, 5, 0, 0, 1, 4, 0]).each_share(Stretch { start: 2, end: 9 }, (position, share) => {
    shares.push((position, share.start, share.end))
  })

  expect shares == [(1, 2, 5), (4, 5, 6), (5, 6, 9)]
}

test "bytes have a holder unless they cross a join" {
  copies = Copies([5, 0, 4])
  expect copies.holder(0, 5) == 0 and copies.holder(5, 4) == 2 and copies.holder(4, 2) is none
}

test "the crossings are just the windows that fit and have no holder" (sizes: List<u8>, size: u8) {
  copies = Copies(sizes.map(each => Size(each % 9)) + [3])
  (window, total) = (Size(size % 12 + 1), copies.total_size())
  stretches = copies.crossings(Stretch { start: 1, end: total - 1 }, window)
  for at in 0..total {
    is_crossing = 1 <= at < total - 1 and at + window <= total and copies.holder(at, window) is none
    expect stretches.count(stretch => stretch.start <= at < stretch.end)
      == if is_crossing { 1 } else { 0 }
  }
}
