test "a stretch is shared among the copies that have its bytes, and empty ones have none" {
  var shares = List<(Size, Size, Size)>()
  Copies([0, 5, 0, 0, 1, 4, 0]).each_share(Stretch { start: 2, end: 9 }, (position, share) => {
    shares.push((position, share.start, share.end))
  })

  expect shares == [(1, 2, 5), (4, 5, 6), (5, 6, 9)]
}

test "bytes have a holder unless they cross a join" {
  copies = Copies([5, 0, 4])
  expect copies.holder(0, 5) == 0 and copies.holder(5, 4) == 2 and copies.holder(4, 2) is none
}
