test "the lot that expires first is used first" {
  var shelf =
    Shelf([Batch { left: 10 }, Batch { left: 10, expires: 9 }, Batch { left: 10, expires: 2 }])
  expect shelf.draw(0, 15) == 15
  expect shelf.batches.map(batch => batch.left) == [0, 5, 10]
}

test "a lot is good through its expiry date, and no longer" {
  var shelf = Shelf([Batch { left: 10, expires: 2 }, Batch { left: 10, expires: -1 }])
  expect shelf.draw(2, 4) == 4
  expect shelf.draw(3, 4) == 0
}

test "a delivery can't be used before it arrives" {
  var shelf = Shelf([Batch { left: 10, arrives: 3, expires: 5 }, Batch { left: 1 }])
  expect shelf.draw(2, 4) == 1
  expect shelf.draw(3, 4) == 4
}

test "an empty shelf gives nothing" {
  var shelf = Shelf([])
  expect shelf.draw(0, 4) == 0
}

test "only what the owner won't need is lent" {
  var shelf = Shelf([Batch { left: 25 }])
  expect shelf.lend(0, 100, [10, 10, 10]) == 5
  expect shelf.lend(0, 100, [10, 10, 10]) == 0
}

test "stock is lent if a delivery will replace it in time" {
  var shelf = Shelf([Batch { left: 25 }, Batch { left: 100, arrives: 2 }])
  expect shelf.lend(0, 100, [10, 10, 10]) == 15
}

test "an owner that will run short still lends what would expire unused" {
  var shelf = Shelf([Batch { left: 25, expires: 1 }])
  expect shelf.lend(0, 100, [10, 10, 10]) == 15
}
