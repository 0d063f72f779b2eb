const gloves = Packs { per_box: 100, per_case: 1000 }

test "boxes and cases become single items" {
  expect gloves.singles(7, :each) == 7
  expect gloves.singles(7, :box) == 700
  expect gloves.singles(7, :case) == 7000
}

test "a pack of unknown size is refused" {
  expect Packs { per_box: 10 }.singles(1, :case) fails CountError.no_pack_size(:case)
}

test "a count that's too large is refused" {
  most = 1_000_000_000_000
  expect gloves.singles(most, :each) == most
  expect gloves.singles(most, :box) fails CountError.too_many
  expect Packs { per_box: most }.singles(most, :box) fails CountError.too_many
  expect add(most, 1) fails CountError.too_many
}
