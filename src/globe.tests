test "addresses run from the north pole, through the strips, to the south pole" {
  globe = Globe { size: 3 }
  expect globe.cell_count() == 92
  expect globe.cell(0) == globe.north_pole()
  expect globe.cell(1) == Cell { strip: 0, at: Point { x: 0, y: 1 } }
  expect globe.cell(18) == Cell { strip: 0, at: Point { x: 5, y: 3 } }
  expect globe.cell(19) == Cell { strip: 1, at: Point { x: 0, y: 1 } }
  expect globe.cell(91) == globe.south_pole()
  expect globe.cell(each(-1, 92, Int.max_value(), Int.min_value())) is none
}

test "the largest size is the last whose addresses fit" {
  globe = Globe { size: max_size }
  address = globe.cell_count() - each(1, 2)
  expect globe.cell(address).map(cell => globe.address(cell)) == address
  expect ((max_size + 1) * (max_size + 1)).checked_mul(10) is none
}
