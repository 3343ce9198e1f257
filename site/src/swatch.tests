test "a swatch has a cell's gold in its low byte, and then its rose, blue and vigor" {
  expect of(Cell(2000, 7600)) == 0xee_0a_c2_33
  expect of(Cell(0, 0, fuel: 0)) == 0x00_ff_00_00
}

test "a form that leads by one molecule still leads in the swatch" {
  expect of(Cell(3999, 4000, fuel: 0)) == 0x00_33_66_65
}
