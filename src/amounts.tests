// The claims would also hold if windows were kept from more of a label than they need be.
test "windows are kept only from what may be an amount" {
  expect look_ahead("Aqua，PEG-40, Å 1,2-Hexanediol", 0) is none
  text = "PEG-40 Oil (0,5 %), Aqua ７０％"
  expect look_ahead(text, 0) == Lookout { start: 12, sign: 16 }
  expect look_ahead(text, 17) == Lookout { start: 25, sign: 33 }
  expect look_ahead(text, 34) is none
}
