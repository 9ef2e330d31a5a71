test "a weight is written with no more decimals than it takes" {
  texts = [0, 2_000, 2_500, 2_050, 2_005].map(grams => Kilograms { grams }.text())
  expect texts == ["0", "2", "2,5", "2,05", "2,005"]
}

test "a weight reads back as it was written" (grams: Size) {
  expect Kilograms.read(Kilograms { grams }.text())?.grams == grams
}

test "a weight can't be negative, split a gram or be in doubt" {
  expect Kilograms.read(each("12,5", "12.5", "12,500"))?.grams == 12_500
  expect Kilograms.read(each("-1", "0.0005", "1.250", "1.250,5", "", "heavy")) is none
}
