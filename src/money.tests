expect ugx(1_250_000) == "UGX 1,250,000"
expect with_commas(-100_000) == "-100,000"

test "an amount reads back, with or without commas and empty cents" (amount: Amount) {
  expect parse_amount("{amount}") == amount
  expect parse_amount(with_commas(amount)) == amount
  expect parse_amount("{with_commas(amount)}.00") == amount
}

test "an amount is never guessed at or rounded" {
  text =
    each("", ".00", "12,50", "1.000", "1,0000", ",100", "10.50", "-5", "1e6", "9223372036854775808")
  expect parse_amount(text) is none
}

test "half a shilling with a decimal comma isn't read as five hundred" {
  expect parse_amount("0,500") is none
}

test "commas are accepted only where a report would print them" {
  var texts: List<Text> = [""]
  for _ in 0..8 {
    texts = texts.flat_map(text => ["0", "1", ","].map(next => text + next))
    for text in texts {
      if text.contains(",") and parse_amount(text) is some(amount) {
        expect text == with_commas(amount)
      }
    }
  }
}
