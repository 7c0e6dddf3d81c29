fn signed(width: Width) -> Format { Format { width, is_signed: true } }
fn unsigned(width: Width) -> Format { Format { width, is_signed: false } }

// Ranges and values are proved to agree with src/meaning.stet. These tie both to known numbers.
test "ranges" {
  expect (signed(1).lowest(), signed(1).highest()) == (-1, 0)
  expect (signed(8).lowest(), signed(8).highest()) == (-128, 127)
  expect (unsigned(5).lowest(), unsigned(5).highest()) == (0, 31)
  expect signed(64).lowest() == Int.min_value() and signed(64).highest() == Int.max_value()
  expect unsigned(64).highest() == u64.max_value()
}

test "values" {
  expect signed(3).value(0b011) == 3 and signed(3).value(0b100) == -4
  expect unsigned(3).value(0b100) == 4
  expect signed(64).value(u64.max_value()) == -1
  expect unsigned(64).value(u64.max_value()) == u64.max_value()
}

test "a field that keeps its format is only copied" (format: Format) {
  copied = low_bits(format.width)
  expect carry(format, format)
    == Carry { copied, filled_by_sign: 0, must_be_zero: 0, must_match_sign: 0 }
}
