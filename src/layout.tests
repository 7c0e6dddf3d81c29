import ./description { Shape }

const little = Platform {
  name: "p",
  byte_order: :little,
  bit_order: :low_first,
  word_bits: 16,
  may_straddle: false,
  max_align: 4,
  int_bits: 32,
  long_bits: 32,
  is_plain_char_signed: true,
  is_plain_bit_field_signed: true,
  shares_words: false,
  sector_bytes: 1,
}

fn member(type_bits: WordBits, width: Size? = none, name: Text? = "x") -> Member {
  Member { name, line: 7, shape: Shape { sign: :unsigned, size: :fixed(type_bits), width } }
}

// Draws each byte from its high bit. The fields are a, b, c…, with the top bit of each in capitals.
fn sketch(platform: Platform, members: List<Member>) -> Text {
  layout = lay_out(Record { name: "R", members }, platform)
  var bytes = List.filled(layout.size, copy "........".bytes)
  for index, field in layout.fields {
    for bit, place in field.places {
      first_letter: u8 = if bit == field.format.width - 1 { 'A' } else { 'a' }
      bytes[place.byte][7 - place.bit] = first_letter + u8(index)
    }
  }

  bytes.map(byte => byte.utf8_lossy()).join(" ")
}

test "bit order and byte order are separate rules" {
  members: List<Member> = [member(16, 3), member(16, 7)]
  big = Platform { ..little, byte_order: :big }
  expect sketch(little, members) == "bbbbbAaa ......Bb"
  expect sketch(big, members) == "......Bb bbbbbAaa"
  expect sketch(Platform { ..little, bit_order: :high_first }, members) == "bb...... AaaBbbbb"
  expect sketch(Platform { ..big, bit_order: :high_first }, members) == "AaaBbbbb bb......"
}

test "a field that doesn't fit starts a new word, unless it may straddle" {
  members: List<Member> = [member(16, 13), member(16, 5)]
  straddling = Platform { ..little, may_straddle: true }
  expect sketch(little, members) == "aaaaaaaa ...Aaaaa ...Bbbbb ........"
  expect sketch(straddling, members) == "aaaaaaaa bbbAaaaa ......Bb ........"
  expect sketch(Platform { ..straddling, bit_order: :high_first }, members)
    == "aaaaaBbb Aaaaaaaa ........ bb......"
}

test "words and the record's size are aligned, up to the platform's limit" {
  members: List<Member> = [member(8), member(32), member(8)]
  expect lay_out(Record { name: "R", members }, little).size == 12
  expect sketch(Platform { ..little, max_align: 2 }, members)
    == "Aaaaaaaa ........ bbbbbbbb bbbbbbbb bbbbbbbb Bbbbbbbb Cccccccc ........"
}

test "with declared words, a type of another size starts a new word" {
  expect sketch(Platform { ..little, word_bits: none }, [member(8, 2), member(8, 2), member(16, 2)])
    == "....BbAa ........ ......Cc ........"
}

test "unnamed members are padding, and a width of 0 ends the word" {
  members: List<Member> = [member(8, 2, none), member(8, 2), member(8, 0, none), member(8, 1)]
  expect sketch(little, members) == "....Aa.. ........ .......B ........"
  expect lay_out(Record { name: "R", members }, little).padding() == [0xf3, 0xff, 0xfe, 0xff]
}

test "a width of 0 moves on to where a word of its own type would start" {
  members: List<Member> = [member(8, 3), member(32, 0, none), member(8, 3)]
  expect sketch(Platform { ..little, word_bits: none }, members)
    == ".....Aaa ........ ........ ........ .....Bbb ........ ........ ........"
}

test "a width of 0 only aligns directly after a bit field, and its word takes no room" {
  declared = Platform { ..little, word_bits: none }
  zero = member(32, 0, none)
  expect sketch(declared, [member(8, 8), zero]) == "Aaaaaaaa ........ ........ ........"
  expect sketch(declared, [zero, member(8), zero, member(8, 1)]) == "Aaaaaaaa .......B"
  expect sketch(declared, [member(8, 1), member(8, 0, none), zero, member(8, 1)])
    == ".......A .......B"
  expect sketch(little, [member(8, 1), zero, member(8)]) == ".......A ........ Bbbbbbbb ........"
}

const sharing = Platform { ..little, word_bits: none, shares_words: true }

test "with shared words, a bit field starts at the next free bit, whatever came before it" {
  members: List<Member> = [member(8), member(32, 10), member(8, 3)]
  expect sketch(sharing, members) == "Aaaaaaaa bbbbbbbb ...CccBb ........"
  expect sketch(Platform { ..sharing, byte_order: :big, bit_order: :high_first }, members)
    == "Aaaaaaaa Bbbbbbbb bbCcc... ........"
}

test "with shared words, a bit field stays in an aligned stretch, unless it may straddle" {
  members: List<Member> = [member(8), member(16, 9)]
  expect sketch(sharing, [member(8), member(16, 8)]) == "Aaaaaaaa Bbbbbbbb"
  expect sketch(sharing, members) == "Aaaaaaaa ........ bbbbbbbb .......B"
  expect sketch(Platform { ..sharing, may_straddle: true }, members)
    == "Aaaaaaaa bbbbbbbb .......B ........"

  // Here the stretch starts at byte 1, and may reach past the end of the record.
  expect sketch(Platform { ..sharing, max_align: 1 }, members) == "Aaaaaaaa bbbbbbbb .......B"
  expect sketch(Platform { ..sharing, max_align: 1 }, [member(32, 3)]) == ".....Aaa"
}

test "with shared words, an ordinary member is aligned, even inside a bit field's stretch" {
  expect sketch(sharing, [member(32, 3), member(16)]) == ".....Aaa ........ bbbbbbbb Bbbbbbbb"
}

test "with shared words, unnamed members take room, but don't align the record" {
  zero = member(32, 0, none)
  expect sketch(sharing, [member(8), member(32, 9, none)]) == "Aaaaaaaa ........ ........"
  expect sketch(sharing, [zero, member(8), zero]) == "Aaaaaaaa ........ ........ ........"
  expect sketch(sharing, [member(8), member(16, 0, none), member(8)])
    == "Aaaaaaaa ........ Bbbbbbbb"
}

test "the platform chooses the sign of plain chars and bit fields" {
  char = Shape { sign: :plain, size: :fixed(8), width: none }
  int = Shape { ..char, size: :int }
  shapes = [char, int, Shape { ..char, width: 3 }, Shape { ..int, width: 3 }]
  unsigned_chars = Platform { ..little, is_plain_char_signed: false }
  unsigned_fields = Platform { ..little, is_plain_bit_field_signed: false }
  expect shapes.all(shape => little.is_signed(shape))
  expect shapes.map(shape => unsigned_chars.is_signed(shape)) == [false, true, false, true]
  expect shapes.map(shape => unsigned_fields.is_signed(shape)) == [true, true, false, false]
}

test "a field that's wider than its type or its word is refused" {
  expect sketch(each(little, sharing), [member(8, 9)]) fails BadMember {
    line: 7,
    problem: "x is too wide on p: its type has only 8 bits",
  }

  expect sketch(little, [member(32, 17)]) fails BadMember {
    line: 7,
    problem: "x is too wide on p: it can't straddle words of 16 bits",
  }
}
