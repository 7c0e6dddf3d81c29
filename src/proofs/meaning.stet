// What a field's value says about its bits, and the other way around.
part of meaning

// A number's bits go on forever. Past the end of its field, they all repeat its sign.
pub spec fn digit(field: Field, record: [u8], bit: Int) -> Bool {
  if field.places.get(bit) is some(place) {
    is_set(record, place)
  } else {
    is_negative(field, record)
  }
}

pub spec fn is_negative(field: Field, record: [u8]) -> Bool {
  field.format.is_signed and is_set(record, field.places[field.format.width - 1])
}

// The number that the digits from `bit` on stand for.
spec fn upper_value(field: Field, record: [u8], bit: Int) -> Int {
  if bit < field.places.size {
    value_from(field, record, bit)
  } else {
    -Int(is_negative(field, record))
  }
}

proof fn upper_value_has_the_sign(field: Field, record: [u8], bit: Int) {
  require bit >= 0
  decreases 64 - bit

  claim (upper_value(field, record, bit) < 0) == is_negative(field, record)
  claim (-1 <= upper_value(field, record, bit) <= 0)
    == every k in bit..64 { digit(field, record, k) == is_negative(field, record) }

  if bit < 64 { upper_value_has_the_sign(field, record, bit + 1) }
}

proof fn value_splits(field: Field, record: [u8], bit: Int, count: Int) {
  require bit >= 0, 0 <= count <= 64
  decreases count

  claim (-(1 << count) <= upper_value(field, record, bit) < 1 << count)
    == (-1 <= upper_value(field, record, bit + count) <= 0)

  if count > 0 { value_splits(field, record, bit + 1, count - 1) }
}

pub proof fn a_value_fits_if_its_high_digits_are_spare(field: Field, record: [u8], format: Format) {
  claim fits(value_of(field, record), format)
    == ((format.is_signed or not is_negative(field, record))
      and every k in format.width - Int(format.is_signed)..64 {
        digit(field, record, k) == is_negative(field, record)
      })

  spec magnitude = format.width - Int(format.is_signed)
  value_splits(field, record, 0, magnitude)
  upper_value_has_the_sign(field, record, 0)
  upper_value_has_the_sign(field, record, magnitude)
}

pub proof fn like_digits_make_like_values(a: Field, in_a: [u8], b: Field, in_b: [u8], bit: Int) {
  require 0 <= bit <= 64
  decreases 64 - bit

  claim (upper_value(a, in_a, bit) == upper_value(b, in_b, bit))
    == every k in bit..65 { digit(a, in_a, k) == digit(b, in_b, k) }

  if bit < 64 { like_digits_make_like_values(a, in_a, b, in_b, bit + 1) }
}

pub proof fn a_word_of_the_digits_has_the_value(field: Field, record: [u8], word: u64, bit: Int) {
  require 0 <= bit < field.format.width
  require i128(word) < i128(1) << field.format.width
  require every k in 0..field.format.width { has_bit(word, k) == is_set(record, field.places[k]) }
  decreases 64 - bit

  claim value_from(field, record, bit)
    == (word >> bit) - if is_negative(field, record) { 1 << (field.format.width - bit) } else { 0 }

  if bit + 1 < field.format.width {
    a_word_of_the_digits_has_the_value(field, record, word, bit + 1)
    prove word >> bit == Int(has_bit(word, bit)) + 2 * (word >> (bit + 1)) by bits
  } else {
    prove word >> bit == Int(has_bit(word, bit)) by bits
  }
}

pub proof fn an_empty_record_has_no_faults(from: Layout, to: Layout) {
  claim not has_misfit(from, to, []) and not has_stray_bits(from, [])
}
