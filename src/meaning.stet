// What a record's bytes mean, in the words that the claims use. None of this is built into the
// program, and it calls none of the program's code, so a slip there can't change it too.
import ./integers { Format }
import ./layout { Field, Layout, Layouts, Place }

part proofs/meaning

// Records lie end to end, and are counted from 0.
pub spec fn record_count(bytes: [u8], size: Size) -> Int {
  if size == 0 { 0 } else { bytes.size / size }
}

pub spec fn record_at(bytes: [u8], size: Size, index: Int) -> [u8] {
  start = min(max(index, 0) * size, bytes.size)
  bytes[start..min(start + size, bytes.size)]
}

pub spec fn is_set(record: [u8], place: Place) -> Bool {
  place.byte < record.size and (record[place.byte] >> place.bit) & 1 == 1
}

// Each bit is worth twice the one before it, and the last one counts against a signed field.
pub spec fn value_of(field: Field, record: [u8]) -> Int { value_from(field, record, 0) }

spec fn value_from(field: Field, record: [u8], bit: Int) -> Int {
  decreases field.places.size - bit

  place = field.places.get(bit) else return 0
  digit = Int(is_set(record, place))
  if field.format.is_signed and bit == field.places.size - 1 { return -digit }
  digit + 2 * value_from(field, record, bit + 1)
}

// There are 2^width numbers that fit. They start at 0, or else half of them are negative.
pub spec fn fits(value: Int, format: Format) -> Bool {
  count = 1 << format.width
  if format.is_signed { -count <= 2 * value < count } else { 0 <= value < count }
}

// Any bit that isn't in a named field is padding.
pub spec fn is_padding(layout: Layout, place: Place) -> Bool {
  every field in layout.fields { not field.places.has(place) }
}

// The fields lie inside the record, and no two of their bits share a place.
pub spec fn is_sound(layout: Layout) -> Bool {
  (every field in layout.fields {
    every place in field.places { place.byte < layout.size }
  }) and are_apart(layout.fields)
}

pub spec fn are_apart(fields: [Field]) -> Bool {
  every i, a in fields {
    every j, b in fields {
      every m, here in a.places {
        every n, there in b.places {
          if here == there { i == j and m == n }
        }
      }
    }
  }
}

// Two layouts of one record, in which the fields correspond in order.
pub spec fn are_paired(from: Layout, to: Layout) -> Bool {
  is_sound(from) and is_sound(to) and from.fields.size == to.fields.size
}

// The field's value is one that its counterpart in `to` can't hold.
pub spec fn is_misfit(from: Layout, to: Layout, record: [u8], index: Int) -> Bool {
  from.fields.get(index) is some(field)
    and to.fields.get(index) is some(new_field)
    and not fits(value_of(field, record), new_field.format)
}

pub spec fn has_misfit(from: Layout, to: Layout, record: [u8]) -> Bool {
  any index in 0..from.fields.size { is_misfit(from, to, record, index) }
}

pub spec fn have_a_misfit(layouts: Layouts, records: [u8]) -> Bool {
  size = layouts.from.size
  any index in 0..record_count(records, size) {
    has_misfit(layouts.from, layouts.to, record_at(records, size, index))
  }
}

pub spec fn has_stray_bits(layout: Layout, record: [u8]) -> Bool {
  any place: Place {
    place.byte < layout.size and is_padding(layout, place) and is_set(record, place)
  }
}

// Every value that fits is the same number in the new record, whose padding is all zeros.
pub spec fn is_converted(from: Layout, to: Layout, record: [u8], new_record: [u8]) -> Bool {
  not has_stray_bits(to, new_record) and every index, field in from.fields {
    to.fields.get(index) is some(new_field)
      and (is_misfit(from, to, record, index)
        or value_of(new_field, new_record) == value_of(field, record))
  }
}

// The output has one record for each of the input's, in order, and nothing else.
pub spec fn are_converted(from: Layout, to: Layout, input: [u8], output: [u8]) -> Bool {
  count = record_count(input, from.size)
  input.size == count * from.size and output.size == count * to.size and every index in 0..count {
    is_converted(from, to, record_at(input, from.size, index), record_at(output, to.size, index))
  }
}

// Whatever converts a record there and back, no value is refused on the way back, and every named
// field has its old bits. If the padding was zero, so does the whole record.
pub proof fn converting_back_restores_the_fields(
  from: Layout,
  to: Layout,
  record: [u8],
  there: [u8],
  back: [u8],
) {
  require are_paired(from, to), not has_misfit(from, to, record)
  require is_converted(from, to, record, there), is_converted(to, from, there, back)

  claim not has_misfit(to, from, there)
  claim every field in from.fields {
    every place in field.places { is_set(back, place) == is_set(record, place) }
  }

  claim if record.size == from.size
      and back.size == from.size
      and not has_stray_bits(from, record) {
    back == record
  }

  prove every index, field in from.fields { not is_misfit(to, from, there, index) } by {
    a_value_fits_if_its_high_digits_are_spare(field, record, field.format)
  }

  prove every index, field in from.fields {
    every bit, place in field.places { is_set(back, place) == is_set(record, place) }
  } by {
    prove not is_misfit(from, to, record, index) and not is_misfit(to, from, there, index)
    like_digits_make_like_values(field, record, field, back, 0)
    prove digit(field, record, bit) == digit(field, back, bit)
  }

  if record.size == from.size and back.size == from.size and not has_stray_bits(from, record) {
    prove every byte in 0..from.size { back[byte] == record[byte] } by {
      prove every bit in 0..8 {
        is_set(back, Place { byte, bit }) == is_set(record, Place { byte, bit })
      }
    }
  }
}
