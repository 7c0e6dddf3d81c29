// What the bytes of a record or a file mean, in the words that the claims use. None of this is
// built into the program, and it calls none of the program's code, so a slip there can't change it
// too.
import ./description { Term }
import ./integers { Format }
import ./layout { Field, Layout, Layouts, Place }
import ./parts { FileLayouts, PartLayouts }

part proofs/meaning

// Records lie end to end, and are counted from 0.
pub spec fn record_count(bytes: [u8], size: Size) -> Int {
  if size == 0 { 0 } else { bytes.size / size }
}

pub spec fn record_at(bytes: [u8], size: Size, index: Int) -> [u8] {
  start = min(max(index, 0) * size, bytes.size)
  bytes[start..min(start + size, bytes.size)]
}

pub spec fn is_set(record: [u8], place: Place) -> Bool {
  place.byte < record.size and (record[place.byte] >> place.bit) & 1 == 1
}

// Each bit is worth twice the one before it, and the last one counts against a signed field.
pub spec fn value_of(field: Field, record: [u8]) -> Int { value_from(field, record, 0) }

spec fn value_from(field: Field, record: [u8], bit: Int) -> Int {
  decreases field.places.size - bit

  place = field.places.get(bit) else return 0
  digit = Int(is_set(record, place))
  if field.format.is_signed and bit == field.places.size - 1 { return -digit }
  digit + 2 * value_from(field, record, bit + 1)
}

// There are 2^width numbers that fit. They start at 0, or else half of them are negative.
pub spec fn fits(value: Int, format: Format) -> Bool {
  count = 1 << format.width
  if format.is_signed { -count <= 2 * value < count } else { 0 <= value < count }
}

// Any bit that isn't in a named field is padding.
pub spec fn is_padding(layout: Layout, place: Place) -> Bool {
  every field in layout.fields { not field.places.has(place) }
}

// The fields lie inside the record, and no two of their bits share a place.
pub spec fn is_sound(layout: Layout) -> Bool {
  (every field in layout.fields {
    every place in field.places { place.byte < layout.size }
  }) and are_apart(layout.fields)
}

pub spec fn are_apart(fields: [Field]) -> Bool {
  every i, a in fields {
    every j, b in fields {
      every m, here in a.places {
        every n, there in b.places {
          if here == there { i == j and m == n }
        }
      }
    }
  }
}

// Two layouts of one record, in which the fields correspond in order.
pub spec fn are_paired(from: Layout, to: Layout) -> Bool {
  is_sound(from) and is_sound(to) and from.fields.size == to.fields.size
}

// The field's value is one that its counterpart in `to` can't hold.
pub spec fn is_misfit(from: Layout, to: Layout, record: [u8], index: Int) -> Bool {
  from.fields.get(index) is some(field)
    and to.fields.get(index) is some(new_field)
    and not fits(value_of(field, record), new_field.format)
}

pub spec fn has_misfit(from: Layout, to: Layout, record: [u8]) -> Bool {
  any index in 0..from.fields.size { is_misfit(from, to, record, index) }
}

pub spec fn have_a_misfit(layouts: Layouts, records: [u8]) -> Bool {
  size = layouts.from.size
  any index in 0..record_count(records, size) {
    has_misfit(layouts.from, layouts.to, record_at(records, size, index))
  }
}

pub spec fn has_stray_bits(layout: Layout, record: [u8]) -> Bool {
  any place: Place {
    place.byte < layout.size and is_padding(layout, place) and is_set(record, place)
  }
}

// Every value that fits is the same number in the new record, whose padding is all zeros.
pub spec fn is_converted(from: Layout, to: Layout, record: [u8], new_record: [u8]) -> Bool {
  not has_stray_bits(to, new_record) and every index, field in from.fields {
    to.fields.get(index) is some(new_field)
      and (is_misfit(from, to, record, index)
        or value_of(new_field, new_record) == value_of(field, record))
  }
}

// The output has one record for each of the input's, in order, and nothing else.
pub spec fn are_converted(from: Layout, to: Layout, input: [u8], output: [u8]) -> Bool {
  count = record_count(input, from.size)
  input.size == count * from.size and output.size == count * to.size and every index in 0..count {
    is_converted(from, to, record_at(input, from.size, index), record_at(output, to.size, index))
  }
}

// Which of a conversion's two platforms a file is for.
pub type Side = from | to

pub spec fn layout_on(part: PartLayouts, side: Side) -> Layout {
  if side is :from { part.layouts.from } else { part.layouts.to }
}

// An aligned part starts at the first multiple of its alignment that's at or after `end`.
pub spec fn start_after(end: Int, part: PartLayouts, side: Side) -> Int {
  if part.is_aligned { end + (-end).floor_mod(layout_on(part, side).alignment) } else { end }
}

// A part's gap lies from `gap` up to `start`, and its `count` records from there up to `end`.
// `headers` has an item for it and each part before it, which is that part's bytes if it's one
// record.
pub spec data Extent { gap: Int, start: Int, count: Int, end: Int, headers: [[u8]] }

// Reads a file by its own counts, as far as the part at `index`. Each gap starts where the part
// before it ends. It's none if a term is negative, or the file ends before that part does.
pub spec fn extent_of(parts: [PartLayouts], side: Side, bytes: [u8], index: Int) -> Extent? {
  claim if result is some(extent) { 0 <= extent.gap <= extent.start <= extent.end <= bytes.size }

  if index < 0 {
    return Extent { gap: 0, start: 0, count: 0, end: 0, headers: [] }
  }

  before = try extent_of(parts, side, bytes, index - 1)
  part = try parts.get(index)
  start = start_after(before.end, part, side)
  size = layout_on(part, side).size
  if start > bytes.size { return none }
  count = match part.count {
    :one => 1
    :product(terms) => try product_of(terms, parts, side, before.headers)
    :rest => record_count(bytes[start..], size)
  }

  end = start + count * size
  if end > bytes.size { return none }
  header = if part.count is :one { bytes[start..end] } else { [] }
  Extent { gap: before.end, start, count, end, headers: before.headers + [header] }
}

// How many records the first `count` parts have in all.
pub spec fn records_in(parts: [PartLayouts], side: Side, bytes: [u8], count: Int) -> Int {
  if count <= 0 { return 0 }
  records_in(parts, side, bytes, count - 1)
    + (extent_of(parts, side, bytes, count - 1)?.count else 0)
}

pub spec fn product_of(terms: [Term], parts: [PartLayouts], side: Side, headers: [[u8]]) -> Int? {
  claim if result is some(product) { product >= 0 }

  term = terms.last() else return 1
  value = try value_of_term(term, parts, side, headers)
  if value < 0 { return none }
  value * (try product_of(terms[..terms.size - 1], parts, side, headers))
}

pub spec fn value_of_term(term: Term, parts: [PartLayouts], side: Side, headers: [[u8]]) -> Int? {
  match term {
    :number(number) => number
    :field(part_index, field_index) => {
      field = try layout_on(try parts.get(part_index), side).fields.get(field_index)
      value_of(field, try headers.get(part_index))
    }
  }
}

// If the last part ends at `end`, its filler reaches to the first multiple of the sector's size
// that's at or after that.
pub spec fn filler_end(file: FileLayouts, side: Side, end: Int) -> Int {
  last = file.parts.last() else return end
  if file.is_plain_records { return end }
  end + (-end).floor_mod(layout_on(last, side).platform.sector_bytes)
}

// All that the file has after its last part.
pub spec fn filler_of(parts: [PartLayouts], side: Side, bytes: [u8]) -> [u8] {
  last = extent_of(parts, side, bytes, parts.size - 1) else return []
  bytes[last.end..]
}

// Every byte of the file is in just one record or gap. The filler is the last gap.
pub spec fn is_whole(file: FileLayouts, side: Side, bytes: [u8]) -> Bool {
  extent_of(file.parts, side, bytes, file.parts.size - 1) is some(last)
    and filler_end(file, side, last.end) == bytes.size
}

// However many records the last part was written with before its filler, it's read with that many.
// So no filler is taken for a record, even if only the file's size says where the records end.
pub spec fn has_one_reading(file: FileLayouts, side: Side, bytes: [u8]) -> Bool {
  part = file.parts.last() else return false
  last = extent_of(file.parts, side, bytes, file.parts.size - 1) else return false
  part.count is not :rest or every written: Size {
    end = last.start + written * layout_on(part, side).size
    if filler_end(file, side, end) == bytes.size { last.count == written }
  }
}

// Read by its own counts, the output has the same records in each part as the input, with the same
// values. Its gaps are zeros, and it has nothing else.
pub spec fn is_file_converted(file: FileLayouts, input: [u8], output: [u8]) -> Bool {
  is_whole(file, :from, input)
    and is_whole(file, :to, output)
    and (every byte in filler_of(file.parts, :to, output) { byte == 0 })
    and every index in 0..file.parts.size { is_part_converted(file.parts, input, output, index) }
}

pub spec fn is_part_converted(parts: [PartLayouts], input: [u8], output: [u8], index: Int) -> Bool {
  layouts = parts.get(index)?.layouts else return false
  old_part = extent_of(parts, :from, input, index) else return false
  new_part = extent_of(parts, :to, output, index) else return false
  records = input[old_part.start..old_part.end]
  (every byte in output[new_part.gap..new_part.start] { byte == 0 })
    and not have_a_misfit(layouts, records)
    and are_converted(layouts.from, layouts.to, records, output[new_part.start..new_part.end])
}

// A converted level is a whole number of the new platform's sectors, with less than one of filler.
// Plain records have none.
pub proof fn a_level_fills_its_sectors(file: FileLayouts, input: [u8], output: [u8]) {
  require is_file_converted(file, input, output)

  spec last = file.parts[file.parts.size - 1]
  spec sector = last.layouts.to.platform.sector_bytes
  spec filler = filler_of(file.parts, :to, output)
  claim if file.is_plain_records {
    filler.is_empty()
  } else {
    output.size % sector == 0 and filler.size < sector
  }
}

// Whatever converts a record there and back, no value is refused on the way back, and every named
// field has its old bits. If the padding was zero, so does the whole record.
pub proof fn converting_back_restores_the_fields(
  from: Layout,
  to: Layout,
  record: [u8],
  there: [u8],
  back: [u8],
) {
  require are_paired(from, to), not has_misfit(from, to, record)
  require is_converted(from, to, record, there), is_converted(to, from, there, back)

  claim not has_misfit(to, from, there)
  claim every field in from.fields {
    every place in field.places { is_set(back, place) == is_set(record, place) }
  }

  claim if record.size == from.size
      and back.size == from.size
      and not has_stray_bits(from, record) {
    back == record
  }

  prove every index, field in from.fields { not is_misfit(to, from, there, index) } by {
    a_value_fits_if_its_high_digits_are_spare(field, record, field.format)
  }

  prove every index, field in from.fields {
    every bit, place in field.places { is_set(back, place) == is_set(record, place) }
  } by {
    prove not is_misfit(from, to, record, index) and not is_misfit(to, from, there, index)
    like_digits_make_like_values(field, record, field, back, 0)
    prove digit(field, record, bit) == digit(field, back, bit)
  }

  if record.size == from.size and back.size == from.size and not has_stray_bits(from, record) {
    prove every byte in 0..from.size { back[byte] == record[byte] } by {
      prove every bit in 0..8 {
        is_set(back, Place { byte, bit }) == is_set(record, Place { byte, bit })
      }
    }
  }
}
