// Says in words what's wrong with the records that the engine flagged.
import io
import ./engine { Suspects }
import ./integers { Format }
import ./layout { Field, Layout }
import ./meaning { is_set, value_of }
import ./printer { Counter, Printer }

pub data Tally { records: Int = 0, misfit_values: Int = 0, records_with_stray_bits: Int = 0 }

// `label` and `limits` are the parts of a finding that are the same for every record.
type PaddedByte { at: Size, mask: u8, label: Text }
type NarrowedField { field: Field, new_format: Format, limits: Text }

const span_bytes = 256

pub type Reporter {
  pub readonly tally: Tally = Tally {},
  record_name: Text,
  record_size: Size,
  padded_bytes: List<PaddedByte>,
  span_padding: List<u8>,  // the padding bits of a *span*, which is some records in a row
  narrowed_fields: List<NarrowedField>,
  printer: Printer,
  line: Text = "",
}

pub fn Reporter.new(record_name: Str, from: Layout, to: Layout, take printer: Printer) -> Reporter {
  var padded_bytes = List<PaddedByte>(), narrowed_fields = List<NarrowedField>()
  padding = from.padding()
  for at, mask in padding {
    if mask != 0 {
      padded_bytes.push(PaddedByte { at, mask, label: " in byte {at}" })
    }
  }

  for index, field in from.fields {
    new_format = to.fields[index].format
    if field.format.fits_in(new_format) { continue }
    limits = "{to.platform.name} holds only {new_format.lowest()} to {new_format.highest()}"
    narrowed_fields.push(NarrowedField { field, new_format, limits })
  }

  span_padding = List.filled_by(span_bytes.round_up(from.size), at => padding[at % from.size])
  Reporter {
    record_name,
    record_size: from.size,
    padded_bytes,
    span_padding,
    narrowed_fields,
    printer,
  }
}

// Prints a line for each finding in a batch, and adds its `batch_records` to the tally. Only
// the suspects are read from `records`.
pub fn Reporter.report(
  edit self,
  records: [u8],
  batch_records: Size,
  suspects: [Suspects],
  print: fn([u8]) fails io.Error,
) {
  size = @record_size
  for run in suspects {
    // Each group before `explained` has had the kind of finding that it was flagged for.
    var index = run.first, explained = run.first
    while index < run.end {
      rest = records[index * size..run.end * size]
      number = @tally.records + index
      has_misfit = run.has_misfits and @report_misfits(rest[..size], number, print)
      count = if run.has_misfits { 1 } else { @count_alike(rest) }
      has_stray_bits = @report_stray_bits(rest[..size], number, count, print)
      is_explained = if run.has_misfits { has_misfit } else { has_stray_bits }
      if is_explained and index < explained + run.group_records {
        explained = (index + count).round_up(run.group_records)
      }

      index += count
    }

    if explained < run.end { panic("the engine flagged a sound group") }
  }

  @printer.flush(print)
  @tally.records += batch_records
}

// Returns whether any of the record's values doesn't fit.
fn Reporter.report_misfits(
  edit self,
  record: [u8],
  number: Int,
  print: fn([u8]) fails io.Error,
) -> Bool {
  var is_found = false
  for narrowed in @narrowed_fields {
    value = read_value(narrowed.field, record)
    if narrowed.new_format.holds(value) { continue }
    _ = start_line(edit @line, @record_name, number, @record_size)
    @line.add("{narrowed.field.name} is {value}, but {narrowed.limits}\n")
    @printer.add(@line, print)
    @tally.misfit_values += 1
    is_found = true
  }

  is_found
}

fn read_value(field: Field, record: [u8]) -> i128 {
  claim result == value_of(field, record)

  var bits: u64 = 0
  for bit, place in field.places {
    invariant i128(bits) < i128(1) << bit
    invariant every k in 0..bit { has_bit(bits, k) == is_set(record, field.places[k]) }

    bits |= u64((record[place.byte] >> place.bit) & 1) << bit
  }

  proof meaning.a_word_of_the_digits_has_the_value(field, record, bits, 0)
  field.format.value(bits)
}

// Returns how many records in a row, from the first, have the same bits in their padding. Once a
// span of them has, it goes on a whole span at a time.
fn Reporter.count_alike(self, records: [u8]) -> Size {
  size = @record_size
  span = @span_padding.size
  var end = size
  while end < records.size
      and @padded_bytes.all(b => (records[end + b.at] ^ records[b.at]) & b.mask == 0) {
    end += size
    if end == span { end = end_of_alike_spans(@span_padding, records) }
  }

  end / size
}

simd fn end_of_alike_spans(padding: [u8], records: [u8]) -> Size {
  first = records[..padding.size]
  var end = padding.size
  while records.slice(end, end + padding.size) is some(next) {
    var changed: u8 = 0
    for at in 0..padding.size { changed |= (first[at] ^ next[at]) & padding[at] }
    if changed != 0 { break }
    end += padding.size
  }

  end
}

// Reports `count` records that have the same padding as this one, and returns whether it's nonzero.
fn Reporter.report_stray_bits(
  edit self,
  record: [u8],
  first_number: Int,
  count: Size,
  print: fn([u8]) fails io.Error,
) -> Bool {
  if @padded_bytes.all(byte => record[byte.at] & byte.mask == 0) { return false }

  var done = 0
  while done < count {
    counters = start_line(edit @line, @record_name, first_number + done, @record_size)
    describe_padding(edit @line, @padded_bytes, record)
    done += @printer.add_copies(@line, counters, count - done, print)
  }

  @tally.records_with_stray_bits += count
  true
}

// Returns the two numbers in the line that go up from one record to the next.
fn start_line(edit line: Text, record_name: Str, number: Int, record_size: Size) -> [Counter; 2] {
  offset = number * record_size
  line.clear()
  line.add("{record_name}[{number}")
  number_end = line.size
  line.add("] at offset {offset}")
  offset_end = line.size
  line.add(": ")
  [
    Counter { end: number_end, value: number, step: 1 },
    Counter { end: offset_end, value: offset, step: record_size },
  ]
}

const hex_bytes: List<Text> = List.filled_by(256, byte => "0x{byte.hex(2)}")

fn describe_padding(edit line: Text, padded_bytes: [PaddedByte], record: [u8]) {
  var is_first = true
  for byte in padded_bytes {
    stray = record[byte.at] & byte.mask
    if stray == 0 { continue }
    if is_first { line.add("padding has ") } else { line.add(", ") }
    line.add("{hex_bytes[Int(stray)]}{byte.label}")
    is_first = false
  }

  line.add("\n")
}
