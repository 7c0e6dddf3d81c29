// Says in words what's wrong with the records that the engine flagged.
import io
import ./engine { Suspects, cover_the_faults }
import ./integers { Format }
import ./layout { Field, Layouts, read_value }
import ./meaning { record_at, value_of }
import ./printer { Counter, Printer }
import ./wording { Findings, findings_in, heading, like_strays, misfits_in, no_findings }

part proofs/findings

pub data Tally {
  records: Int = 0,
  misfit_values: Int = 0,
  records_with_stray_bits: Int = 0,
  gaps_with_stray_bits: Int = 0,
}

pub spec fn Tally.with_text(self, text: [u8]) -> Findings {
  Findings {
    text,
    misfit_values: @misfit_values,
    records_with_stray_bits: @records_with_stray_bits,
    gaps_with_stray_bits: @gaps_with_stray_bits,
  }
}

// `label` and `limits` are the parts of a finding that are the same for every record.
type PaddedByte { at: Size, mask: u8, label: Text }
type NarrowedField { field: Field, new_format: Format, limits: Text }

const span_bytes = 256

pub type Reporter {
  pub readonly tally: Tally = Tally {},
  pub readonly origin: Size,  // the offset of record 0 in the whole file
  name: Text,
  record_size: Size,
  padded_bytes: List<PaddedByte>,
  span_padding: List<u8>,  // the padding bits of a *span*, which is some records in a row
  narrowed_fields: List<NarrowedField>,
  pub readonly printer: Printer,
  line: Text = "",
  pub readonly layouts: ProofOnly<Layouts>,
}
  claim @tally.records >= 0 and @tally.misfit_values >= 0
  claim @name == @layouts.name and @record_size == @layouts.from.size
  claim are_narrowed_in(@narrowed_fields, @layouts, @origin)
  claim are_padded_in(@padded_bytes, @layouts.from)
  claim is_span_of(@span_padding, @padded_bytes, @record_size)

// What it has found so far, and how much of that it has printed.
pub spec fn Reporter.found(self) -> Findings { @tally.with_text(@printer.text()) }

pub spec fn Reporter.printed(self) -> [u8] { @printer.sent }

pub fn Reporter.new(layouts: Layouts, origin: Size, take printer: Printer) -> Reporter {
  claim identical(result.layouts, layouts) and result.origin == origin and result.tally.records == 0
  claim result.found() == Findings { ..no_findings(), text: printer.text() }
    and result.printed() == printer.sent

  Layouts { name, from, to } = layouts
  var padded_bytes = List<PaddedByte>(), narrowed_fields = List<NarrowedField>()
  padding = from.padding()
  for at, mask in padding {
    invariant are_picked_from(padded_bytes, padding, at)
    invariant every record: List<u8> {
      listed_strays(padded_bytes, record) == wording.stray_list(from, record, at)
    }

    prove every record: List<u8> {
      wording.stray_bits(from, record, at) == (record.get(at) else 0) & mask
    } by {
      wording.a_mask_picks_the_stray_bits(from, padding, record, at)
    }

    if mask != 0 {
      padded_bytes.push(PaddedByte { at, mask, label: " in byte {at}" })
    }
  }

  for index, field in from.fields {
    invariant list_the_misfits(narrowed_fields, layouts, origin, index)

    prove every record: List<u8> { meaning.fits(value_of(field, record), field.format) } by {
      meaning.a_value_fits_if_its_high_digits_are_spare(field, record, field.format)
    }

    new_format = to.fields[index].format
    if field.format.fits_in(new_format) { continue }
    limits = "{to.platform.name} holds only {new_format.lowest()} to {new_format.highest()}"
    narrowed_fields.push(NarrowedField { field, new_format, limits })
  }

  span_padding = List.filled_by(span_bytes.round_up(from.size), at => padding[at % from.size])
  proof picked_bytes_are_the_padding(padded_bytes, padding, from)
  Reporter {
    origin,
    name,
    record_size: from.size,
    padded_bytes,
    span_padding,
    narrowed_fields,
    printer,
    layouts: proof_only(layouts),
  }
}

// The engine found these suspects in this input, and `records` has it if there are any.
pub spec fn is_batch(
  layouts: Layouts,
  input: [u8],
  records: [u8],
  count: Int,
  suspects: [Suspects],
) -> Bool {
  layouts.from.size > 0
    and input.size == count * layouts.from.size
    and (suspects.is_empty() or records == input)
    and cover_the_faults(suspects, layouts.from, layouts.to, input)
}

// Prints a line for each finding in a batch, and adds its `batch_records` to the tally. Only
// the suspects are read from `records`.
pub fn Reporter.report(
  edit self,
  records: [u8],
  batch_records: Size,
  suspects: [Suspects],
  print: fn([u8]) fails io.Error,
) {
  claim identical(@layouts, old @layouts) and @origin == old @origin
  claim if succeeds {
    @tally.records == old @tally.records + batch_records and @printed() == @found().text
  }

  claim every input: List<u8> {
    if succeeds and is_batch(@layouts, input, records, batch_records, suspects) {
      @found() == (old self).found()
        .plus(findings_in(@layouts, @origin, input, old @tally.records, batch_records))
    }
  }

  size = @record_size
  for run_number, run in suspects {
    invariant every input: List<u8> {
      if is_batch(@layouts, input, records, batch_records, suspects) {
        @has_reported(old self, input, end_of(suspects, run_number))
      }
    }

    prove every input: List<u8> {
      if is_batch(@layouts, input, records, batch_records, suspects) {
        @has_reported(old self, input, run.first)
      }
    } by {
      unflagged_records_have_no_findings(
        @layouts, @origin, input, suspects, @tally.records, run_number,
      )
    }

    // Each group before `explained` has had the kind of finding that it was flagged for.
    var index = run.first, explained = run.first
    while index < run.end {
      invariant every input: List<u8> {
        if is_batch(@layouts, input, records, batch_records, suspects) {
          index <= run.end and @has_reported(old self, input, index)
        }
      }

      spec before = @found()
      rest = records[index * size..run.end * size]
      number = @tally.records + index
      has_misfit = run.has_misfits and @report_misfits(rest[..size], number, print)
      count = if run.has_misfits { 1 } else { @count_alike(rest) }
      has_stray_bits = @report_stray_bits(rest[..size], number, count, print)
      prove every input: List<u8> {
        if is_batch(@layouts, input, records, batch_records, suspects) {
          index + count <= run.end and @has_reported(old self, input, index + count)
        }
      } by {
        prove rest[..size] == record_at(input, size, index)
        a_run_has_its_findings(
          @layouts, @origin, input, suspects, @tally.records, run_number, index, count,
        )
        prove @found()
          == before
            .plus(misfits_in(@layouts, @origin, rest[..size], number, @layouts.from.fields.size))
            .plus(like_strays(@layouts, @origin, rest[..size], number, count))
      }

      is_explained = if run.has_misfits { has_misfit } else { has_stray_bits }
      if is_explained and index < explained + run.group_records {
        explained = (index + count).round_up(run.group_records)
      }

      index += count
    }

    if explained < run.end { panic("the engine flagged a sound group") }
  }

  prove every input: List<u8> {
    if is_batch(@layouts, input, records, batch_records, suspects) {
      @has_reported(old self, input, batch_records)
    }
  } by {
    unflagged_records_have_no_findings(
      @layouts, @origin, input, suspects, @tally.records, suspects.size,
    )
  }

  @printer.flush(print)
  @tally.records += batch_records
}

// Returns whether any of the record's values doesn't fit.
fn Reporter.report_misfits(
  edit self,
  record: [u8],
  number: Int,
  print: fn([u8]) fails io.Error,
) -> Bool {
  claim @is_same_batch(old self)
  claim if succeeds {
    @found() == (old self).found()
      .plus(misfits_in(@layouts, @origin, record, number, @layouts.from.fields.size))
  }

  var is_found = false
  for index, narrowed in @narrowed_fields {
    invariant @found() == (old self).found()
      .plus(listed_misfits(@narrowed_fields[..index], @layouts, @origin, record, number))

    value = read_value(narrowed.field, record)
    if narrowed.new_format.holds(value) { continue }
    _ = start_line(edit @line, @name, @origin, number, @record_size)
    @line.add("{narrowed.field.name} is {value}, but {narrowed.limits}\n")
    @printer.add(@line, print)
    @tally.misfit_values += 1
    is_found = true
  }

  is_found
}

// Returns how many records in a row, from the first, have the same bits in their padding. Once a
// span of them has, it goes on a whole span at a time.
fn Reporter.count_alike(self, records: [u8]) -> Size {
  proved require @record_size > 0, records.size >= @record_size, records.size % @record_size == 0
  claim result >= 1 and result * @record_size <= records.size
  claim every index in 0..result {
    wording.have_like_padding(
      @layouts.from,
      records[..@record_size],
      record_at(records, @record_size, index),
    )
  }

  size = @record_size
  span = @span_padding.size
  var end = size
  while end < records.size
      and @padded_bytes.all(b => (records[end + b.at] ^ records[b.at]) & b.mask == 0) {
    invariant size <= end <= records.size
      and end % size == 0
      and are_alike(@padded_bytes, size, records, end)

    proof a_like_record_is_added(@padded_bytes, size, records, end)
    end += size
    if end == span {
      end = end_of_alike_spans(@span_padding, records)
      proof like_spans_have_like_records(@padded_bytes, size, @span_padding, records, end)
    }
  }

  proof like_bytes_are_like_padding(@padded_bytes, @layouts.from, records, end)
  end / size
}

simd fn end_of_alike_spans(padding: [u8], records: [u8]) -> Size {
  proved require padding.size > 0
  claim are_like_spans(padding, records, result)

  first = records[..padding.size]
  var end = padding.size
  while records.slice(end, end + padding.size) is some(next) {
    decreases records.size - end

    var changed: u8 = 0
    for at in 0..padding.size { changed |= (first[at] ^ next[at]) & padding[at] }
    if changed != 0 { break }
    end += padding.size
  }

  end
}

// Reports `count` records that have the same padding as this one, and returns whether it's nonzero.
fn Reporter.report_stray_bits(
  edit self,
  record: [u8],
  first_number: Int,
  count: Size,
  print: fn([u8]) fails io.Error,
) -> Bool {
  proved require first_number >= 0
  claim @is_same_batch(old self)
  claim if succeeds {
    @found() == (old self).found().plus(like_strays(@layouts, @origin, record, first_number, count))
  }

  proof like_strays_are_counted(@layouts, @origin, record, first_number, count)
  if @padded_bytes.all(byte => record[byte.at] & byte.mask == 0) { return false }

  var done = 0
  while done < count {
    invariant @is_same_batch(old self) and @tally == old @tally and 0 <= done <= count
    invariant meaning.has_stray_bits(@layouts.from, record)
    invariant @printer.text()
      == (old @printer).text() + like_strays(@layouts, @origin, record, first_number, done).text

    spec earlier = done
    counters = start_line(edit @line, @name, @origin, first_number + done, @record_size)
    describe_padding(edit @line, @padded_bytes, record)
    done += @printer.add_copies(@line, counters, count - done, print)
    proof copies_are_like_strays(
      @layouts,
      @origin,
      record,
      @line.bytes,
      counters,
      first_number,
      earlier,
      done - earlier,
    )
  }

  @tally.records_with_stray_bits += count
  true
}

// Returns the two numbers in the line that go up from one record to the next.
fn start_line(
  edit line: Text,
  name: Str,
  origin: Size,
  number: Int,
  record_size: Size,
) -> [Counter; 2] {
  claim line
    == name.bytes
      + "["
      + signed_decimal(number)
      + "] at offset "
      + signed_decimal(origin + number * record_size)
      + ": "
  claim counts_records(result, name.size, origin, number, record_size)

  offset = origin + number * record_size
  line.clear()
  line.add("{name}[{number}")
  number_end = line.size
  line.add("] at offset {offset}")
  offset_end = line.size
  line.add(": ")
  [
    Counter { end: number_end, value: number, step: 1 },
    Counter { end: offset_end, value: offset, step: record_size },
  ]
}

// Returns the finding for a gap, unless it's all zeros. `place` is such as "before doors".
pub fn describe_gap(place: Str, offset: Size, gap: [u8]) -> Text? {
  claim wording.strays_in_gap(place, offset, gap)
    == if result is some(line) {
      Findings { ..no_findings(), text: line, gaps_with_stray_bits: 1 }
    } else {
      no_findings()
    }

  if gap.all(byte => byte == 0) { return none }
  padded_bytes =
    List.filled_by(gap.size, at => PaddedByte { at, mask: 0xff, label: " in byte {at}" })
  var line = "{place} at offset {offset}: "
  describe_padding(edit line, padded_bytes, gap)
  proof a_gap_is_listed(padded_bytes, gap, gap.size)
  line
}

const hex_bytes: List<Text> = List.filled_by(256, byte => "0x{byte.hex(2)}")

fn describe_padding(edit line: Text, padded_bytes: [PaddedByte], record: [u8]) {
  claim line == (old line).bytes + listed_strays(padded_bytes, record) + "\n"

  var is_first = true
  for index, byte in padded_bytes {
    invariant is_first == listed_strays(padded_bytes[..index], record).is_empty()

    stray = record[byte.at] & byte.mask
    if stray == 0 { continue }
    proof the_table_has_the_hex(stray)
    if is_first { line.add("padding has ") } else { line.add(", ") }
    line.add("{hex_bytes[Int(stray)]}{byte.label}")
    is_first = false
  }

  line.add("\n")
}
