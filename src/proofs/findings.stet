// A Reporter's tables and shortcuts give the findings that src/wording.stet asks for.
part of findings

import ../engine { is_listed }
import ../layout { Layout, Place }
import ../meaning { fits, has_misfit, has_stray_bits, is_padding }
import ../printer { copies, shows, stepped }
import ../wording { are_masks_of, have_like_padding, hex_byte, stray_list, strays_in }

spec fn Reporter.is_same_batch(self, before: Reporter) -> Bool {
  identical(@layouts, before.layouts)
    and @origin == before.origin
    and @tally.records == before.tally.records
}

spec fn Reporter.has_reported(self, before: Reporter, input: [u8], count: Int) -> Bool {
  @found() == before.found().plus(findings_in(@layouts, @origin, input, @tally.records, count))
}

spec fn end_of(suspects: [Suspects], runs: Int) -> Int { suspects.get(runs - 1)?.end else 0 }

// These are the records between a run of suspects and the one before it, or after the last run.
proof fn unflagged_records_have_no_findings(
  layouts: Layouts,
  origin: Int,
  input: [u8],
  suspects: [Suspects],
  first_number: Int,
  run: Int,
) {
  require cover_the_faults(suspects, layouts.from, layouts.to, input), 0 <= run <= suspects.size

  spec end = suspects.get(run)?.first else meaning.record_count(input, layouts.from.size)
  claim findings_in(layouts, origin, input, first_number, end)
    == findings_in(layouts, origin, input, first_number, end_of(suspects, run))

  wording.sound_records_add_nothing(
    layouts,
    origin,
    input,
    first_number,
    end_of(suspects, run),
    end,
  )
}

proof fn a_run_has_its_findings(
  layouts: Layouts,
  origin: Int,
  input: [u8],
  suspects: [Suspects],
  first_number: Int,
  run_number: Int,
  start: Int,
  count: Int,
) {
  require 0 <= run_number < suspects.size

  spec size = layouts.from.size
  spec run = suspects[run_number]

  require cover_the_faults(suspects, layouts.from, layouts.to, input), size > 0
  require run.first <= start < run.end, run.end * size <= input.size

  spec rest = input[start * size..run.end * size]
  spec record = record_at(input, size, start)

  require count >= 1, count * size <= rest.size
  require if run.has_misfits {
    count == 1
  } else {
    every index in 0..count {
      have_like_padding(layouts.from, record, record_at(rest, size, index))
    }
  }

  spec misfits = misfits_in(layouts, origin, record, first_number + start, layouts.from.fields.size)
  claim start + count <= run.end and (run.has_misfits or misfits == no_findings())
  claim findings_in(layouts, origin, input, first_number, start + count)
    == findings_in(layouts, origin, input, first_number, start)
      .plus(misfits)
      .plus(like_strays(layouts, origin, record, first_number + start, count))

  prove every index in start..start + count {
    record_at(input, size, index) == record_at(rest, size, index - start)
  }

  prove every index in start..start + count {
    run.has_misfits or not is_listed(suspects, index, true)
  }

  wording.like_records_add_like_strays(layouts, origin, input, first_number, start, count)
}

spec fn listed_misfits(
  fields: [NarrowedField],
  layouts: Layouts,
  origin: Int,
  record: [u8],
  number: Int,
) -> Findings {
  narrowed = fields.last() else return no_findings()
  earlier = listed_misfits(fields[..fields.size - 1], layouts, origin, record, number)
  value = value_of(narrowed.field, record)
  if fits(value, narrowed.new_format) { return earlier }
  line = heading(layouts, origin, number)
    + narrowed.field.name
    + " is "
    + signed_decimal(value)
    + ", but "
    + narrowed.limits
    + "\n"
  earlier.plus(Findings { ..no_findings(), text: line, misfit_values: 1 })
}

spec fn list_the_misfits(
  fields: [NarrowedField],
  layouts: Layouts,
  origin: Int,
  count: Int,
) -> Bool {
  every record: List<u8> {
    every number: Int {
      listed_misfits(fields, layouts, origin, record, number)
        == misfits_in(layouts, origin, record, number, count)
    }
  }
}

spec fn are_narrowed_in(fields: [NarrowedField], layouts: Layouts, origin: Int) -> Bool {
  list_the_misfits(fields, layouts, origin, layouts.from.fields.size)
}

spec fn listed_strays(bytes: [PaddedByte], record: [u8]) -> [u8] {
  byte = bytes.last() else return []
  earlier = listed_strays(bytes[..bytes.size - 1], record)
  stray = (record.get(byte.at) else 0) & byte.mask
  if stray == 0 { return earlier }
  earlier + (if earlier.is_empty() { "padding has " } else { ", " }) + hex_byte(stray) + byte.label
}

const is_hex_table_right: Bool = hex_bytes == List.filled_by(256, byte => hex_by_digits(byte))

fn hex_by_digits(byte: Int) -> Text {
  var text = "0x"
  text.push("0123456789abcdef"[byte / 16])
  text.push("0123456789abcdef"[byte % 16])
  text
}

proof fn the_table_has_the_hex(byte: u8) {
  claim hex_bytes[Int(byte)] == hex_byte(byte)

  prove is_hex_table_right
  prove hex_bytes[Int(byte)] == hex_by_digits(byte)
}

// These are the masks that aren't zero, among the first `count`.
spec fn are_picked_from(bytes: [PaddedByte], masks: [u8], count: Int) -> Bool {
  (every byte in bytes { masks.get(byte.at) == byte.mask })
    and every at in 0..min(count, masks.size) {
      masks[at] == 0 or any byte in bytes { byte.at == at }
    }
}

spec fn have_the_padding(bytes: [PaddedByte], layout: Layout) -> Bool {
  (every byte in bytes { byte.at < layout.size })
    and (every place: Place {
      if place.byte < layout.size and is_padding(layout, place) {
        any byte in bytes { byte.at == place.byte and has_bit(byte.mask, place.bit) }
      }
    })
    and every record: List<u8> {
      has_stray_bits(layout, record)
        == any byte in bytes { (record.get(byte.at) else 0) & byte.mask != 0 }
    }
}

spec fn are_padded_in(bytes: [PaddedByte], layout: Layout) -> Bool {
  have_the_padding(bytes, layout) and every record: List<u8> {
    listed_strays(bytes, record) == stray_list(layout, record, layout.size)
  }
}

proof fn picked_bytes_are_the_padding(bytes: [PaddedByte], masks: [u8], layout: Layout) {
  require are_masks_of(masks, layout), are_picked_from(bytes, masks, masks.size)

  claim have_the_padding(bytes, layout)

  prove every record: List<u8> {
    every byte in bytes {
      if (record.get(byte.at) else 0) & byte.mask != 0 { has_stray_bits(layout, record) }
    }
  } by {
    wording.a_mask_picks_the_stray_bits(layout, masks, record, byte.at)
  }
}

spec fn is_span_of(span: [u8], bytes: [PaddedByte], size: Size) -> Bool {
  size > 0 and span.size > 0 and span.size % size == 0 and every byte in bytes {
    every at, mask in span {
      if at % size == byte.at { mask == byte.mask }
    }
  }
}

// Up to the byte `end`, the records have the same padding as the first.
spec fn are_alike(bytes: [PaddedByte], size: Size, records: [u8], end: Int) -> Bool {
  size > 0 and end <= records.size and every byte in bytes {
    every at in 0..end {
      if at % size == byte.at { (records[at] ^ records[at % size]) & byte.mask == 0 }
    }
  }
}

spec fn are_like_spans(span: [u8], records: [u8], end: Int) -> Bool {
  0 < span.size <= end <= records.size and end % span.size == 0 and every at in span.size..end {
    (records[at % span.size] ^ records[at]) & span[at % span.size] == 0
  }
}

proof fn a_like_record_is_added(bytes: [PaddedByte], size: Size, records: [u8], end: Int) {
  require are_alike(bytes, size, records, end),
    0 <= end < records.size,
    end % size == 0,
    records.size % size == 0
  require every byte in bytes {
    byte.at < size
      and end + byte.at < records.size
      and (records[end + byte.at] ^ records[byte.at]) & byte.mask == 0
  }

  claim are_alike(bytes, size, records, end + size) and (end + size) % size == 0
}

proof fn like_spans_have_like_records(
  bytes: [PaddedByte],
  size: Size,
  span: [u8],
  records: [u8],
  end: Int,
) {
  require is_span_of(span, bytes, size),
    are_alike(bytes, size, records, span.size),
    are_like_spans(span, records, end)

  claim are_alike(bytes, size, records, end) and end % size == 0
}

proof fn like_bytes_are_like_padding(bytes: [PaddedByte], layout: Layout, records: [u8], end: Int) {
  spec size = layout.size

  require have_the_padding(bytes, layout), are_alike(bytes, size, records, end), end >= size

  claim every index in 0..end / size {
    have_like_padding(layout, records[..size], record_at(records, size, index))
  }
}

// The counters are those of a line's heading.
spec fn counts_records(
  counters: [Counter; 2],
  name_size: Int,
  origin: Int,
  number: Int,
  size: Size,
) -> Bool {
  counters[0].value == number
    and counters[0].step == 1
    and counters[0].start() == name_size + 1
    and counters[1].value == origin + number * size
    and counters[1].step == size
    and counters[1].start() == counters[0].end + 12
}

proof fn like_strays_are_counted(
  layouts: Layouts,
  origin: Int,
  record: [u8],
  first_number: Int,
  count: Size,
) {
  decreases count

  spec found = like_strays(layouts, origin, record, first_number, count)
  claim if has_stray_bits(layouts.from, record) {
    found == Findings { ..no_findings(), text: found.text, records_with_stray_bits: count }
  } else {
    found == no_findings()
  }

  if count > 0 {
    like_strays_are_counted(layouts, origin, record, first_number, count - 1)
  }
}

proof fn copies_are_like_strays(
  layouts: Layouts,
  origin: Int,
  record: [u8],
  line: [u8],
  counters: [Counter; 2],
  first_number: Int,
  done: Int,
  count: Int,
) {
  spec number = first_number + done

  require done >= 0, count >= 0, has_stray_bits(layouts.from, record), shows(line, counters)
  require line == strays_in(layouts, origin, record, number).text
  require counts_records(counters, layouts.name.size, origin, number, layouts.from.size)
  decreases count

  claim like_strays(layouts, origin, record, first_number, done + count).text
    == like_strays(layouts, origin, record, first_number, done).text + copies(line, counters, count)

  if count > 0 {
    copies_are_like_strays(layouts, origin, record, line, counters, first_number, done, count - 1)
    spec tail = stray_list(layouts.from, record, layouts.from.size) + "\n"
    prove line[counters[0].end..counters[1].start()] == "] at offset "
    prove line[counters[1].end..] == ": " + tail
    prove stepped(line, counters, count - 1) == heading(layouts, origin, number + count - 1) + tail
  }
}

// A gap is like a record that's all padding.
proof fn a_gap_is_listed(bytes: [PaddedByte], gap: [u8], count: Int) {
  require 0 <= count <= gap.size, bytes.size == gap.size
  require every at, byte in bytes {
    byte.at == at and byte.mask == 0xff and byte.label == " in byte ".bytes + signed_decimal(at)
  }

  decreases count

  claim listed_strays(bytes[..count], gap) == wording.gap_list(gap[..count])

  if count > 0 { a_gap_is_listed(bytes, gap, count - 1) }
}
