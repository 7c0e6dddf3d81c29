// What `convert` has to print about its input, a record at a time. Like src/meaning.stet, this is
// only for claims.
import ./layout { Layout, Layouts, Place }
import ./meaning {
  extent_of, filler_of, has_misfit, has_stray_bits, is_misfit, is_padding, is_set, record_at,
  value_of,
}
import ./parts { PartLayouts }

part proofs/wording

pub spec data Findings {
  text: List<u8>,
  misfit_values: Int,
  records_with_stray_bits: Int,
  gaps_with_stray_bits: Int,
}

pub spec fn no_findings() -> Findings {
  Findings { text: [], misfit_values: 0, records_with_stray_bits: 0, gaps_with_stray_bits: 0 }
}

pub spec fn Findings.plus(self, more: Findings) -> Findings {
  Findings {
    text: @text + more.text,
    misfit_values: @misfit_values + more.misfit_values,
    records_with_stray_bits: @records_with_stray_bits + more.records_with_stray_bits,
    gaps_with_stray_bits: @gaps_with_stray_bits + more.gaps_with_stray_bits,
  }
}

// The filler's finding comes after all the others.
pub spec fn findings_in_file(parts: [PartLayouts], input: [u8]) -> Findings {
  earlier = findings_in_parts(parts, input, parts.size)
  name = parts.last()?.layouts.name else return earlier
  filler = filler_of(parts, :from, input)
  earlier.plus(strays_in_gap("after ".bytes + name, input.size - filler.size, filler))
}

// The findings for the first `count` parts of the input, and the gaps before them.
pub spec fn findings_in_parts(parts: [PartLayouts], input: [u8], count: Int) -> Findings {
  if count <= 0 { return no_findings() }
  earlier = findings_in_parts(parts, input, count - 1)
  layouts = parts.get(count - 1)?.layouts else return earlier
  extent = extent_of(parts, :from, input, count - 1) else return earlier
  earlier
    .plus(
      strays_in_gap("before ".bytes + layouts.name, extent.gap, input[extent.gap..extent.start])
    )
    .plus(findings_in(layouts, extent.start, input[extent.start..], 0, extent.count))
}

// The findings for every whole record and gap of an input that ends before the part at `index`
// does.
pub spec fn findings_up_to_cut(parts: [PartLayouts], input: [u8], index: Int) -> Findings {
  earlier = findings_in_parts(parts, input, index)
  part = parts.get(index) else return earlier
  gap = extent_of(parts, :from, input, index - 1)?.end else return earlier
  start = meaning.start_after(gap, part, :from)
  if start > input.size { return earlier }
  count = meaning.record_count(input[start..], part.layouts.from.size)
  earlier
    .plus(strays_in_gap("before ".bytes + part.layouts.name, gap, input[gap..start]))
    .plus(findings_in(part.layouts, start, input[start..], 0, count))
}

// The findings for the first `count` records of the input, which are numbered from `first_number`.
// `origin` is the offset of record 0 in the whole file.
pub spec fn findings_in(
  layouts: Layouts,
  origin: Int,
  input: [u8],
  first_number: Int,
  count: Int,
) -> Findings {
  if count <= 0 { return no_findings() }
  record = record_at(input, layouts.from.size, count - 1)
  findings_in(layouts, origin, input, first_number, count - 1)
    .plus(misfits_in(layouts, origin, record, first_number + count - 1, layouts.from.fields.size))
    .plus(strays_in(layouts, origin, record, first_number + count - 1))
}

pub spec fn heading(layouts: Layouts, origin: Int, number: Int) -> [u8] {
  layouts.name.bytes
    + "["
    + signed_decimal(number)
    + "] at offset "
    + signed_decimal(origin + number * layouts.from.size)
    + ": "
}

// There's a line for each value that doesn't fit, among the record's first `fields`.
pub spec fn misfits_in(
  layouts: Layouts,
  origin: Int,
  record: [u8],
  number: Int,
  fields: Int,
) -> Findings {
  if fields <= 0 { return no_findings() }
  earlier = misfits_in(layouts, origin, record, number, fields - 1)
  if not is_misfit(layouts.from, layouts.to, record, fields - 1) { return earlier }
  field = layouts.from.fields[fields - 1]
  line = heading(layouts, origin, number)
    + field.name
    + " is "
    + signed_decimal(value_of(field, record))
    + ", but "
    + limits_of(layouts.to, fields - 1)
    + "\n"
  earlier.plus(Findings { ..no_findings(), text: line, misfit_values: 1 })
}

pub spec fn limits_of(layout: Layout, index: Int) -> [u8] {
  field = layout.fields.get(index) else return []
  count = 1 << field.format.width
  lowest = if field.format.is_signed { -count / 2 } else { 0 }
  layout.platform.name.bytes
    + " holds only "
    + signed_decimal(lowest)
    + " to "
    + signed_decimal(lowest + count - 1)
}

// There's one line if any of the record's padding isn't zero.
pub spec fn strays_in(layouts: Layouts, origin: Int, record: [u8], number: Int) -> Findings {
  if not has_stray_bits(layouts.from, record) { return no_findings() }
  line =
    heading(layouts, origin, number) + stray_list(layouts.from, record, layouts.from.size) + "\n"
  Findings { ..no_findings(), text: line, records_with_stray_bits: 1 }
}

// Lists each of the record's first `bytes` that has stray bits.
pub spec fn stray_list(layout: Layout, record: [u8], bytes: Int) -> [u8] {
  require bytes <= layout.size

  if bytes <= 0 { return [] }
  earlier = stray_list(layout, record, bytes - 1)
  stray = stray_bits(layout, record, bytes - 1)
  if stray == 0 { return earlier }
  earlier
    + (if earlier.is_empty() { "padding has " } else { ", " })
    + hex_byte(stray)
    + " in byte "
    + signed_decimal(bytes - 1)
}

pub spec fn stray_bits(layout: Layout, record: [u8], byte: Size) -> Int {
  range_list(0, 8).sum(bit => {
    place = Place { byte, bit: bit % 8 }
    if is_padding(layout, place) and is_set(record, place) { 1 << bit } else { 0 }
  })
}

// There's one line if any byte of a gap isn't zero.
pub spec fn strays_in_gap(place: [u8], offset: Int, gap: [u8]) -> Findings {
  if every byte in gap { byte == 0 } { return no_findings() }
  line = place + " at offset " + signed_decimal(offset) + ": " + gap_list(gap) + "\n"
  Findings { ..no_findings(), text: line, gaps_with_stray_bits: 1 }
}

pub spec fn gap_list(gap: [u8]) -> [u8] {
  stray = gap.last() else return []
  earlier = gap_list(gap[..gap.size - 1])
  if stray == 0 { return earlier }
  earlier
    + (if earlier.is_empty() { "padding has " } else { ", " })
    + hex_byte(stray)
    + " in byte "
    + signed_decimal(gap.size - 1)
}

pub spec fn hex_byte(byte: Int) -> [u8] {
  digits = "0123456789abcdef"
  ['0', 'x', digits[byte.floor_mod(256) / 16], digits[byte.floor_mod(16)]]
}

// Any nonzero byte after the last part is counted as a gap's, and is listed in the last line, whose
// offset and byte number add up to the byte's own offset.
pub proof fn nonzero_filler_is_reported(parts: [PartLayouts], input: [u8], end: Int, at: Int) {
  require not parts.is_empty(), extent_of(parts, :from, input, parts.size - 1)?.end == end
  require end <= at < input.size, input[at] != 0

  spec earlier = findings_in_parts(parts, input, parts.size)
  spec found = findings_in_file(parts, input)
  spec name = parts[parts.size - 1].layouts.name
  spec list = gap_list(input[end..])
  claim found.gaps_with_stray_bits == earlier.gaps_with_stray_bits + 1
  claim found.text
    == earlier.text + "after " + name + " at offset " + signed_decimal(end) + ": " + list + "\n"
  claim has_entry(list, hex_byte(input[at]) + " in byte " + signed_decimal(at - end))

  a_nonzero_byte_is_listed(input[end..], at - end)
}

spec fn has_entry(list: [u8], entry: [u8]) -> Bool {
  any end in entry.size..=list.size { list[end - entry.size..end] == entry }
}

// Values are counted as not fitting just if there are some, and so are records with stray bits.
pub proof fn only_faults_are_counted(
  layouts: Layouts,
  origin: Int,
  input: [u8],
  first_number: Int,
  count: Int,
) {
  decreases max(count, 0)

  spec found = findings_in(layouts, origin, input, first_number, count)
  claim found.misfit_values >= 0 and found.records_with_stray_bits >= 0
  claim found.gaps_with_stray_bits == 0
  claim (found.misfit_values > 0) == any index in 0..count {
    has_misfit(layouts.from, layouts.to, record_at(input, layouts.from.size, index))
  }

  claim (found.records_with_stray_bits > 0) == any index in 0..count {
    has_stray_bits(layouts.from, record_at(input, layouts.from.size, index))
  }

  if count > 0 {
    only_faults_are_counted(layouts, origin, input, first_number, count - 1)
    only_misfits_are_listed(
      layouts,
      origin,
      record_at(input, layouts.from.size, count - 1),
      first_number + count - 1,
      layouts.from.fields.size,
    )
  }
}
