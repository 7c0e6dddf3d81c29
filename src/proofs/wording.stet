// How the findings for some records follow from those for fewer.
part of wording

pub proof fn only_misfits_are_listed(
  layouts: Layouts,
  origin: Int,
  record: [u8],
  number: Int,
  fields: Int,
) {
  decreases max(fields, 0)

  spec found = misfits_in(layouts, origin, record, number, fields)
  claim found.records_with_stray_bits == 0 and found.gaps_with_stray_bits == 0
  claim if any index in 0..fields { is_misfit(layouts.from, layouts.to, record, index) } {
    found.misfit_values > 0
  } else {
    found == no_findings()
  }

  if fields > 0 {
    only_misfits_are_listed(layouts, origin, record, number, fields - 1)
  }
}

pub proof fn sound_records_add_nothing(
  layouts: Layouts,
  origin: Int,
  input: [u8],
  first_number: Int,
  start: Int,
  end: Int,
) {
  require 0 <= start <= end
  require every index in start..end {
    record = record_at(input, layouts.from.size, index)
    not has_misfit(layouts.from, layouts.to, record) and not has_stray_bits(layouts.from, record)
  }

  decreases end

  claim findings_in(layouts, origin, input, first_number, end)
    == findings_in(layouts, origin, input, first_number, start)

  if end > start {
    sound_records_add_nothing(layouts, origin, input, first_number, start, end - 1)
    only_misfits_are_listed(
      layouts,
      origin,
      record_at(input, layouts.from.size, end - 1),
      first_number + end - 1,
      layouts.from.fields.size,
    )
  }
}

// The findings for `count` records that are all like this one, and have no misfits.
pub spec fn like_strays(
  layouts: Layouts,
  origin: Int,
  record: [u8],
  first_number: Int,
  count: Int,
) -> Findings {
  if count <= 0 { return no_findings() }
  like_strays(layouts, origin, record, first_number, count - 1)
    .plus(strays_in(layouts, origin, record, first_number + count - 1))
}

pub proof fn like_records_add_like_strays(
  layouts: Layouts,
  origin: Int,
  input: [u8],
  first_number: Int,
  start: Int,
  count: Int,
) {
  spec record = record_at(input, layouts.from.size, start)

  require start >= 0, count >= 1
  require every index in start + 1..start + count {
    other = record_at(input, layouts.from.size, index)
    not has_misfit(layouts.from, layouts.to, other)
      and have_like_padding(layouts.from, record, other)
  }

  decreases count

  claim findings_in(layouts, origin, input, first_number, start + count)
    == findings_in(layouts, origin, input, first_number, start)
      .plus(misfits_in(layouts, origin, record, first_number + start, layouts.from.fields.size))
      .plus(like_strays(layouts, origin, record, first_number + start, count))

  if count > 1 {
    spec other = record_at(input, layouts.from.size, start + count - 1)
    like_records_add_like_strays(layouts, origin, input, first_number, start, count - 1)
    only_misfits_are_listed(
      layouts,
      origin,
      other,
      first_number + start + count - 1,
      layouts.from.fields.size,
    )
    like_padding_is_listed_alike(layouts.from, record, other, layouts.from.size)
    prove strays_in(layouts, origin, other, first_number + start + count - 1)
      == strays_in(layouts, origin, record, first_number + start + count - 1)
  }
}

pub spec fn have_like_padding(layout: Layout, a: [u8], b: [u8]) -> Bool {
  every place: Place {
    if place.byte < layout.size and is_padding(layout, place) {
      is_set(a, place) == is_set(b, place)
    }
  }
}

proof fn like_padding_is_listed_alike(layout: Layout, a: [u8], b: [u8], bytes: Int) {
  require have_like_padding(layout, a, b), 0 <= bytes <= layout.size
  decreases bytes

  claim stray_list(layout, a, bytes) == stray_list(layout, b, bytes)

  if bytes > 0 { like_padding_is_listed_alike(layout, a, b, bytes - 1) }
}

// The masks are those of the layout's padding.
pub spec fn are_masks_of(masks: [u8], layout: Layout) -> Bool {
  masks.size == layout.size and every place: Place {
    if place.byte < layout.size { is_set(masks, place) == is_padding(layout, place) }
  }
}

pub proof fn a_mask_picks_the_stray_bits(layout: Layout, masks: [u8], record: [u8], byte: Size) {
  require are_masks_of(masks, layout), byte < layout.size

  spec stray = (record.get(byte) else 0) & masks[byte]
  claim stray_bits(layout, record, byte) == stray
  claim (stray != 0) == any bit in 0..8 {
    is_padding(layout, Place { byte, bit }) and is_set(record, Place { byte, bit })
  }

  prove every bit in 0..8 {
    has_bit(stray, bit)
      == (is_padding(layout, Place { byte, bit }) and is_set(record, Place { byte, bit }))
  }

  a_byte_is_its_bits(stray)
}

proof fn a_byte_is_its_bits(byte: u8) {
  claim byte == range_list(0, 8).sum(bit => if has_bit(byte, bit) { 1 << bit } else { 0 })
  claim (byte != 0) == any bit in 0..8 { has_bit(byte, bit) } by bits
}

proof fn a_nonzero_byte_is_listed(gap: [u8], at: Int) {
  require 0 <= at < gap.size, gap[at] != 0
  decreases gap.size

  spec entry = hex_byte(gap[at]) + " in byte " + signed_decimal(at)
  claim has_entry(gap_list(gap), entry)

  if at < gap.size - 1 { a_nonzero_byte_is_listed(gap[..gap.size - 1], at) }
}
