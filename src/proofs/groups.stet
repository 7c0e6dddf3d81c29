// What's true of a repeated layout is true of each of the records in it.
part of layout

import ../meaning {
  digit, has_misfit, has_stray_bits, is_converted, is_misfit, record_at, value_of,
}

pub spec fn is_repeat(group: Layout, layout: Layout, count: Size) -> Bool {
  group.size == count * layout.size
    and group.fields.size == count * layout.fields.size
    and are_copies(group.fields, layout)
}

spec fn are_copies(fields: [Field], layout: Layout) -> Bool {
  every index, field in fields {
    layout.fields.size > 0
      and is_shifted(
        field,
        layout.fields[index % layout.fields.size],
        index / layout.fields.size * layout.size,
      )
  }
}

spec fn is_shifted(shifted: Field, field: Field, bytes: Int) -> Bool {
  shifted.format == field.format and every bit, place in shifted.places {
    place.byte == bytes + field.places[bit].byte and place.bit == field.places[bit].bit
  }
}

pub proof fn a_repeat_is_sound(group: Layout, layout: Layout, count: Size) {
  require is_sound(layout), is_repeat(group, layout, count)

  claim is_sound(group)
}

proof fn a_record_has_its_groups_bits(
  bytes: [u8],
  size: Size,
  index: Size,
  place: Place,
  shifted: Place,
) {
  require place.byte < size, shifted.byte == index * size + place.byte, shifted.bit == place.bit

  claim is_set(record_at(bytes, size, index), place) == is_set(bytes, shifted)
}

proof fn a_copy_has_its_records_value(
  group: Layout,
  layout: Layout,
  count: Size,
  bytes: [u8],
  index: Int,
  number: Int,
) {
  require is_sound(layout), is_repeat(group, layout, count)
  require 0 <= index < count, 0 <= number < layout.fields.size

  claim group.fields.get(index * layout.fields.size + number) is some(shifted)
    and is_shifted(shifted, layout.fields[number], index * layout.size)
    and value_of(shifted, bytes)
      == value_of(layout.fields[number], record_at(bytes, layout.size, index))

  spec field = layout.fields[number]
  spec shifted = group.fields[index * layout.fields.size + number]
  spec record = record_at(bytes, layout.size, index)

  meaning.like_digits_make_like_values(shifted, bytes, field, record, 0)
}

proof fn a_copy_is_a_misfit_with_its_record(
  old_group: Layout,
  new_group: Layout,
  from: Layout,
  to: Layout,
  count: Size,
  bytes: [u8],
  index: Int,
  number: Int,
) {
  require are_paired(from, to), is_repeat(old_group, from, count), is_repeat(new_group, to, count)
  require 0 <= index < count, 0 <= number < from.fields.size

  claim is_misfit(old_group, new_group, bytes, index * from.fields.size + number)
    == is_misfit(from, to, record_at(bytes, from.size, index), number)

  a_copy_has_its_records_value(old_group, from, count, bytes, index, number)
}

pub proof fn a_group_has_its_records_misfits(
  old_group: Layout,
  new_group: Layout,
  from: Layout,
  to: Layout,
  count: Size,
  bytes: [u8],
) {
  require are_paired(from, to), is_repeat(old_group, from, count), is_repeat(new_group, to, count)

  claim has_misfit(old_group, new_group, bytes)
    == any index in 0..count { has_misfit(from, to, record_at(bytes, from.size, index)) }

  spec fields = from.fields.size
  prove every index in 0..count {
    every number in 0..fields {
      if is_misfit(from, to, record_at(bytes, from.size, index), number) {
        has_misfit(old_group, new_group, bytes)
      }
    }
  } by {
    a_copy_is_a_misfit_with_its_record(old_group, new_group, from, to, count, bytes, index, number)
  }

  prove every at in 0..old_group.fields.size {
    if is_misfit(old_group, new_group, bytes, at) {
      any index in 0..count { has_misfit(from, to, record_at(bytes, from.size, index)) }
    }
  } by {
    a_copy_is_a_misfit_with_its_record(
      old_group,
      new_group,
      from,
      to,
      count,
      bytes,
      at / fields,
      at % fields,
    )
  }
}

proof fn a_group_has_its_records_padding(
  group: Layout,
  layout: Layout,
  count: Size,
  index: Size,
  place: Place,
  shifted: Place,
) {
  require is_sound(layout), is_repeat(group, layout, count), index < count, place.byte < layout.size
  require shifted.byte == index * layout.size + place.byte, shifted.bit == place.bit

  claim is_padding(group, shifted) == is_padding(layout, place)

  prove every number, field in layout.fields {
    every bit, used in field.places {
      if used == place { not is_padding(group, shifted) }
    }
  } by {
    a_copy_has_its_records_value(group, layout, count, [], index, number)
    prove group.fields[index * layout.fields.size + number].places[bit] == shifted
  }
}

pub proof fn a_group_has_its_records_stray_bits(
  group: Layout,
  layout: Layout,
  count: Size,
  bytes: [u8],
) {
  require is_sound(layout), is_repeat(group, layout, count)

  claim has_stray_bits(group, bytes)
    == any index in 0..count { has_stray_bits(layout, record_at(bytes, layout.size, index)) }

  prove every index in 0..count {
    every place: Place {
      if place.byte < layout.size
          and is_padding(layout, place)
          and is_set(record_at(bytes, layout.size, index), place) {
        has_stray_bits(group, bytes)
      }
    }
  } by {
    spec shifted = Place { byte: index * layout.size + place.byte, bit: place.bit }
    a_group_has_its_records_padding(group, layout, count, index, place, shifted)
  }

  prove every shifted: Place {
    if shifted.byte < group.size and is_padding(group, shifted) and is_set(bytes, shifted) {
      any index in 0..count { has_stray_bits(layout, record_at(bytes, layout.size, index)) }
    }
  } by {
    spec index = shifted.byte / layout.size
    spec place = Place { byte: shifted.byte % layout.size, bit: shifted.bit }
    a_group_has_its_records_padding(group, layout, count, index, place, shifted)
    a_record_has_its_groups_bits(bytes, layout.size, index, place, shifted)
  }
}

pub proof fn a_group_converts_its_records(
  old_group: Layout,
  new_group: Layout,
  from: Layout,
  to: Layout,
  count: Size,
  bytes: [u8],
  new_bytes: [u8],
) {
  require are_paired(from, to), is_repeat(old_group, from, count), is_repeat(new_group, to, count)
  require is_converted(old_group, new_group, bytes, new_bytes)

  claim every index in 0..count {
    is_converted(from, to, record_at(bytes, from.size, index), record_at(new_bytes, to.size, index))
  }

  a_group_has_its_records_stray_bits(new_group, to, count, new_bytes)
  prove every index in 0..count {
    every number, field in from.fields {
      is_misfit(from, to, record_at(bytes, from.size, index), number)
        or value_of(to.fields[number], record_at(new_bytes, to.size, index))
          == value_of(field, record_at(bytes, from.size, index))
    }
  } by {
    a_copy_has_its_records_value(old_group, from, count, bytes, index, number)
    a_copy_has_its_records_value(new_group, to, count, new_bytes, index, number)
  }
}
