// A Packer never hands out a place twice, since a place that it has used stays used.
part of layout

// If its last word has room, that word is inside the record, and aligned.
spec fn is_tidy(packer: Packer) -> Bool {
  bytes = packer.word_bits / 8
  packer.free_bits <= packer.word_bits
    and packer.alignment >= 1
    and (packer.free_bits == 0
      or (packer.size >= bytes
        and (packer.size - bytes) % min(bytes, packer.platform.max_align) == 0))
}

// How many bits of the last word are filled before this one.
spec fn turn_of(packer: Packer, place: Place) -> Int {
  bit = significance(place, packer.size, packer.word_bits, packer.platform)
  if packer.platform.bit_order is :low_first { bit } else { packer.word_bits - 1 - bit }
}

// The place has been handed out or passed over.
spec fn is_used(packer: Packer, place: Place) -> Bool {
  place.byte < packer.size
    and (place.byte < packer.size - packer.word_bits / 8
      or turn_of(packer, place) < packer.word_bits - packer.free_bits)
}

spec fn has_taken(before: Packer, after: Packer, places: [Place]) -> Bool {
  is_tidy(after)
    and after.platform == before.platform
    and (every place: Place {
      if is_used(before, place) { is_used(after, place) }
    })
    and (every place in places { is_used(after, place) and not is_used(before, place) })
    and every m, here in places {
      every n, there in places {
        if here == there { m == n }
      }
    }
}

pub spec fn is_repeat(group: Layout, layout: Layout, count: Size) -> Bool {
  group.size == count * layout.size
    and group.fields.size == count * layout.fields.size
    and are_copies(group.fields, layout)
}

spec fn are_copies(fields: [Field], layout: Layout) -> Bool {
  every index, field in fields {
    layout.fields.size > 0
      and is_shifted(
        field,
        layout.fields[index % layout.fields.size],
        index / layout.fields.size * layout.size,
      )
  }
}

spec fn is_shifted(shifted: Field, field: Field, bytes: Int) -> Bool {
  shifted.format == field.format and every bit, place in shifted.places {
    place.byte == bytes + field.places[bit].byte and place.bit == field.places[bit].bit
  }
}

proof fn division_finds_the_copy(index: Int, size: Int, offset: Int) {
  require index >= 0, 0 <= offset < size

  claim (index * size + offset) / size == index and (index * size + offset) % size == offset
}

// Each field of the group lies in its own record.
proof fn a_copy_is_in_its_record(group: Layout, layout: Layout, count: Size, index: Int) {
  require is_sound(layout), is_repeat(group, layout, count), 0 <= index < group.fields.size

  claim layout.fields.size > 0 and 0 <= index / layout.fields.size < count
  claim every place in group.fields[index].places {
    place.byte < group.size
      and layout.size > 0
      and place.byte / layout.size == index / layout.fields.size
  }

  spec field = layout.fields[index % layout.fields.size]
  prove every bit, place in group.fields[index].places {
    place.byte < group.size
      and layout.size > 0
      and place.byte / layout.size == index / layout.fields.size
  } by {
    division_finds_the_copy(index / layout.fields.size, layout.size, field.places[bit].byte)
  }
}

pub proof fn a_repeat_is_sound(group: Layout, layout: Layout, count: Size) {
  require is_sound(layout), is_repeat(group, layout, count)

  claim is_sound(group)

  prove every index, field in group.fields {
    every place in field.places {
      place.byte < group.size
        and layout.size > 0
        and layout.fields.size > 0
        and place.byte / layout.size == index / layout.fields.size
    }
  } by {
    a_copy_is_in_its_record(group, layout, count, index)
  }
}
