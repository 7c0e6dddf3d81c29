// A Packer never hands out a place twice, since a place that it has used stays used.
part of layout

// If its last word has room, that word is inside the record, and aligned.
spec fn is_tidy(packer: Packer) -> Bool {
  bytes = packer.word_bits / 8
  packer.free_bits <= packer.word_bits
    and packer.alignment >= 1
    and (packer.free_bits == 0
      or (packer.size >= bytes
        and (packer.size - bytes) % min(bytes, packer.platform.max_align) == 0))
}

// How many bits of the last word are filled before this one.
spec fn turn_of(packer: Packer, place: Place) -> Int {
  bit = significance(place, packer.size, packer.word_bits, packer.platform)
  if packer.platform.bit_order is :low_first { bit } else { packer.word_bits - 1 - bit }
}

// The place has been handed out or passed over.
spec fn is_used(packer: Packer, place: Place) -> Bool {
  place.byte < packer.size
    and (place.byte < packer.size - packer.word_bits / 8
      or turn_of(packer, place) < packer.word_bits - packer.free_bits)
}

spec fn has_taken(before: Packer, after: Packer, places: [Place]) -> Bool {
  is_tidy(after)
    and after.platform == before.platform
    and (every place: Place {
      if is_used(before, place) { is_used(after, place) }
    })
    and (every place in places { is_used(after, place) and not is_used(before, place) })
    and every m, here in places {
      every n, there in places {
        if here == there { m == n }
      }
    }
}
