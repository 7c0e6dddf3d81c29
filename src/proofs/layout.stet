// A Packer never hands out a place twice, since a place that it has used stays used.
part of layout

// If its last word has room, that word is inside the record, and aligned.
spec fn is_tidy(packer: Packer) -> Bool {
  bytes = packer.word_bits / 8
  packer.free_bits <= packer.word_bits
    and (not packer.platform.shares_words or packer.word_bits == 8)
    and (packer.free_bits == 0
      or (packer.size >= bytes
        and (packer.size - bytes) % min(bytes, packer.platform.max_align) == 0))
}

// How many bits of the last word are filled before this one.
spec fn turn_of(packer: Packer, place: Place) -> Int {
  bit = significance(place, packer.size, packer.word_bits, packer.platform)
  if packer.platform.bit_order is :low_first { bit } else { packer.word_bits - 1 - bit }
}

// With shared words, how many bits of the whole record are filled before this one.
spec fn turn_in_record(place: Place, platform: Platform) -> Int {
  8 * place.byte + if platform.bit_order is :low_first { place.bit } else { 7 - place.bit }
}

// The places are the bits of the record from `first` on, with the least significant listed first.
spec fn is_run_from(places: [Place], first: Int, platform: Platform) -> Bool {
  every index, place in places {
    turn_in_record(place, platform)
      == first + if platform.bit_order is :low_first { index } else { places.size - 1 - index }
  }
}

// The place has been handed out or passed over.
spec fn is_used(packer: Packer, place: Place) -> Bool {
  place.byte < packer.size
    and (place.byte < packer.size - packer.word_bits / 8
      or turn_of(packer, place) < packer.word_bits - packer.free_bits)
}

spec fn has_taken(before: Packer, after: Packer, places: [Place]) -> Bool {
  is_tidy(after)
    and after.platform == before.platform
    and (every place: Place {
      if is_used(before, place) { is_used(after, place) }
    })
    and (every place in places { is_used(after, place) and not is_used(before, place) })
    and every m, here in places {
      every n, there in places {
        if here == there { m == n }
      }
    }
}
