// What each lane of a tile holds, and where its bytes come from and go.
part of engine

spec fn in_lane(column: Column, lane: Int) -> u64 {
  require 0 <= lane < tile_lanes

  column[lane / 8][lane % 8]
}

spec fn words_in(columns: [Column], lane: Int) -> [u64] {
  require 0 <= lane < tile_lanes

  columns.map(column => in_lane(column, lane))
}

proof fn a_check_adds_its_bits(checks: [Match], index: Int, columns: [Column], row: Int, k: Int) {
  require 0 <= index < checks.size, 0 <= row < tile_rows, 0 <= k < 8
  require checks[index].word < columns.size, checks[index].other < columns.size

  spec check = checks[index]
  spec words = words_in(columns, row * 8 + k)
  claim mismatched(checks[..index + 1], words)
    == mismatched(checks[..index], words)
      | ((columns[check.word][row][k] ^ columns[check.other][row][k].rotate_left(check.turn))
        & check.mask)
}

spec fn word_count(framing: Framing) -> Int { framing.size.ceil_div(pair_bytes) * 2 }

spec fn ordered(framing: Framing, word: u64) -> u64 {
  if framing.byte_order is :big { word.swap_bytes() } else { word }
}

// Past their end, bytes read as zeros.
spec fn byte_at(bytes: [u8], at: Int) -> u8 { bytes.get(at) else 0 }

spec fn little_word_at(bytes: [u8], at: Int) -> u64 {
  u64(byte_at(bytes, at))
    | (u64(byte_at(bytes, at + 1)) <<% 8)
    | (u64(byte_at(bytes, at + 2)) <<% 16)
    | (u64(byte_at(bytes, at + 3)) <<% 24)
    | (u64(byte_at(bytes, at + 4)) <<% 32)
    | (u64(byte_at(bytes, at + 5)) <<% 40)
    | (u64(byte_at(bytes, at + 6)) <<% 48)
    | (u64(byte_at(bytes, at + 7)) <<% 56)
}

spec fn word_at(framing: Framing, bytes: [u8], at: Int) -> u64 {
  opaque

  claim if 0 <= at and at + 8 <= bytes.size { result == ordered(framing, bytes.load_le64(at)) }

  ordered(framing, little_word_at(bytes, at))
}

// The words of the group that starts at this byte.
spec fn words_at(framing: Framing, bytes: [u8], at: Int) -> [u64] {
  range_list(0, word_count(framing)).map(word => word_at(framing, bytes, at + word * 8))
}

proof fn words_are_alike_in_a_slice(framing: Framing, bytes: [u8], start: Int) {
  claim if 0 <= start <= bytes.size {
    every at in 0..bytes.size {
      word_at(framing, bytes[start..], at) == word_at(framing, bytes, start + at)
    }
  }
}

// The first `lanes` of the column have the word that's `offset` bytes into each group.
spec fn is_loaded(framing: Framing, bytes: [u8], offset: Int, column: Column, lanes: Int) -> Bool {
  every lane in 0..min(lanes, tile_lanes) {
    in_lane(column, lane) == word_at(framing, bytes, lane * framing.size + offset)
  }
}

spec fn pair_word(framing: Framing, low: Column, high: Column, lane: Int, half: Int) -> u64 {
  require 0 <= lane < tile_lanes

  ordered(framing, if half == 0 { in_lane(low, lane) } else { in_lane(high, lane) })
}

spec fn pair_byte(framing: Framing, low: Column, high: Column, lane: Int, at: Int) -> u8 {
  require 0 <= lane < tile_lanes, 0 <= at < pair_bytes

  byte_of(pair_word(framing, low, high, lane, at / 8), at % 8)
}

// The first `lanes` groups start with their pairs, and no group has changed past its first pair.
spec fn is_stored(
  framing: Framing,
  low: Column,
  high: Column,
  before: [u8],
  after: [u8],
  lanes: Int,
) -> Bool {
  every lane in 0..tile_lanes {
    every at in 0..framing.size {
      if at >= pair_bytes {
        byte_at(after, lane * framing.size + at) == byte_at(before, lane * framing.size + at)
      } else if lane < lanes {
        byte_at(after, lane * framing.size + at) == pair_byte(framing, low, high, lane, at)
      } else {
        true
      }
    }
  }
}

proof fn a_store_adds_a_lane(
  framing: Framing,
  low: Column,
  high: Column,
  first: [u8],
  before: [u8],
  after: [u8],
  lane: Int,
) {
  require 0 <= lane < tile_lanes,
    after.size == before.size,
    is_stored(framing, low, high, first, before, lane)
  require lane * framing.size + pair_bytes <= after.size
  require after.load_le64(lane * framing.size) == pair_word(framing, low, high, lane, 0)
  require after.load_le64(lane * framing.size + 8) == pair_word(framing, low, high, lane, 1)
  require every at in 0..after.size {
    if not (0 <= at - lane * framing.size < pair_bytes) { after[at] == before[at] }
  }

  claim is_stored(framing, low, high, first, after, lane + 1)

  loaded_word_has_bytes(after, lane * framing.size)
  loaded_word_has_bytes(after, lane * framing.size + 8)
  prove every at in 0..pair_bytes {
    byte_at(after, lane * framing.size + at) == pair_byte(framing, low, high, lane, at)
  }
}

// The bytes start with this many words of pairs that have nothing between them.
spec fn are_adjacent(framing: Framing, low: Column, high: Column, bytes: [u8], count: Int) -> Bool {
  every word in 0..min(count, tile_lanes * 2) {
    word * 8 + 8 <= bytes.size
      and bytes.load_le64(word * 8) == pair_word(framing, low, high, word / 2, word % 2)
  }
}

proof fn adjacent_words_are_stored(
  framing: Framing,
  low: Column,
  high: Column,
  before: [u8],
  after: [u8],
) {
  require framing.size == pair_bytes, are_adjacent(framing, low, high, after, tile_lanes * 2)

  claim is_stored(framing, low, high, before, after, tile_lanes)

  prove every lane in 0..tile_lanes {
    every at in 0..pair_bytes {
      byte_at(after, lane * pair_bytes + at) == pair_byte(framing, low, high, lane, at)
    }
  } by {
    spec word = lane * 2 + at / 8
    loaded_word_has_bytes(after, word * 8)
  }
}
