// Tile by tile, the engine does to each group what the program says.
part of engine

import ../layout { Place }
import ../meaning { is_converted, is_set }
import ../plan { is_on }
import ../program { is_right_on }

spec fn group_words(program: Program, input: [u8], group: Int) -> [u64] {
  opaque

  words_at(program.input, input, group * program.input.size)
}

spec fn output_byte(program: Program, words: [u64], at: Int) -> u8 {
  opaque

  require at >= 0

  pair = program.output_pairs.get(at / pair_bytes) else return 0
  byte_of(ordered(program.output, pair[at / 8 % 2].built(words)), at % 8)
}

// The output starts with this many converted groups.
spec fn has_output(program: Program, input: [u8], output: [u8], groups: Int) -> Bool {
  every group in 0..groups {
    every at in 0..program.output.size {
      byte_at(output, group * program.output.size + at)
        == output_byte(program, group_words(program, input, group), at)
    }
  }
}

spec fn is_flagged(program: Program, input: [u8], group: Int, has_misfits: Bool) -> Bool {
  words = group_words(program, input, group)
  program.finds_misfit(words) == has_misfits and (has_misfits or program.finds_stray_bits(words))
}

spec fn start_groups(suspects: [Suspects], group_records: Size) -> Bool {
  every run in suspects {
    group_records > 0 and run.group_records == group_records and run.first % group_records == 0
  }
}

// The suspects are just the records of those among the first `groups` that fail a check.
spec fn has_suspects(program: Program, input: [u8], suspects: [Suspects], groups: Int) -> Bool {
  are_in_order(suspects, groups * program.group_records)
    and start_groups(suspects, program.group_records)
    and every record in 0..groups * program.group_records {
      every kind: Bool {
        program.group_records > 0
          and is_listed(suspects, record, kind)
            == is_flagged(program, input, record / program.group_records, kind)
      }
    }
}

proof fn a_tile_has_its_groups(
  program: Program,
  whole: [u8],
  input: [u8],
  first: Size,
  index: Size,
  columns: [Column],
) {
  spec size = program.input.size

  require index * tile_lanes * size <= input.size, columns.size == word_count(program.input)
  require columns.is_empty()
    or index * tile_lanes * size + (tile_lanes - 1) * size + columns.size * 8 <= input.size
  require every at in 0..input.size {
    word_at(program.input, input, at)
      == word_at(program.input, whole, first * tile_lanes * size + at)
  }

  require every lane in 0..tile_lanes {
    words_in(columns, lane)
      == words_at(program.input, input[index * tile_lanes * size..], lane * size)
  }

  claim every lane in 0..tile_lanes {
    words_in(columns, lane) == group_words(program, whole, (first + index) * tile_lanes + lane)
  }

  words_are_alike_in_a_slice(program.input, input, index * tile_lanes * size)
}

// Each group in the tile has its pairs from `first_pair` on.
spec fn has_pairs(program: Program, columns: [Column], groups: [u8], first_pair: Size) -> Bool {
  every lane in 0..tile_lanes {
    every at in first_pair * pair_bytes..program.output.size {
      byte_at(groups, lane * program.output.size + at)
        == output_byte(program, words_in(columns, lane), at)
    }
  }
}

proof fn a_store_adds_a_pair(
  program: Program,
  columns: [Column],
  pair: Size,
  low: Column,
  high: Column,
  before: [u8],
  after: [u8],
) {
  spec start = pair * pair_bytes

  require pair < program.output_pairs.size, has_pairs(program, columns, before, pair + 1)
  require start <= before.size, after.size == before.size
  require every lane in 0..tile_lanes {
    in_lane(low, lane) == program.output_pairs[pair][0].built(words_in(columns, lane))
  }

  require every lane in 0..tile_lanes {
    in_lane(high, lane) == program.output_pairs[pair][1].built(words_in(columns, lane))
  }

  require is_stored(program.output, low, high, before[start..], after[start..], tile_lanes)

  claim has_pairs(program, columns, after, pair)

  spec size = program.output.size
  prove every lane in 0..tile_lanes {
    every at in start..size {
      byte_at(after, lane * size + at) == output_byte(program, words_in(columns, lane), at)
    }
  } by {
    if at - start < pair_bytes {
      prove byte_at(after[start..], lane * size + (at - start))
        == pair_byte(program.output, low, high, lane, at - start)
    }
  }
}

// The suspects have gained those of the tile's first `lanes`.
spec fn has_added(
  before: [Suspects],
  after: [Suspects],
  group_records: Size,
  tile: Int,
  strays: u64,
  misfits: u64,
  lanes: Int,
) -> Bool {
  end = (tile * tile_lanes + lanes) * group_records
  are_in_order(after, end) and start_groups(after, group_records) and every record in 0..end {
    every kind: Bool {
      lane = record / max(group_records, 1) - tile * tile_lanes
      is_listed(after, record, kind)
        == if lane < 0 {
          is_listed(before, record, kind)
        } else {
          lane < tile_lanes and has_bit(misfits, lane) == kind and (kind or has_bit(strays, lane))
        }
    }
  }
}

proof fn the_lowest_bit_is_found(word: u64) {
  require word != 0

  claim word.trailing_zeros() < 64 and has_bit(word, word.trailing_zeros()) by bits
  claim every bit in 0..64 {
    if bit < word.trailing_zeros() { not has_bit(word, bit) }
  } by bits
}

proof fn a_run_adds_its_lanes(
  start: [Suspects],
  before: [Suspects],
  after: [Suspects],
  group_records: Size,
  tile: Size,
  strays: u64,
  misfits: u64,
  done: Int,
  lane: Int,
  groups: Int,
) {
  spec first = (tile * tile_lanes + lane) * group_records
  spec end = first + groups * group_records

  require group_records > 0, 0 <= done <= lane, groups > 0, lane + groups <= tile_lanes
  require has_added(start, before, group_records, tile, strays, misfits, done),
    are_in_order(after, end)
  require start_groups(after, group_records)
  require every bit in done..lane { not has_bit(strays, bit) and not has_bit(misfits, bit) }
  require every bit in lane..lane + groups {
    has_bit(misfits, bit) == has_bit(misfits, lane)
      and (has_bit(misfits, bit) or has_bit(strays, bit))
  }

  require every record in 0..end {
    every kind: Bool {
      is_listed(after, record, kind)
        == (is_listed(before, record, kind) or (record >= first and kind == has_bit(misfits, lane)))
    }
  }

  claim has_added(start, after, group_records, tile, strays, misfits, lane + groups)
}

proof fn a_tile_adds_its_suspects(
  program: Program,
  input: [u8],
  tile: Int,
  strays: Column,
  misfits: Column,
  before: [Suspects],
  after: [Suspects],
) {
  require tile >= 0,
    program.group_records > 0,
    has_suspects(program, input, before, tile * tile_lanes)
  require every lane in 0..tile_lanes {
    words = group_words(program, input, tile * tile_lanes + lane)
    (in_lane(strays, lane) != 0) == program.finds_stray_bits(words)
      and (in_lane(misfits, lane) != 0) == program.finds_misfit(words)
  }

  require (after == before and every lane in 0..tile_lanes {
    in_lane(strays, lane) == 0 and in_lane(misfits, lane) == 0
  })
    or has_added(
      before,
      after,
      program.group_records,
      tile,
      nonzero_lanes(strays),
      nonzero_lanes(misfits),
      tile_lanes,
    )

  claim has_suspects(program, input, after, (tile + 1) * tile_lanes)
}

proof fn a_word_has_its_bytes(framing: Framing, bytes: [u8], at: Int, place: Place) {
  claim has_bit(word_at(framing, bytes, at), framing.locate(place).bit)
    == has_bit(byte_at(bytes, at + place.byte % 8), place.bit)

  prove every k in 0..8 {
    byte_of(little_word_at(bytes, at), k) == byte_at(bytes, at + k)
  }

  a_located_bit_is_in_its_byte(framing, word_at(framing, bytes, at), place)
  prove ordered(framing, word_at(framing, bytes, at)) == little_word_at(bytes, at)
}

proof fn a_located_bit_is_in_its_byte(framing: Framing, word: u64, place: Place) {
  claim has_bit(word, framing.locate(place).bit)
    == has_bit(byte_of(ordered(framing, word), place.byte % 8), place.bit) by bits
}

// The program's claims apply to each group, as the engine reads it.
proof fn a_group_is_read(program: Program, from: Layout, to: Layout, input: [u8], group: Size) {
  require is_program_for(program, from, to),
    input.size <= 1 << 48,
    word_count(program.input) <= 1 << 48

  spec bytes = record_at(input, program.input.size, group)
  spec words = group_words(program, input, group)
  claim is_right_on(program, from, to, bytes, words)

  prove every place: Place {
    if place.byte < program.input.size {
      is_on(words, program.input.locate(place)) == is_set(bytes, place)
    }
  } by {
    a_word_has_its_bytes(
      program.input,
      input,
      group * program.input.size + place.byte / 8 * 8,
      place,
    )
  }
}

proof fn a_record_is_in_its_group(
  bytes: [u8],
  size: Size,
  count: Size,
  group_size: Size,
  group: Size,
  index: Int,
) {
  require 0 <= index < count, group_size == count * size

  claim record_at(record_at(bytes, group_size, group), size, index)
    == record_at(bytes, size, group * count + index)
}

proof fn the_output_is_right(
  program: Program,
  from: Layout,
  to: Layout,
  input: [u8],
  groups: Int,
  full: [u8],
  output: [u8],
) {
  spec records = record_count(input, from.size)

  require is_program_for(program, from, to),
    input.size <= 1 << 48,
    word_count(program.input) <= 1 << 48,
    full.size <= 1 << 48
  require from.size > 0,
    input.size == records * from.size,
    records <= groups * program.group_records
  require has_output(program, input, full, groups),
    records * to.size <= full.size,
    output == full[..records * to.size]

  claim are_converted(from, to, input, output)

  spec count = program.group_records
  prove every index in 0..records {
    is_converted(from, to, record_at(input, from.size, index), record_at(output, to.size, index))
  } by {
    spec group = index / count
    spec words = group_words(program, input, group)
    spec made = record_at(full, program.output.size, group)
    a_group_is_read(program, from, to, input, group)
    prove group < groups
    prove every place: Place {
      if place.byte < program.output.size {
        is_set(made, place) == program.sets(words, program.output.locate(place))
      }
    } by {
      prove byte_at(made, place.byte) == output_byte(program, words, place.byte)
      a_located_bit_is_in_its_byte(
        program.output,
        program.output_pairs[place.byte / 16][place.byte / 8 % 2].built(words),
        place,
      )
    }

    prove program.writes(words, made)
    a_record_is_in_its_group(input, from.size, count, program.input.size, group, index % count)
    a_record_is_in_its_group(full, to.size, count, program.output.size, group, index % count)
    prove record_at(output, to.size, index) == record_at(full, to.size, index)
  }
}

// A group is flagged just if one of the input's records in it has that fault.
proof fn a_flag_is_for_a_record(
  program: Program,
  from: Layout,
  to: Layout,
  input: [u8],
  group: Size,
) {
  spec records = record_count(input, from.size)
  spec count = program.group_records

  require is_program_for(program, from, to),
    input.size <= 1 << 48,
    word_count(program.input) <= 1 << 48
  require input.size == records * from.size, from.size > 0

  spec words = group_words(program, input, group)
  claim program.finds_misfit(words) == any index in 0..records {
    index / count == group and has_misfit(from, to, record_at(input, from.size, index))
  }

  claim program.finds_stray_bits(words) == any index in 0..records {
    index / count == group and has_stray_bits(from, record_at(input, from.size, index))
  }

  a_group_is_read(program, from, to, input, group)
  spec bytes = record_at(input, program.input.size, group)
  meaning.an_empty_record_has_no_faults(from, to)
  prove every index in 0..count {
    (group * count + index) / count == group
      and record_at(bytes, from.size, index) == record_at(input, from.size, group * count + index)
      and (group * count + index < records or record_at(bytes, from.size, index) == [])
  } by {
    a_record_is_in_its_group(input, from.size, count, program.input.size, group, index)
  }
}

proof fn the_suspects_are_right(
  program: Program,
  from: Layout,
  to: Layout,
  input: [u8],
  groups: Int,
  full: [Suspects],
  suspects: [Suspects],
) {
  spec records = record_count(input, from.size)
  spec count = program.group_records

  require is_program_for(program, from, to),
    input.size <= 1 << 48,
    word_count(program.input) <= 1 << 48
  require from.size > 0, input.size == records * from.size, records <= groups * count
  require has_suspects(program, input, full, groups), suspects.size == full.size
  require every index, run in full {
    suspects[index]
      == if index == full.size - 1 { Suspects { ..run, end: min(run.end, records) } } else { run }
  }

  claim cover_the_faults(suspects, from, to, input)
  claim are_deserved(suspects, count, from, to, input)

  prove every record in 0..groups * count {
    every kind: Bool {
      if is_listed(full, record, kind) {
        any other in 0..records {
          other / count == record / count
            and if kind {
              has_misfit(from, to, record_at(input, from.size, other))
            } else {
              has_stray_bits(from, record_at(input, from.size, other))
            }
        }
      }
    }
  } by {
    a_flag_is_for_a_record(program, from, to, input, record / count)
  }

  prove every run in full { run.first < records } by {
    prove is_listed(full, run.first, run.has_misfits)
  }

  prove every index in 0..records {
    record = record_at(input, from.size, index)
    is_listed(full, index, true)
      or (not has_misfit(from, to, record)
        and (is_listed(full, index, false) or not has_stray_bits(from, record)))
  } by {
    a_flag_is_for_a_record(program, from, to, input, index / count)
  }
}
