// Runs a program over many records.
//
// It takes a tile of groups at a time, one to each lane, and turns each of their words into a
// column. A move is then decoded once for the whole tile, and takes two instructions for each
// vector.
import ./integers { low_bits }
import ./layout { Layout }
import ./meaning { are_converted, has_misfit, has_stray_bits, record_at, record_count }
import ./plan { Framing, has_bit }
import ./program {
  Match, Move, OutputWord, Program, gathered, is_program_for, mismatched, pair_bytes,
}

part proofs/lanes, proofs/tiles

const tile_rows = 8
const tile_lanes = tile_rows * 8

type Row = [u64; 8]
type Column = [Row; tile_rows]

// The records from `first` up to `end` are whole groups of `group_records`, though a run's last
// group may be short. If it `has_misfits`, each group has a value that doesn't fit. Otherwise each
// has stray padding, and none has such a value.
pub data Suspects { first: Size, end: Size, group_records: Size, has_misfits: Bool }

// The output for a value that doesn't fit is meaningless, but all the rest is right.
pub data Converted { output: List<u8>, suspects: List<Suspects> }

pub spec fn is_listed(suspects: [Suspects], record: Int, has_misfits: Bool) -> Bool {
  any run in suspects {
    run.first <= record < run.end and run.has_misfits == has_misfits
  }
}

// The runs rise, and none overlaps another or reaches past `end`.
pub spec fn are_in_order(suspects: [Suspects], end: Int) -> Bool {
  every index, run in suspects {
    run.first < run.end <= end and every earlier in suspects[..index] { earlier.end <= run.first }
  }
}

// No record with a fault is left out.
pub spec fn cover_the_faults(suspects: [Suspects], from: Layout, to: Layout, input: [u8]) -> Bool {
  count = record_count(input, from.size)
  are_in_order(suspects, count) and every index in 0..count {
    record = record_at(input, from.size, index)
    is_listed(suspects, index, true)
      or (not has_misfit(from, to, record)
        and (is_listed(suspects, index, false) or not has_stray_bits(from, record)))
  }
}

// A record is only listed if one in its group has that kind of fault.
spec fn are_deserved(
  suspects: [Suspects],
  group_records: Size,
  from: Layout,
  to: Layout,
  input: [u8],
) -> Bool {
  count = record_count(input, from.size)
  every index in 0..count {
    every has_misfits: Bool {
      if is_listed(suspects, index, has_misfits) {
        group_records > 0 and any other in 0..count {
          record = record_at(input, from.size, other)
          other / group_records == index / group_records
            and if has_misfits {
              has_misfit(from, to, record)
            } else {
              has_stray_bits(from, record)
            }
        }
      }
    }
  }
}

// A run is quickest if it has a multiple of this many records.
pub fn tile_records(program: Program) -> Size { tile_lanes * program.group_records }

// The output is made in `spare`, whose contents don't matter.
pub fn run(program: Program, input: [u8], take spare: List<u8>) -> Converted {
  require input.size % program.input_record_size() == 0
  proved require program.output_pairs.size == program.output.size.ceil_div(pair_bytes)
  claim every from: Layout {
    every to: Layout {
      if is_program_for(program, from, to) {
        are_converted(from, to, input, result.output)
          and cover_the_faults(result.suspects, from, to, input)
          and are_deserved(result.suspects, program.group_records, from, to, input)
      }
    }
  }

  records = input.size / program.input_record_size()
  tile_bytes = tile_lanes * program.input.size
  tiles = input.size.ceil_div(tile_bytes)
  var columns = List.filled(program.input.size.ceil_div(pair_bytes) * 2, zeros())
  var output = spare, suspects = List<Suspects>()
  output.grow_to(bytes_reached(program.output, tiles), 0)
  in_place = max(0, input.size - pair_bytes) / tile_bytes
  whole: ProofOnly<List<u8>> = proof_only(input)
  run_tiles(program, input, whole, 0, in_place, edit columns, edit output, edit suspects)

  // The rest is filled up with records of zeros, which pass every check.
  var padded = List.filled(bytes_reached(program.input, tiles - in_place), u8(0))
  rest = input[in_place * tile_bytes..]
  padded[..rest.size].copy_from(rest)
  run_tiles(
    program,
    padded,
    whole,
    in_place,
    tiles - in_place,
    edit columns,
    edit output,
    edit suspects,
  )

  spec full_output = output
  spec full_suspects = suspects
  output.truncate(records * program.output_record_size())
  if edit suspects.last() is some(last) { last.end = min(last.end, records) }
  prove every from: Layout {
    every to: Layout {
      if is_program_for(program, from, to) {
        are_converted(from, to, input, output)
          and cover_the_faults(suspects, from, to, input)
          and are_deserved(suspects, program.group_records, from, to, input)
      }
    }
  } by {
    prove program.input_record_size() == from.size and program.output_record_size() == to.size
    prove from.size > 0
      and input.size == records * from.size
      and records == record_count(input, from.size)
    prove input.size <= tiles * tile_lanes * program.group_records * from.size
    prove records <= tiles * tile_lanes * program.group_records
    prove records * to.size <= tiles * tile_lanes * program.output.size
    the_output_is_right(program, from, to, input, tiles * tile_lanes, full_output, output)
    the_suspects_are_right(program, from, to, input, tiles * tile_lanes, full_suspects, suspects)
  }

  Converted { output, suspects }
}

// The last pair of words in a group may reach into the next.
fn bytes_reached(framing: Framing, tiles: Size) -> Size {
  tiles * tile_lanes * framing.size + pair_bytes
}

// `input` starts at the tile `first`, while `whole` and `output` start at the run's first tile.
simd fn run_tiles(
  program: Program,
  input: [u8],
  whole: ProofOnly<List<u8>>,
  first: Size,
  count: Size,
  edit columns: [Column],
  edit output: [u8],
  edit suspects: List<Suspects>,
) {
  proved require columns.size == word_count(program.input)
  proved require program.output_pairs.size == program.output.size.ceil_div(pair_bytes),
    program.group_records > 0
  proved require every at in 0..input.size {
    word_at(program.input, input, at)
      == word_at(program.input, whole, first * tile_lanes * program.input.size + at)
  }

  proved require has_output(program, whole, output, first * tile_lanes)
  proved require has_suspects(program, whole, suspects, first * tile_lanes)
  claim has_output(program, whole, output, (first + count) * tile_lanes)
  claim has_suspects(program, whole, suspects, (first + count) * tile_lanes)

  for index in 0..count {
    // The groups of the earlier tiles are converted.
    invariant has_output(program, whole, output, (first + index) * tile_lanes)

    // Those that failed a check are listed.
    invariant has_suspects(program, whole, suspects, (first + index) * tile_lanes)

    tile = first + index
    load_columns(program.input, input[index * tile_lanes * program.input.size..], edit columns)
    proof a_tile_has_its_groups(program, whole, input, first, index, columns)

    spec earlier_suspects = suspects
    strays = gather(program.padding, columns)
    misfits = add_mismatches(gather(program.must_be_zero, columns), program.must_match, columns)
    if has_any_bit(strays, misfits) {
      add_suspects(program, tile, nonzero_lanes(strays), nonzero_lanes(misfits), edit suspects)
    }

    proof a_tile_adds_its_suspects(
      program, whole, tile, strays, misfits, earlier_suspects, suspects,
    )

    store_groups(program, columns, edit output[tile * tile_lanes * program.output.size..])
  }
}

// A group's last pair can spill into the next group, so the last pairs have to be stored first.
inline fn store_groups(program: Program, columns: [Column], edit groups: [u8]) {
  proved require program.output_pairs.size == program.output.size.ceil_div(pair_bytes)
  claim has_pairs(program, columns, groups, 0)

  for pair, words in reverse program.output_pairs {
    // A pair that doesn't spill leaves the later ones alone, and covers what the last one spilled.
    invariant has_pairs(program, columns, groups, pair)

    spec before = groups
    low = build_word(words[0], columns)
    high = build_word(words[1], columns)
    if program.output.size == pair_bytes {
      store_adjacent_pairs(program.output, low, high, edit groups)
    } else {
      store_pairs(program.output, low, high, edit groups[pair * pair_bytes..])
    }

    proof a_store_adds_a_pair(program, columns, pair, low, high, before, groups)
  }
}

fn add_suspects(
  program: Program,
  tile: Size,
  strays: u64,
  misfits: u64,
  edit suspects: List<Suspects>,
) {
  proved require program.group_records > 0, start_groups(suspects, program.group_records)
  proved require are_in_order(suspects, tile * tile_lanes * program.group_records)
  claim has_added(old suspects, suspects, program.group_records, tile, strays, misfits, tile_lanes)

  var left = strays | misfits
  spec var done = 0
  while left != 0 {
    invariant 0 <= done <= tile_lanes
    invariant every bit in 0..tile_lanes {
      has_bit(left, bit) == (bit >= done and (has_bit(strays, bit) or has_bit(misfits, bit)))
    }

    decreases tile_lanes - done

    lane = left.trailing_zeros()
    proof the_lowest_bit_is_found(left)
    has_misfits = has_bit(misfits, lane)
    alike = if has_misfits { misfits } else { strays & ~misfits }
    groups = (~(alike >> lane)).trailing_zeros()
    left &= ~low_bits(lane + groups)

    first = (tile * tile_lanes + lane) * program.group_records
    end = first + groups * program.group_records
    spec before = suspects
    if edit suspects.last() is some(last)
        and last.end == first
        and last.has_misfits == has_misfits {
      last.end = end
    } else {
      suspects.push(Suspects { first, end, group_records: program.group_records, has_misfits })
    }

    proof a_run_adds_its_lanes(
      old suspects,
      before,
      suspects,
      program.group_records,
      tile,
      strays,
      misfits,
      done,
      lane,
      groups,
    )
    spec done = lane + groups
  }
}

inline fn zeros() -> Column { [[u64(0); 8]; tile_rows] }

inline fn gather(moves: [Move], columns: [Column]) -> Column {
  claim every lane in 0..tile_lanes {
    in_lane(result, lane) == gathered(moves, words_in(columns, lane))
  }

  var bits = zeros()
  for index, move in moves {
    source = columns[move.from]
    for row in 0..tile_rows {
      invariant every lane in 0..tile_lanes {
        in_lane(bits, lane)
          == gathered(moves[..index + Int(lane < row * 8)], words_in(columns, lane))
      }

      for k in 0..8 {
        bits[row][k] |= source[row][k].rotate_left(move.turn) & move.mask
      }
    }
  }

  bits
}

inline fn build_word(word: OutputWord, columns: [Column]) -> Column {
  claim every lane in 0..tile_lanes { in_lane(result, lane) == word.built(words_in(columns, lane)) }

  var bits = gather(word.moves, columns)
  for row in 0..tile_rows {
    // Each carry ends at the clear bit above its run, so none leaves the word.
    for k in 0..8 { bits[row][k] = (bits[row][k] +% word.carries) ^ word.carries }
  }

  bits
}

inline fn add_mismatches(faults: Column, checks: [Match], columns: [Column]) -> Column {
  claim every lane in 0..tile_lanes {
    in_lane(result, lane) == in_lane(faults, lane) | mismatched(checks, words_in(columns, lane))
  }

  var bits = faults
  for index, check in checks {
    word = columns[check.word]
    other = columns[check.other]
    for row in 0..tile_rows {
      for k in 0..8 {
        invariant every lane in 0..tile_lanes {
          in_lane(bits, lane)
            == in_lane(faults, lane)
              | mismatched(checks[..index + Int(lane < row * 8 + k)], words_in(columns, lane))
        }

        proof a_check_adds_its_bits(checks, index, columns, row, k)
        bits[row][k] |= (word[row][k] ^ other[row][k].rotate_left(check.turn)) & check.mask
      }
    }
  }

  bits
}

inline fn has_any_bit(a: Column, b: Column) -> Bool {
  claim if not result {
    every lane in 0..tile_lanes { in_lane(a, lane) == 0 and in_lane(b, lane) == 0 }
  }

  var union = [u64(0); 8]
  for row in 0..tile_rows {
    invariant every lane in 0..row * 8 {
      if union[lane % 8] == 0 { in_lane(a, lane) == 0 and in_lane(b, lane) == 0 }
    }

    for k in 0..8 { union[k] |= a[row][k] | b[row][k] }
  }

  nonzero_in_row(union) != 0
}

inline fn nonzero_in_row(row: Row) -> u64 {
  claim result < 256 and every k in 0..8 { has_bit(result, k) == (row[k] != 0) }

  var lanes: u64 = 0
  for k in 0..8 {
    lanes |= if row[k] != 0 { u64(1) << k } else { 0 }
  }

  lanes
}

// Returns a bit for each lane.
inline fn nonzero_lanes(column: Column) -> u64 {
  claim every lane in 0..tile_lanes { has_bit(result, lane) == (in_lane(column, lane) != 0) }

  var lanes: u64 = 0
  for row in 0..tile_rows { lanes |= nonzero_in_row(column[row]) << (row * 8) }

  lanes
}

inline fn in_order(framing: Framing, words: Row) -> Row {
  claim every k in 0..8 { result[k] == ordered(framing, words[k]) }

  var row = words
  if framing.byte_order is :big {
    for k in 0..8 { row[k] = row[k].swap_bytes() }
  }

  row
}

inline fn load_columns(framing: Framing, groups: [u8], edit columns: [Column]) {
  proved require columns.size == word_count(framing)
  claim columns.is_empty() or (tile_lanes - 1) * framing.size + columns.size * 8 <= groups.size
  claim every lane in 0..tile_lanes {
    words_in(columns, lane) == words_at(framing, groups, lane * framing.size)
  }

  if framing.size == pair_bytes {
    load_adjacent_pairs(framing, groups, edit columns)
  } else {
    for pair in 0..columns.size / 2 {
      invariant pair == 0 or (tile_lanes - 1) * framing.size + pair * pair_bytes <= groups.size
      invariant every word in 0..pair * 2 {
        is_loaded(framing, groups, word * 8, columns[word], tile_lanes)
      }

      proof words_are_alike_in_a_slice(framing, groups, pair * pair_bytes)
      load_pairs(framing, groups[pair * pair_bytes..], edit columns[pair * 2..])
    }
  }
}

// Loads a pair of words from each group into the first two columns. The loops in this function and
// the next three are shaped so that each becomes one load, store or shuffle.
inline fn load_pairs(framing: Framing, bytes: [u8], edit columns: [Column]) {
  require (tile_lanes - 1) * framing.size + pair_bytes <= bytes.size, columns.size >= 2
  claim is_loaded(framing, bytes, 0, columns[0], tile_lanes)
  claim is_loaded(framing, bytes, 8, columns[1], tile_lanes)

  stride = framing.size
  for row in 0..tile_rows {
    var evens = [u64(0); 8], odds = [u64(0); 8], low = [u64(0); 8], high = [u64(0); 8]
    for quarter in 0..4 {
      at = (row * 8 + quarter * 2) * stride
      for k in 0..2 { evens[quarter * 2 + k] = bytes.load_le64(at + k * 8) }
      for k in 0..2 { odds[quarter * 2 + k] = bytes.load_le64(at + stride + k * 8) }
    }

    for k in 0..8 {
      low[k] = if k % 2 == 0 { evens[k] } else { odds[k ^ 1] }
    }

    for k in 0..8 {
      high[k] = if k % 2 == 0 { evens[k ^ 1] } else { odds[k] }
    }

    columns[0][row] = in_order(framing, low)
    columns[1][row] = in_order(framing, high)
  }
}

inline fn store_pairs(framing: Framing, low: Column, high: Column, edit bytes: [u8]) {
  require (tile_lanes - 1) * framing.size + pair_bytes <= bytes.size
  claim is_stored(framing, low, high, old bytes, bytes, tile_lanes)

  stride = framing.size
  for row in 0..tile_rows {
    lows = in_order(framing, low[row])
    highs = in_order(framing, high[row])
    var evens = [u64(0); 8], odds = [u64(0); 8]
    for k in 0..8 {
      evens[k] = if k % 2 == 0 { lows[k] } else { highs[k ^ 1] }
    }

    for k in 0..8 {
      odds[k] = if k % 2 == 0 { lows[k ^ 1] } else { highs[k] }
    }

    for quarter in 0..4 {
      at = (row * 8 + quarter * 2) * stride
      spec before_even = bytes
      store_quarter(evens, quarter, at, edit bytes)
      proof a_store_adds_a_lane(
        framing,
        low,
        high,
        old bytes,
        before_even,
        bytes,
        row * 8 + quarter * 2,
      )
      spec before_odd = bytes
      store_quarter(odds, quarter, at + stride, edit bytes)
      proof a_store_adds_a_lane(
        framing,
        low,
        high,
        old bytes,
        before_odd,
        bytes,
        row * 8 + quarter * 2 + 1,
      )
    }
  }
}

inline fn store_quarter(words: Row, quarter: Int, at: Int, edit bytes: [u8]) {
  claim 0 <= at and at + pair_bytes <= bytes.size
  claim bytes.load_le64(at) == words[quarter * 2]
    and bytes.load_le64(at + 8) == words[quarter * 2 + 1]
  claim every other in 0..bytes.size {
    at <= other < at + pair_bytes or bytes[other] == (old bytes)[other]
  }

  for k in 0..2 { bytes.store_le64(at + k * 8, words[quarter * 2 + k]) }
}

// Groups of exactly one pair can be loaded and stored four at a time.
inline fn load_adjacent_pairs(framing: Framing, bytes: [u8], edit columns: [Column]) {
  require tile_lanes * pair_bytes <= bytes.size, columns.size >= 2
  proved require framing.size == pair_bytes
  claim is_loaded(framing, bytes, 0, columns[0], tile_lanes)
  claim is_loaded(framing, bytes, 8, columns[1], tile_lanes)

  for row in 0..tile_rows {
    invariant is_loaded(framing, bytes, 0, columns[0], row * 8)
    invariant is_loaded(framing, bytes, 8, columns[1], row * 8)

    var front = [u64(0); 8], back = [u64(0); 8], low = [u64(0); 8], high = [u64(0); 8]
    for k in 0..8 { front[k] = bytes.load_le64(row * 128 + k * 8) }
    for k in 0..8 { back[k] = bytes.load_le64(row * 128 + 64 + k * 8) }
    for k in 0..8 {
      low[k] = if k < 4 { front[k % 4 * 2] } else { back[k % 4 * 2] }
    }

    for k in 0..8 {
      high[k] = if k < 4 { front[k % 4 * 2 + 1] } else { back[k % 4 * 2 + 1] }
    }

    columns[0][row] = in_order(framing, low)
    columns[1][row] = in_order(framing, high)
  }
}

inline fn store_adjacent_pairs(framing: Framing, low: Column, high: Column, edit bytes: [u8]) {
  require tile_lanes * pair_bytes <= bytes.size
  proved require framing.size == pair_bytes
  claim is_stored(framing, low, high, old bytes, bytes, tile_lanes)

  for row in 0..tile_rows {
    lows = in_order(framing, low[row])
    highs = in_order(framing, high[row])
    var front = [u64(0); 8], back = [u64(0); 8]
    for k in 0..8 {
      front[k] = if k % 2 == 0 { lows[k / 2] } else { highs[k / 2] }
    }

    for k in 0..8 {
      back[k] = if k % 2 == 0 { lows[4 + k / 2] } else { highs[4 + k / 2] }
    }

    prove every k in 0..8 {
      front[k] == pair_word(framing, low, high, row * 8 + k / 2, k % 2)
    }

    prove every k in 0..8 {
      back[k] == pair_word(framing, low, high, row * 8 + 4 + k / 2, k % 2)
    }

    for k in 0..8 {
      invariant are_adjacent(framing, low, high, bytes, row * 16 + k)

      bytes.store_le64(row * 128 + k * 8, front[k])
    }

    for k in 0..8 {
      invariant are_adjacent(framing, low, high, bytes, row * 16 + 8 + k)

      bytes.store_le64(row * 128 + 64 + k * 8, back[k])
    }
  }

  proof adjacent_words_are_stored(framing, low, high, old bytes, bytes)
}
