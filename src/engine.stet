// Runs a plan over many records.
//
// It takes a tile of records at a time, and turns each of their words into a column. A step is then
// decoded once for the whole tile, and runs as a few vector instructions.
import ./plan { Framing, Plan, Step, WordBit }

const tile_records = 64

type Column = [u64; tile_records]

// `suspects` are the records that failed a check, by their index. One that only has stray padding
// is converted correctly, but the output for a value that doesn't fit is meaningless.
pub data Converted { output: List<u8>, suspects: List<Size> }

type Tile { inputs: List<Column>, outputs: List<Column> }

pub fn run(plan: Plan, input: [u8]) -> Converted {
  require plan.input.size > 0, input.size % plan.input.size == 0

  count = input.size / plan.input.size
  var tile = Tile {
    inputs: List.filled(plan.input.word_count(), [u64(0); tile_records]),
    outputs: List.filled(plan.output.word_count(), [u64(0); tile_records]),
  }

  var output = List.filled(bytes_reached(plan.output, count.round_up(tile_records)), u8(0))
  var suspects = List<Size>()
  for first in 0..count by tile_records {
    tile.load(plan.input, input[first * plan.input.size..])
    var failed = run_steps(plan.steps, tile.inputs, edit tile.outputs)
    store_columns(plan.output, tile.outputs, edit output[first * plan.output.size..])
    while failed != 0 {
      suspects.push(first + failed.trailing_zeros())
      failed &= failed - 1
    }
  }

  output.truncate(count * plan.output.size)
  Converted { output, suspects }
}

// The last word of the last record may reach up to seven bytes further.
fn bytes_reached(framing: Framing, records: Size) -> Size { records * framing.size + 7 }

// At the end of the input, the tile is filled up with records of zeros, which pass every check.
fn Tile.load(edit self, framing: Framing, records: [u8]) {
  needed = bytes_reached(framing, tile_records)
  if records.size >= needed {
    load_columns(framing, records, edit @inputs)
  } else {
    var padded = copy records
    padded.grow_to(needed, 0)
    load_columns(framing, padded, edit @inputs)
  }
}

simd fn load_columns(framing: Framing, records: [u8], edit columns: [Column]) {
  for word in 0..columns.size {
    edit column = columns[word]
    for k in 0..tile_records { column[k] = records.load_le64(k * framing.size + word * 8) }
    if framing.byte_order is :big {
      for k in 0..tile_records { column[k] = column[k].swap_bytes() }
    }
  }
}

// A record's last word can spill into the next record, so the last words have to be stored first.
simd fn store_columns(framing: Framing, columns: [Column], edit records: [u8]) {
  for word, column in reverse columns {
    for k in 0..tile_records {
      at = k * framing.size + word * 8
      match framing.byte_order {
        :little => records.store_le64(at, column[k])
        :big => records.store_be64(at, column[k])
      }
    }
  }
}

// Returns a bit for each record of the tile, which is set if it failed a check.
simd fn run_steps(steps: [Step], inputs: [Column], edit outputs: [Column]) -> u64 {
  var faults = [u64(0); tile_records]
  for edit column in outputs { column.fill(0) }
  for step in steps {
    mask = step.mask
    match step.action {
      :move(from, to, left_shift) => {
        // The mask has no bit that would be shifted out, so one rotation serves for either shift.
        turn = left_shift.floor_mod(64)
        source = inputs[from]
        edit target = outputs[to]
        for k in 0..tile_records { target[k] |= (source[k] & mask).rotate_left(turn) }
      }
      :fill(sign, to) => {
        signs = inputs[sign.word]
        edit target = outputs[to]
        for k in 0..tile_records { target[k] |= spread(signs[k], sign) & mask }
      }
      :check_zero(from) | :check_padding(from) => {
        source = inputs[from]
        for k in 0..tile_records { faults[k] |= source[k] & mask }
      }
      :check_sign(sign, from) => {
        source = inputs[from]
        signs = inputs[sign.word]
        for k in 0..tile_records { faults[k] |= (source[k] ^ spread(signs[k], sign)) & mask }
      }
    }
  }

  var failed: u64 = 0
  for k in 0..tile_records {
    failed |= if faults[k] != 0 { u64(1) << k } else { 0 }
  }

  failed
}

// Returns a word in which every bit is the sign bit.
inline fn spread(word: u64, sign: WordBit) -> u64 { u64(0) -% ((word >> sign.bit) & 1) }
