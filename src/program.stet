// Recasts a plan in the few forms that the engine runs without looking at a step's kind.
import ./layout { Layout }
import ./plan { BitInWord, Framing, Plan, Step, WordBit, has_bit }

// The engine loads and stores two words at a time.
pub const pair_bytes = 16

// Stands for `inputs[from].rotate_left(turn) & mask`.
pub data Move { from: Size, turn: BitInWord, mask: u64 }

// The bits in `mask` have to be the same in `inputs[word]` and `inputs[other].rotate_left(turn)`.
pub data Match { word: Size, other: Size, turn: BitInWord, mask: u64 }

// An output word is the union of its moves, followed by `(word + carries) ^ carries`. That extends
// every sign in the word at once: `carries` has a run of bits that starts at each sign and stops
// one short of the last bit to fill, so a sign of 1 carries through the run into that bit.
pub data OutputWord { moves: List<Move> = [], carries: u64 = 0 }

// A program converts a *group* of records, which is as many as fit in a pair of words, or else one.
// `input` and `output` frame the whole group.
pub data Program {
  group_records: Size,
  input: Framing,
  output: Framing,
  output_pairs: List<[OutputWord; 2]>,
  padding: List<Move> = [],
  must_be_zero: List<Move> = [],
  must_match: List<Match> = [],
}

pub fn compile(from: Layout, to: Layout) -> Program {
  group_records = max(1, pair_bytes / max(from.size, to.size))
  Plan { input, output, steps } = plan.build(from.repeat(group_records), to.repeat(group_records))
  output_pairs =
    List.filled_by(output.size.ceil_div(pair_bytes), _ => [OutputWord {}, OutputWord {}])
  var program = Program { group_records, input, output, output_pairs }
  for step in steps { program.add(step) }
  program
}

pub fn Program.input_record_size(self) -> Size { @input.size / @group_records }
pub fn Program.output_record_size(self) -> Size { @output.size / @group_records }

fn Program.add(edit self, step: Step) {
  mask = step.mask
  match step.action {
    :move(from, to, left_shift) => {
      // The mask has no bit that would be shifted out, so a rotation serves for either shift.
      turn = left_shift.floor_mod(64)
      @output_pairs[to / 2][to % 2].moves.push(Move { from, turn, mask: mask.rotate_left(turn) })
    }
    :fill(sign, to) => @output_pairs[to / 2][to % 2].add_fill(sign, mask)
    :check_zero(from) => @must_be_zero.push(Move { from, turn: 0, mask })
    :check_sign(sign, from) => @add_sign_check(sign, from, mask)
    :check_padding(from) => @padding.push(Move { from, turn: 0, mask })
  }
}

// A field's moves come before its fill in a plan, so its sign is usually just below the fill
// already.
fn OutputWord.add_fill(edit self, sign: WordBit, mask: u64) {
  for bit in 0..64 {
    if not has_bit(mask, bit) { continue }
    if bit > 0 and (has_bit(mask, bit - 1) or @is_copy_of(sign, bit - 1)) {
      @carries |= u64(1) << (bit - 1)
    } else {
      @moves.push(Move { from: sign.word, turn: turn_between(sign.bit, bit), mask: u64(1) << bit })
    }
  }
}

fn OutputWord.is_copy_of(self, source: WordBit, bit: BitInWord) -> Bool {
  turn = turn_between(source.bit, bit)
  @moves.any(move => move.from == source.word and move.turn == turn and has_bit(move.mask, bit))
}

// A bit is compared with the one above it if that's also being checked, since all such comparisons
// in a word share a step. Otherwise it's compared with the sign itself.
fn Program.add_sign_check(edit self, sign: WordBit, word: Size, mask: u64) {
  for bit in 0..64 {
    if not has_bit(mask, bit) { continue }
    other = if bit < 63 and has_bit(mask, bit + 1) { WordBit { word, bit: bit + 1 } } else { sign }
    wanted = Match { word, other: other.word, turn: turn_between(other.bit, bit), mask: 0 }

    // Only the latest are tried, so that a record with thousands of fields is still quick.
    recent = max(0, @must_match.size - 4)
    if edit @must_match[recent..].first_where(m => Match { ..m, mask: 0 } == wanted)
        is some(found) {
      found.mask |= u64(1) << bit
    } else {
      @must_match.push(Match { ..wanted, mask: u64(1) << bit })
    }
  }
}

fn turn_between(from: BitInWord, to: BitInWord) -> BitInWord { (to - from).floor_mod(64) }
