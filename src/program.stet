// Recasts a plan in the few forms that the engine runs without looking at a step's kind.
import ./layout { Layout, Place }
import ./meaning { are_paired, has_misfit, has_stray_bits, is_converted, is_set, record_at }
import ./plan { BitInWord, Framing, Plan, Step, WordBit, has_bit, is_on, is_orderly }

part proofs/program

// The engine loads and stores two words at a time.
pub const pair_bytes = 16

// Stands for `inputs[from].rotate_left(turn) & mask`.
pub data Move { from: Size, turn: BitInWord, mask: u64 }

// The bits in `mask` have to be the same in `inputs[word]` and `inputs[other].rotate_left(turn)`.
pub data Match { word: Size, other: Size, turn: BitInWord, mask: u64 }

// An output word is the union of its moves, followed by `(word + carries) ^ carries`. That extends
// every sign in the word at once: `carries` has a run of bits that starts at each sign and stops
// one short of the last bit to fill, so a sign of 1 carries through the run into that bit.
pub type OutputWord {
  pub readonly moves: List<Move> = [],
  pub readonly carries: u64 = 0,
  sources: ProofOnly<[WordBit?; 64]> = proof_only([none; 64]),  // what each bit is a copy of
}
  claim every bit in 0..64 { is_wired(@moves, @carries, @sources, bit) }

// A program converts a *group* of records, which is as many as fit in a pair of words, or else one.
// `input` and `output` frame the whole group.
pub data Program {
  group_records: Size,
  input: Framing,
  output: Framing,
  output_pairs: List<[OutputWord; 2]>,
  padding: List<Move> = [],
  must_be_zero: List<Move> = [],
  must_match: List<Match> = [],
}

// These spec functions say what a program does to the words of a group. The engine does the same.
pub spec fn turned(words: [u64], word: Size, turn: BitInWord) -> u64 {
  (words.get(word) else 0).rotate_left(turn)
}

pub spec fn gathered(moves: [Move], words: [u64]) -> u64 {
  move = moves.last() else return 0
  gathered(moves[..moves.size - 1], words) | (turned(words, move.from, move.turn) & move.mask)
}

pub spec fn mismatched(checks: [Match], words: [u64]) -> u64 {
  check = checks.last() else return 0
  mismatched(checks[..checks.size - 1], words)
    | (((words.get(check.word) else 0) ^ turned(words, check.other, check.turn)) & check.mask)
}

pub spec fn OutputWord.built(self, words: [u64]) -> u64 {
  (gathered(@moves, words) +% @carries) ^ @carries
}

pub spec fn Program.finds_misfit(self, words: [u64]) -> Bool {
  gathered(@must_be_zero, words) != 0 or mismatched(@must_match, words) != 0
}

pub spec fn Program.finds_stray_bits(self, words: [u64]) -> Bool { gathered(@padding, words) != 0 }

pub spec fn Program.sets(self, words: [u64], target: WordBit) -> Bool {
  @output_pairs.get(target.word / 2) is some(pair)
    and has_bit(pair[target.word % 2].built(words), target.bit)
}

pub spec fn Program.writes(self, words: [u64], new_group: [u8]) -> Bool {
  every place: Place {
    if place.byte < @output.size {
      is_set(new_group, place) == @sets(words, @output.locate(place))
    }
  }
}

// The program finds just the groups that have a faulty record, and converts each of their records.
pub spec fn is_program_for(program: Program, from: Layout, to: Layout) -> Bool {
  count = program.group_records
  count >= 1
    and program.input.size == count * from.size
    and program.output.size == count * to.size
    and program.output_pairs.size == program.output.size.ceil_div(pair_bytes)
    and every group: List<u8> {
      every words: List<u64> {
        if program.input.reads(group, words) { is_right_on(program, from, to, group, words) }
      }
    }
}

pub spec fn is_right_on(
  program: Program,
  from: Layout,
  to: Layout,
  group: [u8],
  words: [u64],
) -> Bool {
  count = program.group_records
  program.finds_misfit(words)
      == (any index in 0..count { has_misfit(from, to, record_at(group, from.size, index)) })
    and program.finds_stray_bits(words)
      == (any index in 0..count { has_stray_bits(from, record_at(group, from.size, index)) })
    and every new_group: List<u8> {
      if program.writes(words, new_group) {
        every index in 0..count {
          is_converted(
            from,
            to,
            record_at(group, from.size, index),
            record_at(new_group, to.size, index),
          )
        }
      }
    }
}

pub fn compile(from: Layout, to: Layout) -> Program {
  proved require are_paired(from, to)
  claim is_program_for(result, from, to)

  group_records = max(1, pair_bytes / max(from.size, to.size))
  (old_group, new_group) = (from.repeat(group_records), to.repeat(group_records))

  // A plan can take each group as one large record, since its fields lie apart too.
  proof layout.a_repeat_is_sound(old_group, from, group_records)
  proof layout.a_repeat_is_sound(new_group, to, group_records)
  group_plan = plan.build(old_group, new_group)
  proof plan.a_plan_is_orderly(group_plan, old_group, new_group)
  program = recast(group_plan, group_records)
  prove every group: List<u8> {
    every words: List<u64> {
      if program.input.reads(group, words) { is_right_on(program, from, to, group, words) }
    }
  } by {
    plan.a_plan_is_right(group_plan, old_group, new_group, group, words)
    layout.a_group_has_its_records_misfits(old_group, new_group, from, to, group_records, group)
    layout.a_group_has_its_records_stray_bits(old_group, from, group_records, group)
    prove every made: List<u8> {
      if program.writes(words, made) {
        every index in 0..group_records {
          is_converted(
            from,
            to,
            record_at(group, from.size, index),
            record_at(made, to.size, index),
          )
        }
      }
    } by {
      prove group_plan.writes(words, made)
      layout.a_group_converts_its_records(
        old_group, new_group, from, to, group_records, group, made,
      )
    }
  }

  program
}

// The program does just what the plan does, whatever the words.
spec fn acts_like(program: Program, plan: Plan) -> Bool {
  program.input == plan.input and program.output == plan.output and every words: List<u64> {
    program.finds_misfit(words) == plan.finds_misfit(words)
      and program.finds_stray_bits(words) == plan.finds_stray_bits(words)
      and every target: WordBit {
        if target.word / 2 < program.output_pairs.size {
          program.sets(words, target) == plan.sets(words, target)
        }
      }
  }
}

fn recast(plan: Plan, group_records: Size) -> Program {
  proved require is_orderly(plan.steps)
  claim acts_like(result, plan)
  claim result.group_records == group_records
    and result.output_pairs.size == plan.output.size.ceil_div(pair_bytes)

  Plan { input, output, steps } = plan
  output_pairs =
    List.filled_by(output.size.ceil_div(pair_bytes), _ => [OutputWord {}, OutputWord {}])
  var program = Program { group_records, input, output, output_pairs }
  for index, step in steps {
    invariant every words: List<u64> {
      program.finds_misfit(words) == any done in steps[..index] { done.finds_misfit(words) }
    }

    invariant every words: List<u64> {
      program.finds_stray_bits(words) == any done in steps[..index] { done.finds_stray_bits(words) }
    }

    invariant every target: WordBit {
      if program.source_for(target) is some(source) {
        any done in steps[..index] { done.source_for(target) == source }
      }
    }

    invariant every target: WordBit {
      every done in steps[..index] {
        if done.source_for(target) is some(source) and target.word / 2 < program.output_pairs.size {
          program.source_for(target) == source
        }
      }
    }

    program.add(step)
  }

  prove every words: List<u64> {
    every target: WordBit {
      program.sets(words, target)
        == (program.source_for(target) is some(source) and is_on(words, source))
    }
  } by {
    if program.output_pairs.get(target.word / 2) is some(pair) {
      a_word_copies_its_sources(pair[target.word % 2], words, target.bit)
    }
  }

  program
}

pub fn Program.input_record_size(self) -> Size { @input.size / @group_records }
pub fn Program.output_record_size(self) -> Size { @output.size / @group_records }

fn Program.add(edit self, step: Step) {
  proved require step.stays_in_word()
  proved require every target: WordBit {
    step.source_for(target) is none or @source_for(target) is none
  }

  claim @input == old @input and @output == old @output and @group_records == old @group_records
  claim @output_pairs.size == old @output_pairs.size
  claim every target: WordBit {
    if target.word / 2 < @output_pairs.size {
      @source_for(target) == (step.source_for(target) else (old self).source_for(target))
    }
  }

  claim every words: List<u64> {
    @finds_misfit(words) == ((old self).finds_misfit(words) or step.finds_misfit(words))
  }

  claim every words: List<u64> {
    @finds_stray_bits(words) == ((old self).finds_stray_bits(words) or step.finds_stray_bits(words))
  }

  mask = step.mask
  match step.action {
    :move(from, to, left_shift) => {
      // The mask has no bit that would be shifted out, so a rotation serves for either shift.
      turn = left_shift.floor_mod(64)
      proof rotation_moves_bits(mask, turn)
      prove every bit in 0..64 {
        has_bit(mask.rotate_left(turn), bit)
          == (step.source_for(WordBit { word: to, bit }) is not none)
      }

      @output_pairs[to / 2][to % 2].add_move(Move { from, turn, mask: mask.rotate_left(turn) })
    }
    :fill(sign, to) => {
      prove every bit in 0..64 {
        has_bit(mask, bit) == (step.source_for(WordBit { word: to, bit }) is not none)
      }

      @output_pairs[to / 2][to % 2].add_fill(sign, mask)
    }
    :check_zero(from) => @must_be_zero.push(Move { from, turn: 0, mask })
    :check_sign(sign, from) => @add_sign_check(sign, from, mask)
    :check_padding(from) => @padding.push(Move { from, turn: 0, mask })
  }

  prove every words: List<u64> { masked_check_is_exact(words, step) }
}

fn OutputWord.add_move(edit self, move: Move) {
  proved require every bit in 0..64 {
    if has_bit(move.mask, bit) { @sources[bit] is none }
  }

  claim every bit in 0..64 {
    @sources[bit]
      == if has_bit(move.mask, bit) { some(move.source_for(bit)) } else { (old @sources)[bit] }
  }

  @moves.push(move)
  @sources = proof_only(with_sources(@sources, move, 64))
}

// A field's moves come before its fill in a plan, so its sign is usually just below the fill
// already.
fn OutputWord.add_fill(edit self, sign: WordBit, mask: u64) {
  proved require every bit in 0..64 {
    if has_bit(mask, bit) { @sources[bit] is none }
  }

  claim every bit in 0..64 {
    @sources[bit] == if has_bit(mask, bit) { some(sign) } else { (old @sources)[bit] }
  }

  for bit in 0..64 {
    invariant every at in 0..64 {
      @sources[at] == if at < bit and has_bit(mask, at) { some(sign) } else { (old @sources)[at] }
    }

    if not has_bit(mask, bit) { continue }
    if bit > 0 and (has_bit(mask, bit - 1) or @is_copy_of(sign, bit - 1)) {
      @carries |= u64(1) << (bit - 1)
      @sources = proof_only(with_source(@sources, bit, sign))
    } else {
      @add_move(Move { from: sign.word, turn: turn_between(sign.bit, bit), mask: u64(1) << bit })
    }
  }
}

fn OutputWord.is_copy_of(self, source: WordBit, bit: BitInWord) -> Bool {
  claim if result { @sources[bit] == source }

  turn = turn_between(source.bit, bit)
  @moves.any(move => move.from == source.word and move.turn == turn and has_bit(move.mask, bit))
}

// A bit is compared with the one above it if that's also being checked, since all such comparisons
// in a word share a step. Otherwise it's compared with the sign itself.
fn Program.add_sign_check(edit self, sign: WordBit, word: Size, mask: u64) {
  claim identical(self, Program { ..old self, must_match: @must_match })
  claim every words: List<u64> {
    (mismatched(@must_match, words) != 0)
      == (mismatched(old @must_match, words) != 0 or any bit in 0..64 {
        has_bit(mask, bit) and is_on(words, WordBit { word, bit }) != is_on(words, sign)
      })
  } by {
    mismatches_are_compared_bits(@must_match, words)
    mismatches_are_compared_bits(old @must_match, words)
    a_chain_ends_at_the_sign(words, sign, word, mask, 0)
  }

  for bit in 0..64 {
    invariant every a: WordBit {
      every b: WordBit {
        compares(@must_match, a, b)
          == (compares(old @must_match, a, b)
            or (a.word == word
              and a.bit < bit
              and has_bit(mask, a.bit)
              and b == next_in_chain(sign, word, mask, a.bit)))
      }
    }

    if not has_bit(mask, bit) { continue }
    other = if bit < 63 and has_bit(mask, bit + 1) { WordBit { word, bit: bit + 1 } } else { sign }
    wanted = Match { word, other: other.word, turn: turn_between(other.bit, bit), mask: 0 }

    // Only the latest are tried, so that a record with thousands of fields is still quick.
    recent = max(0, @must_match.size - 4)
    if edit @must_match[recent..].first_where(m => Match { ..m, mask: 0 } == wanted)
        is some(found) {
      found.mask |= u64(1) << bit
    } else {
      @must_match.push(Match { ..wanted, mask: u64(1) << bit })
    }
  }
}

fn turn_between(from: BitInWord, to: BitInWord) -> BitInWord { (to - from).floor_mod(64) }
