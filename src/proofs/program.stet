// Rotations, carries and chained comparisons, a bit at a time.
part of program

spec fn Move.source_for(self, bit: BitInWord) -> WordBit {
  WordBit { word: @from, bit: (bit - @turn + 64) % 64 }
}

spec fn Program.source_for(self, target: WordBit) -> WordBit? {
  pair = try @output_pairs.get(target.word / 2)
  pair[target.word % 2].sources[target.bit]
}

// The bit gets its source from a move or from a carry, and never from both.
spec fn is_wired(moves: [Move], carries: u64, sources: [WordBit?; 64], bit: BitInWord) -> Bool {
  is_moved = any move in moves { has_bit(move.mask, bit) }
  (every move in moves {
    if has_bit(move.mask, bit) { sources[bit] == move.source_for(bit) }
  })
    and if bit > 0 and has_bit(carries, bit - 1) {
      not is_moved and sources[bit] is not none and sources[bit] == sources[bit - 1]
    } else {
      is_moved or sources[bit] is none
    }
}

spec fn with_source(sources: [WordBit?; 64], bit: BitInWord, source: WordBit) -> [WordBit?; 64] {
  var changed = sources
  changed[bit] = source
  changed
}

spec fn with_sources(sources: [WordBit?; 64], move: Move, count: Int) -> [WordBit?; 64] {
  require 0 <= count <= 64
  claim every bit in 0..64 {
    result[bit]
      == if bit < count and has_bit(move.mask, bit) {
        some(move.source_for(bit))
      } else {
        sources[bit]
      }
  }

  if count == 0 { return sources }
  lower = with_sources(sources, move, count - 1)
  if has_bit(move.mask, count - 1) {
    with_source(lower, count - 1, move.source_for(count - 1))
  } else {
    lower
  }
}

proof fn rotation_moves_bits(word: u64, turn: BitInWord) {
  claim every bit in 0..64 {
    has_bit(word.rotate_left(turn), bit) == has_bit(word, (bit - turn + 64) % 64)
  } by bits
}

proof fn gathering_copies_bits(moves: [Move], words: [u64], bit: BitInWord) {
  claim has_bit(gathered(moves, words), bit) == any move in moves {
    has_bit(move.mask, bit) and is_on(words, move.source_for(bit))
  }

  if moves.last() is some(move) {
    gathering_copies_bits(moves[..moves.size - 1], words, bit)
    rotation_moves_bits(words.get(move.from) else 0, move.turn)
  }
}

// One addition copies each bit in `carries` to the bit above it, if nothing was moved there.
proof fn carries_copy_upward(moved: u64, carries: u64, bit: BitInWord) {
  require every at in 1..64 { not (has_bit(carries, at - 1) and has_bit(moved, at)) }

  spec sum = (moved +% carries) ^ carries
  claim has_bit(sum, bit)
    == if bit > 0 and has_bit(carries, bit - 1) {
      has_bit(sum, bit - 1)
    } else {
      has_bit(moved, bit)
    } by bits
}

proof fn a_word_copies_its_sources(word: OutputWord, words: [u64], bit: BitInWord) {
  decreases bit

  claim has_bit(word.built(words), bit)
    == (word.sources[bit] is some(source) and is_on(words, source))

  carries_copy_upward(gathered(word.moves, words), word.carries, bit)
  gathering_copies_bits(word.moves, words, bit)
  if bit > 0 { a_word_copies_its_sources(word, words, bit - 1) }
}

spec fn masked_check_is_exact(words: [u64], step: Step) -> Bool {
  if step.action is :check_zero(word) | :check_padding(word) {
    (turned(words, word, 0) & step.mask != 0) == any bit in 0..64 {
      has_bit(step.mask, bit) and is_on(words, WordBit { word, bit })
    }
  }
}

spec fn Match.other_for(self, bit: BitInWord) -> WordBit {
  WordBit { word: @other, bit: (bit - @turn + 64) % 64 }
}

spec fn compares(checks: [Match], a: WordBit, b: WordBit) -> Bool {
  any check in checks {
    check.word == a.word and has_bit(check.mask, a.bit) and check.other_for(a.bit) == b
  }
}

proof fn a_mismatch_is_a_pair_of_bits(checks: [Match], words: [u64], bit: BitInWord) {
  claim has_bit(mismatched(checks, words), bit) == any check in checks {
    has_bit(check.mask, bit)
      and is_on(words, WordBit { word: check.word, bit }) != is_on(words, check.other_for(bit))
  }

  if checks.last() is some(check) {
    a_mismatch_is_a_pair_of_bits(checks[..checks.size - 1], words, bit)
    rotation_moves_bits(words.get(check.other) else 0, check.turn)
  }
}

proof fn mismatches_are_compared_bits(checks: [Match], words: [u64]) {
  claim (mismatched(checks, words) != 0) == any a: WordBit {
    any b: WordBit {
      compares(checks, a, b) and is_on(words, a) != is_on(words, b)
    }
  }

  prove every bit in 0..64 {
    has_bit(mismatched(checks, words), bit) == any check in checks {
      has_bit(check.mask, bit)
        and is_on(words, WordBit { word: check.word, bit }) != is_on(words, check.other_for(bit))
    }
  } by {
    a_mismatch_is_a_pair_of_bits(checks, words, bit)
  }
}

spec fn next_in_chain(sign: WordBit, word: Size, mask: u64, bit: BitInWord) -> WordBit {
  if bit < 63 and has_bit(mask, bit + 1) { WordBit { word, bit: bit + 1 } } else { sign }
}

proof fn a_chain_ends_at_the_sign(words: [u64], sign: WordBit, word: Size, mask: u64, low: Int) {
  require 0 <= low <= 64
  decreases 64 - low

  claim (any bit in low..64 {
    has_bit(mask, bit) and is_on(words, WordBit { word, bit }) != is_on(words, sign)
  })
    == any bit in low..64 {
      has_bit(mask, bit)
        and is_on(words, WordBit { word, bit })
          != is_on(words, next_in_chain(sign, word, mask, bit))
    }

  if low < 64 { a_chain_ends_at_the_sign(words, sign, word, mask, low + 1) }
}
