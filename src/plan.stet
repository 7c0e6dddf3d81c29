// Builds the shifts and masks that turn a record of one layout into the other.
//
// A plan sees each record as a row of 64-bit words, whatever words the compilers used. All the bits
// that need the same action share one step, even if they're from different fields.
import ./description { ByteOrder }
import ./integers { carry }
import ./layout { Field, Layout, Place }
import ./meaning { are_paired, has_misfit, has_stray_bits, is_converted, is_padding, is_set }

part proofs/plan

pub data Plan { input: Framing, output: Framing, steps: List<Step> }

// How a record's bytes are read as words. The last word may reach past the end of the record.
pub data Framing { size: Size, byte_order: ByteOrder }

pub data WordBit { word: Size, bit: BitInWord }
pub type BitInWord = Int where 0 <= it < 64

// `mask` picks bits of an output word for `fill`, and of an input word for the others.
pub data Step { action: Action, mask: u64, fields: List<Text> = [] }

pub type Action =
  | move(from: Size, to: Size, left_shift: Int)
  | fill(sign: WordBit, to: Size)
  | check_zero(from: Size)
  | check_sign(sign: WordBit, from: Size)
  | check_padding(from: Size)

pub fn Framing.word_count(self) -> Size { @size.ceil_div(8) }

pub fn Framing.locate(self, place: Place) -> WordBit {
  byte_in_word = match @byte_order {
    :little => place.byte % 8
    :big => 7 - place.byte % 8
  }

  WordBit { word: place.byte / 8, bit: byte_in_word * 8 + place.bit }
}

// These spec functions say what a plan does to the words of a record, just as its listing reads.
pub spec fn is_on(words: [u64], at: WordBit) -> Bool {
  words.get(at.word) is some(word) and has_bit(word, at.bit)
}

// The bit of the input that this step copies to a bit of the output, if any.
pub spec fn Step.source_for(self, target: WordBit) -> WordBit? {
  match @action {
    :move(from, to, left_shift) => {
      bit = target.bit - left_shift
      if to == target.word and 0 <= bit < 64 and has_bit(@mask, bit) {
        WordBit { word: from, bit }
      } else {
        none
      }
    }
    :fill(sign, to) if to == target.word and has_bit(@mask, target.bit) => sign
    else => none
  }
}

pub spec fn Plan.sets(self, words: [u64], target: WordBit) -> Bool {
  any step in @steps {
    step.source_for(target) is some(source) and is_on(words, source)
  }
}

pub spec fn Step.finds_misfit(self, words: [u64]) -> Bool {
  any bit in 0..64 {
    has_bit(@mask, bit) and match @action {
      :check_zero(word) => is_on(words, WordBit { word, bit })
      :check_sign(sign, word) => is_on(words, WordBit { word, bit }) != is_on(words, sign)
      else => false
    }
  }
}

pub spec fn Step.finds_stray_bits(self, words: [u64]) -> Bool {
  @action is :check_padding(word)
    and any bit in 0..64 { has_bit(@mask, bit) and is_on(words, WordBit { word, bit }) }
}

pub spec fn Plan.finds_misfit(self, words: [u64]) -> Bool {
  any step in @steps { step.finds_misfit(words) }
}

pub spec fn Plan.finds_stray_bits(self, words: [u64]) -> Bool {
  any step in @steps { step.finds_stray_bits(words) }
}

// The words have the record's bits. What they have past its end doesn't matter.
pub spec fn Framing.reads(self, record: [u8], words: [u64]) -> Bool {
  every place: Place {
    if place.byte < @size { is_on(words, @locate(place)) == is_set(record, place) }
  }
}

pub spec fn Plan.writes(self, words: [u64], new_record: [u8]) -> Bool {
  every place: Place {
    if place.byte < @output.size {
      is_set(new_record, place) == @sets(words, @output.locate(place))
    }
  }
}

// A plan from `build` finds just the records that have a fault, and keeps every value that fits.
pub proof fn a_plan_is_right(plan: Plan, from: Layout, to: Layout, record: [u8], words: [u64]) {
  require are_paired(from, to), is_plan_for(plan, from, to), plan.input.reads(record, words)

  claim plan.finds_misfit(words) == has_misfit(from, to, record)
  claim plan.finds_stray_bits(words) == has_stray_bits(from, record)
  claim every new_record: List<u8> {
    if plan.writes(words, new_record) { is_converted(from, to, record, new_record) }
  } by {
    values_are_kept(plan, from, to, record, words, new_record)
  }

  misfits_are_found(plan, from, to, record, words)
  stray_bits_are_found(plan, from, to, record, words)
}

// Reading each side in its own byte order usually keeps fields whole, but not always the most of
// them: a run of single bytes takes one step only if both sides are read alike. So this tries each
// way, and keeps the shortest plan.
pub fn build(from: Layout, to: Layout) -> Plan {
  claim is_plan_for(result, from, to)

  var best = build_with(from, from.platform.byte_order, to, to.platform.byte_order)
  for input_order in ByteOrder.all {
    for output_order in ByteOrder.all {
      candidate = build_with(from, input_order, to, output_order)
      if candidate.steps.size < best.steps.size { best = candidate }
    }
  }

  best
}

type Builder { input: Framing, output: Framing, steps: Map<Action, Step> = Map() }
  claim every action, step in @steps { step.action == action }

fn build_with(from: Layout, input_order: ByteOrder, to: Layout, output_order: ByteOrder) -> Plan {
  require from.fields.size == to.fields.size
  claim is_plan_for(result, from, to)

  var builder = Builder {
    input: Framing { size: from.size, byte_order: input_order },
    output: Framing { size: to.size, byte_order: output_order },
  }

  spec input = builder.input
  spec output = builder.output
  for index, field in from.fields {
    invariant builder.input == input and builder.output == output
    invariant every action: Action {
      every at in 0..64 {
        builder.has(action, at) == any done in 0..index {
          any bit in 0..64 {
            asks_for(input, output, from.fields[done], to.fields[done], bit, action, at)
          }
        }
      }
    }

    builder.add_field(field, to.fields[index])
  }

  builder.add_padding(from.padding())
  Plan { input: builder.input, output: builder.output, steps: builder.steps.values() }
}

fn Builder.add_field(edit self, from: Field, to: Field) {
  claim @input == old @input and @output == old @output
  claim every action: Action {
    every at in 0..64 {
      @has(action, at)
        == ((old self).has(action, at)
          or any bit in 0..64 { asks_for(@input, @output, from, to, bit, action, at) })
    }
  }

  masks = carry(from.format, to.format)
  sign = @input.locate(from.places[from.format.width - 1])
  for bit, place in from.places {
    invariant every action: Action {
      every at in 0..64 {
        @has(action, at)
          == ((old self).has(action, at)
            or (action is not :fill(_, _)
              and any done in 0..bit { asks_for(@input, @output, from, to, done, action, at) }))
      }
    }

    source = @input.locate(place)
    if has_bit(masks.copied, bit) {
      target = @output.locate(to.places[bit])
      @add(:move(source.word, target.word, target.bit - source.bit), source.bit, from.name)
    }

    if has_bit(masks.must_be_zero, bit) { @add(:check_zero(source.word), source.bit, from.name) }
    if has_bit(masks.must_match_sign, bit) {
      @add(:check_sign(sign, source.word), source.bit, from.name)
    }
  }

  spec unfilled = self
  for bit, place in to.places {
    invariant every action: Action {
      every at in 0..64 {
        @has(action, at)
          == (unfilled.has(action, at)
            or (action is :fill(_, _)
              and any done in 0..bit { asks_for(@input, @output, from, to, done, action, at) }))
      }
    }

    target = @output.locate(place)
    if has_bit(masks.filled_by_sign, bit) { @add(:fill(sign, target.word), target.bit, from.name) }
  }
}

fn Builder.add_padding(edit self, padding: [u8]) {
  claim @has_added_padding(old self, padding, 8 * padding.size)

  for byte, mask in padding {
    for bit in 0..8 {
      invariant @has_added_padding(old self, padding, 8 * byte + bit)

      source = @input.locate(Place { byte, bit })
      if has_bit(mask, bit) { @add(:check_padding(source.word), source.bit, none) }
    }
  }
}

fn Builder.add(edit self, action: Action, bit: BitInWord, field: Str?) {
  claim @input == old @input and @output == old @output
  claim every other: Action {
    every at in 0..64 {
      @has(other, at) == ((old self).has(other, at) or (other == action and at == bit))
    }
  }

  edit step = @steps.get_or_insert(action, Step { action, mask: 0 })
  step.mask |= u64(1) << bit
  if field is some(name) and step.fields.last() != name { step.fields.push(name) }
}

pub fn has_bit(mask: u64, bit: BitInWord) -> Bool { (mask >> bit) & 1 == 1 }
