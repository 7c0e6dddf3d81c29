// Builds the shifts and masks that turn a record of one layout into the other.
//
// A plan sees each record as a row of 64-bit words, whatever words the compilers used. All the bits
// that need the same action share one step, even if they're from different fields.
import ./description { ByteOrder }
import ./integers { carry }
import ./layout { Field, Layout, Place }

pub data Plan { input: Framing, output: Framing, steps: List<Step> }

// How a record's bytes are read as words. The last word may reach past the end of the record.
pub data Framing { size: Size, byte_order: ByteOrder }

pub data WordBit { word: Size, bit: BitInWord }
pub type BitInWord = Int where 0 <= it < 64

// `mask` picks bits of an output word for `fill`, and of an input word for the others.
pub data Step { action: Action, mask: u64, fields: List<Text> = [] }

pub type Action =
  | move(from: Size, to: Size, left_shift: Int)
  | fill(sign: WordBit, to: Size)
  | check_zero(from: Size)
  | check_sign(sign: WordBit, from: Size)
  | check_padding(from: Size)

pub fn Framing.word_count(self) -> Size { @size.ceil_div(8) }

fn Framing.locate(self, place: Place) -> WordBit {
  byte_in_word = match @byte_order {
    :little => place.byte % 8
    :big => 7 - place.byte % 8
  }

  WordBit { word: place.byte / 8, bit: byte_in_word * 8 + place.bit }
}

// Reading each side in its own byte order usually keeps fields whole, but not always the most of
// them: a run of single bytes takes one step only if both sides are read alike. So this tries each
// way, and keeps the shortest plan.
pub fn build(from: Layout, to: Layout) -> Plan {
  var best = build_with(from, from.platform.byte_order, to, to.platform.byte_order)
  for input_order in ByteOrder.all {
    for output_order in ByteOrder.all {
      candidate = build_with(from, input_order, to, output_order)
      if candidate.steps.size < best.steps.size { best = candidate }
    }
  }

  best
}

type Builder { input: Framing, output: Framing, steps: Map<Action, Step> = Map() }

fn build_with(from: Layout, input_order: ByteOrder, to: Layout, output_order: ByteOrder) -> Plan {
  require from.fields.size == to.fields.size

  var builder = Builder {
    input: Framing { size: from.size, byte_order: input_order },
    output: Framing { size: to.size, byte_order: output_order },
  }

  for index, field in from.fields { builder.add_field(field, to.fields[index]) }
  builder.add_padding(from.padding())
  Plan { input: builder.input, output: builder.output, steps: builder.steps.values() }
}

fn Builder.add_field(edit self, from: Field, to: Field) {
  masks = carry(from.format, to.format)
  sign = @input.locate(from.places[from.format.width - 1])
  for bit, place in from.places {
    source = @input.locate(place)
    if has_bit(masks.copied, bit) {
      target = @output.locate(to.places[bit])
      @add(:move(source.word, target.word, target.bit - source.bit), source.bit, from.name)
    }

    if has_bit(masks.must_be_zero, bit) { @add(:check_zero(source.word), source.bit, from.name) }
    if has_bit(masks.must_match_sign, bit) {
      @add(:check_sign(sign, source.word), source.bit, from.name)
    }
  }

  for bit, place in to.places {
    target = @output.locate(place)
    if has_bit(masks.filled_by_sign, bit) { @add(:fill(sign, target.word), target.bit, from.name) }
  }
}

fn Builder.add_padding(edit self, padding: [u8]) {
  for byte, mask in padding {
    for bit in 0..8 {
      source = @input.locate(Place { byte, bit })
      if has_bit(mask, bit) { @add(:check_padding(source.word), source.bit, none) }
    }
  }
}

fn Builder.add(edit self, action: Action, bit: BitInWord, field: Str?) {
  edit step = @steps.get_or_insert(action, Step { action, mask: 0 })
  step.mask |= u64(1) << bit
  if field is some(name) and step.fields.last() != name { step.fields.push(name) }
}

pub fn has_bit(mask: u64, bit: BitInWord) -> Bool { (mask >> bit) & 1 == 1 }
