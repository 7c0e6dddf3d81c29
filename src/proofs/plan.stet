// A plan has just the bits that the fields and the padding ask for, and those are the right ones.
part of plan

import ../integers { is_copied, is_filled, must_be_zero, must_match_sign }
import ../meaning { digit, fits, is_misfit, is_negative, value_of }

// Whether this bit of a field needs the bit `at` in the mask of this action.
spec fn asks_for(
  input: Framing,
  output: Framing,
  from: Field,
  to: Field,
  bit: Int,
  action: Action,
  at: Int,
) -> Bool {
  sign = input.locate(from.places[from.format.width - 1])
  match action {
    :move(source, target, left_shift) => is_copied(from.format, to.format, bit)
      and is_at(input, from.places[bit], source, at)
      and is_at(output, to.places[bit], target, at + left_shift)
    :fill(copied, target) => is_filled(from.format, to.format, bit)
      and copied == sign
      and is_at(output, to.places[bit], target, at)
    :check_zero(source) =>
      must_be_zero(from.format, to.format, bit) and is_at(input, from.places[bit], source, at)
    :check_sign(compared, source) => must_match_sign(from.format, to.format, bit)
      and compared == sign
      and is_at(input, from.places[bit], source, at)
    :check_padding(_) => false
  }
}

spec fn is_at(framing: Framing, place: Place, word: Int, bit: Int) -> Bool {
  framing.locate(place).word == word and framing.locate(place).bit == bit
}

spec fn Builder.has(self, action: Action, at: BitInWord) -> Bool {
  @steps.get(action) is some(step) and has_bit(step.mask, at)
}

// The builder has gained a check for each of the first `count` bits that's set in `padding`.
spec fn Builder.has_added_padding(self, before: Builder, padding: [u8], count: Int) -> Bool {
  @input == before.input and @output == before.output and every action: Action {
    every at in 0..64 {
      @has(action, at)
        == (before.has(action, at)
          or (action is :check_padding(word) and any place: Place {
            8 * place.byte + place.bit < count
              and is_set(padding, place)
              and is_at(@input, place, word, at)
          }))
    }
  }
}

spec fn Plan.has(self, action: Action, at: BitInWord) -> Bool {
  any step in @steps { step.action == action and has_bit(step.mask, at) }
}

spec fn is_needed(plan: Plan, from: Layout, to: Layout, action: Action, at: Int) -> Bool {
  if action is :check_padding(word) {
    return any place: Place {
      place.byte < from.size and is_padding(from, place) and is_at(plan.input, place, word, at)
    }
  }

  any index in 0..min(from.fields.size, to.fields.size) {
    any bit in 0..64 {
      asks_for(plan.input, plan.output, from.fields[index], to.fields[index], bit, action, at)
    }
  }
}

pub spec fn is_plan_for(plan: Plan, from: Layout, to: Layout) -> Bool {
  plan.input.size == from.size
    and plan.output.size == to.size
    and (every i, a in plan.steps {
      every j, b in plan.steps {
        if a.action == b.action { i == j }
      }
    })
    and every action: Action {
      every at in 0..64 {
        plan.has(action, at) == is_needed(plan, from, to, action, at)
      }
    }
}

proof fn stray_bits_are_found(plan: Plan, from: Layout, to: Layout, record: [u8], words: [u64]) {
  require is_plan_for(plan, from, to), plan.input.reads(record, words)

  claim plan.finds_stray_bits(words) == has_stray_bits(from, record)

  prove every place: Place {
    if place.byte < from.size and is_padding(from, place) {
      plan.has(:check_padding(plan.input.locate(place).word), plan.input.locate(place).bit)
    }
  }
}

// The field fails one of the checks on this bit.
spec fn fails_at(from: Field, to: Field, record: [u8], bit: Int) -> Bool {
  (must_be_zero(from.format, to.format, bit) and digit(from, record, bit))
    or (must_match_sign(from.format, to.format, bit)
      and digit(from, record, bit) != is_negative(from, record))
}

proof fn a_misfit_fails_a_check(from: Field, to: Field, record: [u8]) {
  claim fits(value_of(from, record), to.format)
    == not any bit in 0..64 { fails_at(from, to, record, bit) }

  meaning.a_value_fits_if_its_high_digits_are_spare(from, record, to.format)
}

proof fn misfits_are_found(plan: Plan, from: Layout, to: Layout, record: [u8], words: [u64]) {
  require are_paired(from, to), is_plan_for(plan, from, to), plan.input.reads(record, words)

  claim plan.finds_misfit(words) == has_misfit(from, to, record)

  prove every index, field in from.fields {
    is_misfit(from, to, record, index)
      == any bit in 0..64 { fails_at(field, to.fields[index], record, bit) }
  } by {
    a_misfit_fails_a_check(field, to.fields[index], record)
  }

  prove every index, field in from.fields {
    every bit in 0..64 {
      if fails_at(field, to.fields[index], record, bit) { plan.finds_misfit(words) }
    }
  } by {
    spec source = plan.input.locate(field.places[bit])
    spec sign = plan.input.locate(field.places[field.format.width - 1])
    spec action: Action = if must_be_zero(field.format, to.fields[index].format, bit) {
      :check_zero(source.word)
    } else {
      :check_sign(sign, source.word)
    }

    prove asks_for(plan.input, plan.output, field, to.fields[index], bit, action, source.bit)
  }
}

// The one action that writes this bit of a field, and the bit of its mask that does so.
spec fn writer_of(plan: Plan, from: Field, to: Field, bit: Int) -> (Action, BitInWord) {
  require 0 <= bit < to.format.width

  source = plan.input.locate(from.places[min(bit, from.format.width - 1)])
  target = plan.output.locate(to.places[bit])
  if bit < from.format.width {
    return (:move(source.word, target.word, target.bit - source.bit), source.bit)
  }

  (:fill(source, target.word), target.bit)
}

// A step only writes to fields, and only as they ask.
proof fn a_step_writes_as_asked(plan: Plan, from: Layout, to: Layout, step: Step, target: WordBit) {
  require are_paired(from, to), is_plan_for(plan, from, to)
  require plan.steps.has(step), step.source_for(target) is not none

  claim any index, field in to.fields {
    any bit, place in field.places {
      plan.output.locate(place) == target
        and (is_copied(from.fields[index].format, field.format, bit)
          or is_filled(from.fields[index].format, field.format, bit))
        and step.action == writer_of(plan, from.fields[index], field, bit).0
        and step.source_for(target) == plan.input.locate(
          from.fields[index].places[min(bit, from.fields[index].format.width - 1)]
        )
    }
  }

  spec at = if step.action is :move(_, _, left_shift) {
    target.bit - left_shift
  } else {
    target.bit
  }

  prove plan.has(step.action, at)
}

proof fn a_digit_is_written(
  plan: Plan,
  from: Layout,
  to: Layout,
  record: [u8],
  words: [u64],
  index: Int,
  bit: Int,
) {
  require are_paired(from, to), is_plan_for(plan, from, to), plan.input.reads(record, words)
  require 0 <= index < to.fields.size, 0 <= bit < to.fields[index].format.width

  spec field = from.fields[index]
  spec new_field = to.fields[index]
  spec target = plan.output.locate(new_field.places[bit])
  spec is_written =
    is_copied(field.format, new_field.format, bit) or is_filled(field.format, new_field.format, bit)
  claim plan.sets(words, target) == (is_written and digit(field, record, bit))

  spec source = plan.input.locate(field.places[min(bit, field.format.width - 1)])
  prove every step in plan.steps {
    if step.source_for(target) is not none { is_written and step.source_for(target) == source }
  } by {
    a_step_writes_as_asked(plan, from, to, step, target)
  }

  if is_written {
    spec writer = writer_of(plan, field, new_field, bit)
    prove asks_for(plan.input, plan.output, field, new_field, bit, writer.0, writer.1)
  }
}

proof fn a_value_is_kept(from: Field, to: Field, record: [u8], new_record: [u8]) {
  require fits(value_of(from, record), to.format)
  require every bit, place in to.places {
    is_set(new_record, place)
      == ((is_copied(from.format, to.format, bit) or is_filled(from.format, to.format, bit))
        and digit(from, record, bit))
  }

  claim value_of(to, new_record) == value_of(from, record)

  meaning.a_value_fits_if_its_high_digits_are_spare(from, record, to.format)

  meaning.like_digits_make_like_values(from, record, to, new_record, 0)
}

pub proof fn values_are_kept(
  plan: Plan,
  from: Layout,
  to: Layout,
  record: [u8],
  words: [u64],
  new_record: [u8],
) {
  require are_paired(from, to), is_plan_for(plan, from, to), plan.input.reads(record, words)
  require plan.writes(words, new_record)

  claim is_converted(from, to, record, new_record)

  prove every index, field in from.fields {
    if not is_misfit(from, to, record, index) {
      value_of(to.fields[index], new_record) == value_of(field, record)
    }
  } by {
    spec new_field = to.fields[index]
    prove every bit, place in new_field.places {
      is_set(new_record, place)
        == ((is_copied(field.format, new_field.format, bit)
            or is_filled(field.format, new_field.format, bit))
          and digit(field, record, bit))
    } by {
      a_digit_is_written(plan, from, to, record, words, index, bit)
    }

    a_value_is_kept(field, new_field, record, new_record)
  }

  prove every place: Place {
    every step in plan.steps {
      if step.source_for(plan.output.locate(place)) is not none { not is_padding(to, place) }
    }
  } by {
    a_step_writes_as_asked(plan, from, to, step, plan.output.locate(place))
  }
}

// No two steps write the same bit, and no move shifts a bit out of its word.
pub spec fn is_orderly(steps: [Step]) -> Bool {
  (every step in steps { step.stays_in_word() }) and every j, b in steps {
    every a in steps[..j] {
      every target: WordBit { a.source_for(target) is none or b.source_for(target) is none }
    }
  }
}

pub spec fn Step.stays_in_word(self) -> Bool {
  if @action is :move(_, _, left_shift) {
    every bit in 0..64 {
      if has_bit(@mask, bit) { 0 <= bit + left_shift < 64 }
    }
  }
}

pub proof fn a_plan_is_orderly(plan: Plan, from: Layout, to: Layout) {
  require are_paired(from, to), is_plan_for(plan, from, to)

  claim is_orderly(plan.steps)

  prove every a in plan.steps {
    every b in plan.steps {
      every target: WordBit {
        if a.source_for(target) is not none and b.source_for(target) is not none {
          a.action == b.action
        }
      }
    }
  } by {
    a_step_writes_as_asked(plan, from, to, a, target)
    a_step_writes_as_asked(plan, from, to, b, target)
  }
}
