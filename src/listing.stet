// Writes out a plan for a person to read.
import unicode
import ./plan { Framing, Plan, Step, WordBit }

pub fn list(plan: Plan) -> Text {
  checks = plan.steps.filter(step => step.action is not (:move(_, _, _) | :fill(_, _)))
  writes = plan.steps.filter(step => step.action is :move(_, _, _) | :fill(_, _))
  rows = (checks + writes).map(step => [describe(step), step.fields.join(" ")].list())
  loads = words("in", plan.input)
  stores = words("out", plan.output)
  "{loads}\n{unicode.format_table(rows, [])}\n{stores}"
}

fn words(name: Str, framing: Framing) -> Text {
  var text = ""
  for word in 0..framing.word_count() {
    bytes = "bytes {word * 8} to {word * 8 + 7}, {framing.byte_order.name}-endian"
    spare = word * 8 + 8 - framing.size
    unused = if spare > 0 { ", with the last {spare} unused" } else { "" }
    text.add("{name}{word} is {bytes}{unused}\n")
  }

  text
}

fn describe(step: Step) -> Text {
  mask = "0x{step.mask.hex(16)}"
  match step.action {
    :move(from, to, 0) => "out{to} |= in{from} & {mask}"
    :move(from, to, shift) if shift > 0 => "out{to} |= (in{from} & {mask}) << {shift}"
    :move(from, to, shift) => "out{to} |= (in{from} & {mask}) >> {-shift}"
    :fill(sign, to) => "out{to} |= {spread(sign)} & {mask}"
    :check_zero(from) => "too wide if in{from} & {mask}"
    :check_sign(sign, from) => "too wide if (in{from} ^ {spread(sign)}) & {mask}"
    :check_padding(from) => "stray bits if in{from} & {mask}"
  }
}

fn spread(sign: WordBit) -> Text { "sign(in{sign.word}, {sign.bit})" }
