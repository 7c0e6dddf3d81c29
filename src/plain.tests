// Plain versions of the fast code, for the tests to compare it with.
import ./layout { Layout }
import ./plan { Framing, Plan, WordBit }

// `suspects` are the records that failed a check, by their index.
pub data Outcome { output: List<u8>, suspects: List<Size> }

// Runs a plan as its listing reads, one record at a time.
pub fn run(plan: Plan, input: [u8]) -> Outcome {
  var outcome = Outcome { output: [], suspects: [] }
  for index, record in input.chunks(plan.input.size).list() {
    inputs = read_words(plan.input, record)
    var outputs = List.filled(plan.output.word_count(), u64(0)), faults: u64 = 0
    for step in plan.steps {
      mask = step.mask
      match step.action {
        :move(from, to, shift) if shift >= 0 => outputs[to] |= (inputs[from] & mask) << shift
        :move(from, to, shift) => outputs[to] |= (inputs[from] & mask) >> -shift
        :fill(sign, to) => outputs[to] |= spread(inputs, sign) & mask
        :check_zero(from) | :check_padding(from) => faults |= inputs[from] & mask
        :check_sign(sign, from) => faults |= (inputs[from] ^ spread(inputs, sign)) & mask
      }
    }

    for word in outputs {
      is_big = plan.output.byte_order is :big
      outcome.output.extend(if is_big { word.be_bytes() } else { word.le_bytes() })
    }

    outcome.output.truncate((index + 1) * plan.output.size)
    if faults != 0 { outcome.suspects.push(index) }
  }

  outcome
}

fn read_words(framing: Framing, record: [u8]) -> List<u64> {
  record.chunks(8).map(bytes => {
    word = bytes.load_le64_padded()
    if framing.byte_order is :big { word.swap_bytes() } else { word }
  })
}

fn spread(words: [u64], sign: WordBit) -> u64 {
  if (words[sign.word] >> sign.bit) & 1 == 1 { u64.max_value() } else { 0 }
}

// Returns the findings, by looking at every field and byte of every record.
pub fn report(
  name: Str,
  from: Layout,
  to: Layout,
  input: [u8],
  first_record: Int,
  origin: Size = 0,
) -> Text {
  var text = ""
  padding = from.padding()
  for index, record in input.chunks(from.size).list() {
    start =
      "{name}[{first_record + index}] at offset {origin + (first_record + index) * from.size}:"
    for number, field in from.fields {
      var bits: u64 = 0
      for bit, place in field.places { bits |= u64((record[place.byte] >> place.bit) & 1) << bit }
      value = field.format.value(bits)
      format = to.fields[number].format
      if format.holds(value) { continue }
      text.add("{start} {field.name} is {value}, but {to.platform.name} holds only ")
      text.add("{format.lowest()} to {format.highest()}\n")
    }

    var strays = List<Text>()
    for byte, mask in padding {
      stray = record[byte] & mask
      if stray != 0 { strays.push("0x{stray.hex(2)} in byte {byte}") }
    }

    if not strays.is_empty() { text.add("{start} padding has {strays.join(", ")}\n") }
  }

  text
}
