// A plain model of the two compilers, from README.md's rules, which shares no code with the
// program. It makes up descriptions, and packs numbers into records with ordinary arithmetic.
import random { Rng }

data Machine {
  is_big: Bool,
  is_high_first: Bool,
  word_bits: Int?,
  straddles: Bool,
  max_align: Int,
  int_bits: Int,
  long_bits: Int,
  is_char_signed: Bool,
  is_field_signed: Bool,
  shares_words: Bool = false,
  sector_bytes: Int,
}

// A member as one machine sees it.
data Slot { name: Text?, type_bits: Int, width: Int?, is_signed: Bool }

pub data Side { machine: Machine, slots: List<Slot> }

// `text` describes the struct R and the platforms old and new.
pub data World { text: Text, old_side: Side, new_side: Side }

pub data Range { name: Text, lowest: i128, highest: i128 }

const type_names: List<Text> = [
  "u8", "s8", "u16", "s16", "u32", "s32", "u64", "s64", "char", "int", "unsigned", "signed", "long",
]

pub fn make_world(edit rng: Rng) -> World { make_world_of(edit rng, 14, type_names) }

// Its records are usually of 8 bytes or less.
pub fn make_small_world(edit rng: Rng) -> World { make_world_of(edit rng, 4, type_names[..4]) }

fn make_world_of(edit rng: Rng, max_members: Int, types: [Text]) -> World {
  (old_machine, new_machine) = (make_machine(edit rng), make_machine(edit rng))
  world = make_struct(edit rng, "R", old_machine, new_machine, max_members, types)
  World { ..world, text: old_machine.text("old") + new_machine.text("new") + world.text }
}

// The result's text describes just the struct.
fn make_struct(
  edit rng: Rng,
  struct_name: Str,
  old_machine: Machine,
  new_machine: Machine,
  max_members: Int,
  types: [Text],
) -> World {
  var old_side = Side { machine: old_machine, slots: [] }
  var new_side = Side { machine: new_machine, slots: [] }
  var text = "struct {struct_name} \{\n"
  count = 1 + rng.below(max_members)
  always_named = rng.below(count)
  for index in 0..count {
    name: Text? = if index != always_named and rng.below(4) == 0 { none } else { "f{index}" }
    var type_name = types[rng.below(types.size)]
    if name is some(array) and rng.below(10) == 0 {
      length = 1 + rng.below(3)
      new_type = types[rng.below(types.size)]
      text.add("{type_name} {array}[{length}] on new {new_type};\n")
      for element in 0..length {
        _ = old_side.add("{array}[{element}]", type_name, none)
        _ = new_side.add("{array}[{element}]", new_type, none)
      }

      continue
    }

    var width = choose_width(edit rng, name)
    text.add("{type_name} {name else ""}{old_side.add(name, type_name, width)}")
    if rng.below(3) == 0 {
      type_name = types[rng.below(types.size)]
      width = choose_width(edit rng, name)
    }

    text.add(" on new {type_name}{new_side.add(name, type_name, width)};\n")
  }

  World { text: text + "}", old_side, new_side }
}

// Half of all padding has a width of 0.
fn choose_width(edit rng: Rng, name: Text?) -> Int? {
  if name is none and rng.below(2) == 0 { return 0 }
  if name is none or rng.below(4) > 0 { rng.below(64) } else { none }
}

fn make_machine(edit rng: Rng) -> Machine {
  machine = Machine {
    is_big: rng.below(2) == 0,
    is_high_first: rng.below(2) == 0,
    word_bits: if rng.below(4) == 0 { none } else { 8 << rng.below(4) },
    straddles: rng.below(2) == 0,
    max_align: 1 << rng.below(4),
    int_bits: 16 << rng.below(3),
    long_bits: 32 << rng.below(2),
    is_char_signed: rng.below(2) == 0,
    is_field_signed: rng.below(2) == 0,
    sector_bytes: 1 + rng.below([1, 8, 100][rng.below(3)]),
  }

  if rng.below(3) > 0 { return machine }
  Machine { ..machine, shares_words: true, word_bits: none, is_high_first: machine.is_big }
}

fn Machine.text(self, name: Str) -> Text {
  """
    platform {name} \{
      byte_order = {if @is_big { "big" } else { "little" }};
      bit_order = {if @is_high_first { "high_first" } else { "low_first" }};
      word_bits = {@word_bits.map(bits => "{bits}") else "declared"};
      straddle = {if @straddles { "yes" } else { "no" }};
      max_align = {@max_align}; int_bits = {@int_bits}; long_bits = {@long_bits};
      plain_char = {if @is_char_signed { "signed" } else { "unsigned" }};
      plain_bit_fields = {if @is_field_signed { "signed" } else { "unsigned" }};
      share_words = {if @shares_words { "yes" } else { "no" }};
      sector_bytes = {@sector_bytes};
    }

    """
}

// Adds a member, with a legal width that's chosen by `width_choice`, and returns the width's text.
fn Side.add(edit self, name: Text?, type_name: Str, width_choice: Int?) -> Text {
  type_bits = match type_name {
    "char" => 8
    "int" | "unsigned" | "signed" => @machine.int_bits
    "long" => @machine.long_bits
    else => type_name[1..].to_int() else panic("the other names have a size")
  }

  widest = if @machine.straddles { type_bits } else { min(type_bits, @machine.word_bits else 64) }
  width = width_choice.map(n => n % widest + Int(name is not none))
  plain_is_signed = width is none or @machine.is_field_signed
  is_signed = match type_name {
    "char" => plain_is_signed and @machine.is_char_signed
    "int" | "long" => plain_is_signed
    else => type_name.starts_with("s")
  }

  @slots.push(Slot { name, type_bits, width, is_signed })
  width.map(bits => " : {bits}") else ""
}

fn two_to(power: Int) -> i128 { i128(1) << power }

pub fn Side.ranges(self) -> List<Range> {
  @slots.filter_map(slot => {
    values = two_to(slot.width else slot.type_bits)
    lowest = if slot.is_signed { -values / 2 } else { 0 }
    Range { name: try slot.name, lowest, highest: lowest + values - 1 }
  })
}

// Half of the time, the value is at or next to an end of the range.
pub fn pick(edit rng: Rng, lowest: i128, highest: i128) -> i128 {
  noise = i128(rng.below(1 << 32)) * two_to(32) + rng.below(1 << 32)
  offset = (if rng.below(2) == 0 { noise % 2 } else { noise }) % (highest - lowest + 1)
  if rng.below(2) == 0 { lowest + offset } else { highest - offset }
}

// A word that takes no room only aligns.
type Word { bits: Int, used: Int = 0, value: i128 = 0, takes_room: Bool = true }

// Returns a record that has these values in its named fields, and zeros in its padding.
pub fn Side.pack(self, values: [i128]) -> List<u8> {
  var numbers = List<i128>(), next_value = 0
  for slot in @slots {
    value = if slot.name is none { 0 } else { values[next_value] }
    next_value += Int(slot.name is not none)
    numbers.push(if value < 0 { value + two_to(slot.width else slot.type_bits) } else { value })
  }

  if @machine.shares_words { @pack_bits(numbers) } else { @pack_words(numbers) }
}

// `numbers` has the bits of each member, named or not.
fn Side.pack_bits(self, numbers: [i128]) -> List<u8> {
  var digits = List<u8>(), record_align = 8
  for index, slot in @slots {
    align = min(slot.type_bits, 8 * @machine.max_align)
    if slot.name is not none { record_align = max(record_align, align) }
    while not @machine.may_start(slot, digits.size, align) { digits.push(0) }
    own = List.filled_by(slot.width else slot.type_bits, i => u8(numbers[index] / two_to(i) % 2))
    digits.extend(if @machine.is_high_first { own.reversed() } else { own })
  }

  while digits.size % record_align != 0 { digits.push(0) }
  var bytes = List.filled(digits.size / 8, u8(0))
  for at, digit in digits {
    bytes[at / 8] += digit << (if @machine.is_high_first { 7 - at % 8 } else { at % 8 })
  }

  bytes
}

// `at` and `align` are in bits.
fn Machine.may_start(self, slot: Slot, at: Int, align: Int) -> Bool {
  if slot.width is not some(width) or width == 0 { return at % align == 0 }
  for stretch in 0..=at by align {
    if at + width <= stretch + slot.type_bits { return true }
  }

  @straddles
}

fn Side.pack_words(self, numbers: [i128]) -> List<u8> {
  var words = List<Word>()
  for index, slot in @slots {
    width = slot.width else slot.type_bits
    unsigned = numbers[index]
    word_bits = @machine.word_bits else slot.type_bits
    if slot.width is none {
      words.push(Word { bits: width, used: width, value: unsigned })
    } else if width > 0 {
      @machine.add_bit_field(edit words, word_bits, width, unsigned)
    } else if index > 0 and @slots[index - 1].width is some(before) and before > 0 {
      words.push(Word { bits: word_bits, used: word_bits, takes_room: false })
    }
  }

  var bytes = List<u8>(), record_align = 1
  for word in words {
    align = min(word.bits / 8, @machine.max_align)
    record_align = max(record_align, align)
    while bytes.size % align != 0 { bytes.push(0) }
    if not word.takes_room { continue }
    digits = List.filled_by(word.bits / 8, i => u8(word.value / two_to(8 * i) % 256))
    bytes.extend(if @machine.is_big { digits.reversed() } else { digits })
  }

  while bytes.size % record_align != 0 { bytes.push(0) }
  bytes
}

fn Machine.add_bit_field(self, edit words: List<Word>, bits: Int, width: Int, value: i128) {
  room = if words.last() is some(last) and last.bits == bits { bits - last.used } else { 0 }
  if room == 0 or (room < width and not @straddles) { words.push(Word { bits }) }
  edit word = words[words.size - 1]
  here = min(width, bits - word.used)
  later = width - here
  part = if @is_high_first { value / two_to(later) } else { value % two_to(here) }
  rest = if @is_high_first { value % two_to(later) } else { value / two_to(here) }
  word.value += part * two_to(if @is_high_first { bits - word.used - here } else { word.used })
  word.used += here
  if later > 0 { @add_bit_field(edit words, bits, later, rest) }
}

// Returns a record in which just the padding bits are set.
pub fn Side.padding(self) -> List<u8> {
  all_ones = @ranges().map(range => if range.lowest < 0 { -1 } else { range.highest })
  @pack(all_ones).map(byte => ~byte)
}

// Returns a value for each field that both sides can hold.
pub fn World.fitting_values(self, edit rng: Rng) -> List<i128> {
  var values = List<i128>()
  new_ranges = @new_side.ranges()
  for index, range in @old_side.ranges() {
    other = new_ranges[index]
    values.push(pick(edit rng, max(range.lowest, other.lowest), min(range.highest, other.highest)))
  }

  values
}

// A struct's alignment is what its size is rounded up to, so it's how far the size jumps as single
// bytes are added.
fn Side.alignment(self) -> Int {
  var longer = copy self
  size = @padding().size
  while longer.padding().size == size { _ = longer.add("byte", "u8", none) }
  longer.padding().size - size
}

// `text` describes the platforms old and new, and the file F. `clean` is the input with zero
// padding. `output` only means something if there are no misfits. A level that `needs_a_count` is
// refused, whatever its input holds.
pub data Level {
  text: Text,
  input: List<u8> = [],
  clean: List<u8> = [],
  output: List<u8> = [],
  findings: Text = "",
  has_misfits: Bool = false,
  takes_rest: Bool = false,
  needs_a_count: Bool = false,
}

// A term, and the value that it stands for.
data Term { text: Text, value: Int }

pub fn make_level(edit rng: Rng) -> Level {
  (old_machine, new_machine) = (make_machine(edit rng), make_machine(edit rng))
  var level = Level { text: old_machine.text("old") + new_machine.text("new") }, block = ""
  var terms = [0, 1, 2, 3, 70, 400].list().map(value => Term { text: "{value}", value })
  is_wild = rng.below(3) == 0
  last = rng.below(6)
  for index in 0..=last {
    name = "p{index}"
    world = make_struct(edit rng, "S{index}", old_machine, new_machine, 4, type_names)
    is_aligned = rng.below(2) == 0
    if is_aligned {
      level.add_gap(
        edit rng,
        "before {name}",
        world.old_side.alignment(),
        world.new_side.alignment(),
      )
    }

    // A table repeats a few records, since they're slow to pack.
    kinds = List.filled_by(5, _ => world.make_sample(edit rng, is_wild))
    level.takes_rest = index == last and rng.below(3) == 0
    (brackets, count) = if level.takes_rest {
      ("[]", rng.below([3, 400][rng.below(2)]))
    } else if rng.below(2) == 0 {
      make_product(edit rng, terms)
    } else {
      ("", 1)
    }

    for number in 0..count {
      sample = kinds[if number == 0 { 0 } else { rng.below(kinds.size) }]
      level.add_record("{name}[{number}]", sample)
    }

    if index == last { level.add_filler(edit rng, name, world) }
    for field, range in world.old_side.ranges() {
      value = kinds[0].values[field]
      if brackets.is_empty() and not range.name.contains("[") and 0 <= value <= 400 {
        terms.push(Term { text: "{name}.{range.name}", value: Int(value) })
      }
    }

    level.text.add(world.text)
    block.add("S{index} {name}{brackets} {if is_aligned { "aligned" } else { "" }};\n")
  }

  level.text.add("file F \{ {block} }")
  level
}

// It favors the latest terms, which are fields.
fn make_product(edit rng: Rng, terms: [Term]) -> (Text, Int) {
  var chosen = List<Text>(), count = 1
  for _ in 0..=rng.below(3) {
    term = terms[max(rng.below(terms.size), rng.below(terms.size))]
    if count * term.value > 1200 { continue }
    chosen.push(term.text)
    count *= term.value
  }

  ("[{chosen.join(" * ")}]", count)
}

// One record, and what's said about it after each finding's heading.
data Sample {
  values: List<i128>,
  input: List<u8>,
  clean: List<u8>,
  output: List<u8>,
  misfits: List<Text>,
  strays: Text?,
}

// Half of its values are small, to serve as counts. Only a wild one has values that may not fit.
fn World.make_sample(self, edit rng: Rng, is_wild: Bool) -> Sample {
  var values = @fitting_values(edit rng), misfits = List<Text>()
  for field, range in @old_side.ranges() {
    limits = @new_side.ranges()[field]
    if rng.below(2) == 0 {
      values[field] = min(min(range.highest, limits.highest), rng.below(20))
    }

    if is_wild and rng.below(4) == 0 { values[field] = pick(edit rng, range.lowest, range.highest) }
    if limits.lowest <= values[field] <= limits.highest { continue }
    misfits.push(
      "{range.name} is {values[field]}, but new holds only {limits.lowest} to {limits.highest}"
    )
  }

  clean = @old_side.pack(values)
  noise = make_noise(edit rng, @old_side.padding())
  input = List.filled_by(clean.size, at => clean[at] | noise[at])
  Sample {
    values,
    input,
    clean,
    output: if misfits.is_empty() { @new_side.pack(values) } else { [] },
    misfits,
    strays: list_strays(noise),
  }
}

fn make_noise(edit rng: Rng, masks: [u8]) -> List<u8> {
  masks.map(mask => if rng.below(4) == 0 { u8(rng.below(256)) & mask } else { 0 })
}

fn list_strays(noise: [u8]) -> Text? {
  var strays = List<Text>()
  for byte, stray in noise {
    if stray != 0 { strays.push("0x{stray.hex(2)} in byte {byte}") }
  }

  if strays.is_empty() { none } else { "padding has {strays.join(", ")}" }
}

fn Level.add_filler(edit self, edit rng: Rng, name: Str, world: World) {
  World { old_side, new_side, .. } = world
  @add_gap(edit rng, "after {name}", old_side.machine.sector_bytes, new_side.machine.sector_bytes)
  @needs_a_count = @takes_rest
    and [old_side, new_side].any(side => side.machine.sector_bytes > side.padding().size)
}

fn Level.add_gap(edit self, edit rng: Rng, place: Str, old_multiple: Int, new_multiple: Int) {
  var masks = List<u8>()
  while @clean.size % old_multiple != 0 {
    @clean.push(0)
    masks.push(0xff)
  }

  noise = make_noise(edit rng, masks)
  if list_strays(noise) is some(strays) {
    @findings.add("{place} at offset {@input.size}: {strays}\n")
  }

  @input.extend(noise)
  while @output.size % new_multiple != 0 { @output.push(0) }
}

fn Level.add_record(edit self, name: Str, sample: Sample) {
  for misfit in sample.misfits {
    @findings.add("{name} at offset {@input.size}: {misfit}\n")
    @has_misfits = true
  }

  if sample.strays is some(strays) { @findings.add("{name} at offset {@input.size}: {strays}\n") }
  @input.extend(sample.input)
  @clean.extend(sample.clean)
  @output.extend(sample.output)
}
