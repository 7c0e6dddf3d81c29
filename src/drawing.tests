import random
import ./described { record_layouts }
import ./layout { Place }
import ./model { make_world }

test letters {
  0   => "A"
  25  => "Z"
  26  => "AA"
  702 => "AAA"
}

const digit_or_colon = ascii_set("0123456789:")

// Reads one side of a drawing as a person would, and returns the place of each bit of each field.
fn read_back(drawing: Str, column: Size, layout: Layout) -> Map<(Text, Int), Place> {
  (_, some(legend_text)) = drawing.cut_text("\n\n") else panic("a drawing has a legend")
  var fields = Map<Text, Field>(), places = Map<(Text, Int), Place>()
  for index, line in legend_text.lines()[1..] { fields[line.cut(' ').0] = layout.fields[index] }
  for byte in 0..layout.size {
    var bit = 8
    for box in drawing.lines()[3 + byte][column + 1..column + 32].split('|') {
      count = (box.size + 1) / 4
      bit -= count
      if box.starts_with(".") { continue }
      (name, range) = box.trim().cut(' ')
      named = layout.fields.first_where(field => field.name == name)
      key = name.trim_end_chars(digit_or_colon)
      field = named else fields.get(key) else panic("a box has a name or a key")
      bits = if named is none { name[key.size..] } else { range else "" }
      low = bits.split(':').last()?.to_int() else 0
      high = bits.cut(':').0.to_int() else field.format.width - 1
      expect high - low + 1 == count
      for k in 0..count { places[(field.name, low + k)] = Place { byte, bit: bit + k } }
    }
  }

  places
}

fn expect_true_drawing(text: Str) {
  layouts = record_layouts(text)
  drawing = draw("R", layouts.from, layouts.to)
  for side_number, layout in [layouts.from, layouts.to] {
    var places = Map<(Text, Int), Place>()
    for field in layout.fields {
      for bit, place in field.places { places[(field.name, bit)] = place }
    }

    expect read_back(drawing, 6 + 35 * side_number, layout) == places
  }
}

test "a drawing shows where every bit is" (seed: Int) {
  var rng = random.new(seed)
  expect_true_drawing(make_world(edit rng).text)
}

test "a key can't be mistaken for another field's name" {
  rules = "byte_order = big; bit_order = low_first; word_bits = 8; straddle = yes; max_align = 1;"
  fields = "u8 hidden : 1; u8 A : 6; u8 shade : 2; u8 C0 : 3;"
  expect_true_drawing("platform old \{ {rules} } platform new \{ {rules} } struct R \{ {fields} }")
}

test "the legend gives the values that fit both sides, for just the fields that may not" (
  seed: Int,
) {
  var rng = random.new(seed)
  world = make_world(edit rng)
  layouts = record_layouts(world.text)
  drawing = draw("R", layouts.from, layouts.to)
  rows = drawing.lines().last_items(layouts.from.fields.size).list()
  for index, range in world.old_side.ranges() {
    new_range = world.new_side.ranges()[index]
    both = (max(range.lowest, new_range.lowest), min(range.highest, new_range.highest))
    note = rows[index].cut_text("only ").1 else ""
    expect note
      == if both == (range.lowest, range.highest) { "" } else { "{both.0} to {both.1} will fit" }
  }
}
