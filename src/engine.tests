import random
import ./described { record_layouts }
import ./layout { Layouts }
import ./model { make_small_world, make_world }
import ./plain { Outcome }

// Returns what the plan does to each record, having checked that the engine does the same.
fn run_both(layouts: Layouts, input: [u8]) -> Outcome {
  expected = plain.run(plan.build(layouts.from, layouts.to), input)
  compiled = program.compile(layouts.from, layouts.to)
  converted = run(compiled, input, List.filled(input.size, u8(0xaa)))
  expect converted.output == expected.output

  group = compiled.group_records
  var groups = expected.suspects.map(index => index / group)
  groups.dedup()
  expect converted.suspects.all(s => s.group_records == group and s.first % group == 0)
  flagged = converted.suspects.flat_map(s => {
    List.filled_by((s.end - s.first).ceil_div(group), n => s.first / group + n)
  })

  expect flagged == groups
  expected
}

test "the engine does what the plan says to any bytes, even if it groups the records" (seed: Int) {
  var rng = random.new(seed)
  world = if rng.below(2) == 0 { make_small_world(edit rng) } else { make_world(edit rng) }
  layouts = record_layouts(world.text)
  tile = tile_records(program.compile(layouts.from, layouts.to))
  count = [1, tile - 1, tile, tile + 1, rng.below(3 * tile)][rng.below(5)]
  one_in = [1, 100][rng.below(2)]
  _ = run_both(layouts, List.filled_by(count * layouts.from.size, _ => {
    if rng.below(one_in) == 0 { u8(rng.below(256)) } else { 0 }
  }))
}

test "every field keeps its value, and converting back restores it" (seed: Int) {
  var rng = random.new(seed)
  world = make_world(edit rng)
  var before = List<u8>(), after = List<u8>()
  for _ in 0..[0, 1, 63, 64, 65, 130][rng.below(6)] {
    values = world.fitting_values(edit rng)
    before.extend(world.old_side.pack(values))
    after.extend(world.new_side.pack(values))
  }

  expect run_both(record_layouts(world.text), before) == Outcome { output: after, suspects: [] }
  expect run_both(record_layouts(world.text, "new", "old"), after)
    == Outcome { output: before, suspects: [] }
}

test "any one bit of padding makes its record a suspect, and isn't carried over" (seed: Int) {
  var rng = random.new(seed)
  world = make_world(edit rng)
  values = world.fitting_values(edit rng)
  clean = world.old_side.pack(values)
  converted = world.new_side.pack(values)
  var input = List<u8>(), expected = Outcome { output: [], suspects: [] }
  for byte, mask in world.old_side.padding() {
    for bit in 0..8 {
      var record = copy clean
      record[byte] |= mask & (u8(1) << bit)
      if record != clean { expected.suspects.push(byte * 8 + bit) }
      input.extend(record)
      expected.output.extend(converted)
    }
  }

  expect run_both(record_layouts(world.text), input) == expected
}

// Each bit that a check has to look at decides one of these values alone.
test "a record is a suspect exactly if a value doesn't fit" (seed: Int) {
  var rng = random.new(seed)
  world = make_world(edit rng)
  var input = List<u8>(), suspects = List<Size>(), count = 0
  for field, range in world.old_side.ranges() {
    new_range = world.new_side.ranges()[field]
    var values = world.fitting_values(edit rng)
    for bit in 0..64 {
      power = i128(1) << bit
      for value in [power, -power, -power - 1] {
        if not (range.lowest <= value <= range.highest) { continue }
        values[field] = value
        input.extend(world.old_side.pack(values))
        if not (new_range.lowest <= value <= new_range.highest) { suspects.push(count) }
        count += 1
      }
    }
  }

  expect run_both(record_layouts(world.text), input).suspects == suspects
}
