import random
import ./layout { lay_out }
import ./model { World, make_small_world, make_world, pick }
import ./parser

fn converter_for(world: World) -> Converter {
  description = parser.parse(world.text)
  record = description.records.values()[0]
  [from, to] = description.platforms.values() else panic("a world has two platforms")
  Converter.new("R", lay_out(record, from), lay_out(record, to))
}

test "the report has every value that doesn't fit and every stray bit, and no more" (seed: Int) {
  var rng = random.new(seed)
  world = if rng.below(2) == 0 { make_small_world(edit rng) } else { make_world(edit rng) }
  padding = world.old_side.padding()
  new_ranges = world.new_side.ranges()
  first_record = rng.below(1 << 40)
  var input = List<u8>(), output = List<u8>(), report = "", tally = Tally { records: 70 }
  is_wild = rng.below(2) == 0
  for number in first_record..first_record + 70 {
    start = "R[{number}] at offset {number * padding.size}:"
    var values = world.fitting_values(edit rng)
    output.extend(world.new_side.pack(values))
    for field, range in world.old_side.ranges() {
      if is_wild and rng.below(8) == 0 {
        values[field] = pick(edit rng, range.lowest, range.highest)
      }

      limits = new_ranges[field]
      if limits.lowest <= values[field] <= limits.highest { continue }
      report.add(
        "{start} {range.name} is {values[field]}, but new holds only {limits.lowest} to {limits.highest}\n"
      )
      tally.misfit_values += 1
    }

    var record = world.old_side.pack(values), strays = List<Text>()
    for byte, mask in padding {
      stray = if rng.below(8) == 0 { u8(rng.below(256)) & mask } else { 0 }
      record[byte] |= stray
      if stray != 0 { strays.push("0x{stray.hex(2)} in byte {byte}") }
    }

    if not strays.is_empty() {
      report.add("{start} padding has {strays.join(", ")}\n")
      tally.records_with_stray_bits += 1
    }

    input.extend(record)
  }

  var converter = converter_for(world)
  batch = converter.convert(input, first_record)
  expect batch.report == report and batch.tally == tally
  if tally.misfit_values > 0 { expect batch.output is none }
  if not is_wild { expect batch.output == output }
}
