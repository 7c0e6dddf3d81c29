import random
import sim
import tasks
import ./described { record_layouts }
import ./plain
import ./program
import ./model { World, make_small_world, make_world, pick }

data Batch { output: List<u8>, report: Text, tally: Tally }

fn convert(world: World, input: [u8], origin: Size, first_record: Int, block_bytes: Size) -> Batch {
  layouts = record_layouts(world.text)
  (from, to) = (layouts.from, layouts.to)
  converted = engine.run(program.compile(from, to), input, [])
  var reporter = Reporter.new(layouts, origin, Printer.new(block_bytes)), printed = List<u8>()
  reporter.report([], first_record, [], bytes => printed.extend(bytes))
  reporter.report(input, input.size / from.size, converted.suspects, bytes => printed.extend(bytes))
  Batch { output: converted.output, report: printed.utf8_lossy(), tally: reporter.tally }
}

test "the report has every value that doesn't fit and every stray bit, and no more" (seed: Int) {
  var rng = random.new(seed)
  world = if rng.below(2) == 0 { make_small_world(edit rng) } else { make_world(edit rng) }
  padding = world.old_side.padding()
  new_ranges = world.new_side.ranges()
  origin = [0, rng.below(1 << 40)][rng.below(2)]
  first_record = rng.below(1 << 40)
  var input = List<u8>()
  var output = List<u8>()
  var report = ""
  var tally = Tally { records: first_record + 70 }
  is_wild = rng.below(2) == 0
  for number in first_record..first_record + 70 {
    start = "R[{number}] at offset {origin + number * padding.size}:"
    var values = world.fitting_values(edit rng)
    output.extend(world.new_side.pack(values))
    for field, range in world.old_side.ranges() {
      if is_wild and rng.below(8) == 0 {
        values[field] = pick(edit rng, range.lowest, range.highest)
      }

      limits = new_ranges[field]
      if limits.lowest <= values[field] <= limits.highest { continue }
      report.add(
        "{start} {range.name} is {values[field]}, but new holds only {limits.lowest} to {limits.highest}\n"
      )
      tally.misfit_values += 1
    }

    var record = world.old_side.pack(values), strays = List<Text>()
    for byte, mask in padding {
      stray = if rng.below(8) == 0 { u8(rng.below(256)) & mask } else { 0 }
      record[byte] |= stray
      if stray != 0 { strays.push("0x{stray.hex(2)} in byte {byte}") }
    }

    if not strays.is_empty() {
      report.add("{start} padding has {strays.join(", ")}\n")
      tally.records_with_stray_bits += 1
    }

    input.extend(record)
  }

  batch = convert(world, input, origin, first_record, 1 + rng.below(5000))
  expect batch.report == report and batch.tally == tally
  if not is_wild { expect batch.output == output }
}

test "runs of like records are reported as if one by one, while their numbers carry" (seed: Int) {
  var rng = random.new(seed)
  world = if rng.below(2) == 0 { make_small_world(edit rng) } else { make_world(edit rng) }
  layouts = record_layouts(world.text)
  (from, to) = (layouts.from, layouts.to)
  var input = List<u8>()
  for _ in 0..3 {
    var record = world.old_side.pack(world.fitting_values(edit rng))
    fill = [0, 0xcd, 0xcd, u8(rng.below(256))][rng.below(4)]
    for byte, mask in world.old_side.padding() { record[byte] |= mask & fill }
    if rng.below(4) == 0 { record[rng.below(record.size)] = u8(rng.below(256)) }
    for _ in 0..rng.below(100) { input.extend(record) }
  }

  // Either the records' numbers or their offsets reach a power of ten.
  origin = [0, rng.below(100), rng.below(20_000)][rng.below(3)]
  power = Int(10).pow(2 + rng.below(9))
  carry = [power, (power - origin) / from.size][rng.below(2)]
  first_record = max(0, carry - rng.below(100))
  batch = convert(world, input, origin, first_record, [1, 64, 1000, 1 << 18][rng.below(4)])
  expect batch.report == plain.report("R", from, to, input, first_record, origin)
  expect batch.tally.records_with_stray_bits == batch.report.count("padding has")
}

// Reports one-byte records that are all flagged, in groups of two, and returns whether it panicked.
// A record of 0x80 has stray bits, and one of 0x08 has a value that doesn't fit.
fn is_false_alarm(records: List<u8>, has_misfits: Bool) -> Bool {
  rules = "byte_order = big; bit_order = low_first; word_bits = 8; straddle = no; max_align = 1;"
  layouts = record_layouts(
    "platform old \{ {rules} } platform new \{ {rules} } struct R \{ u8 a : 4 on new u8 : 3; }"
  )

  run = Suspects { first: 0, end: records.size, group_records: 2, has_misfits }
  sim.allow_panics(1)
  tasks.isolated(() => {
    var reporter = Reporter.new(layouts, 0, Printer.new(64))
    reporter.report(records, records.size, [run], _ => {})
    false
  }) catch tasks.StopReport(_) {
    true
  }
}

test "one group's findings can't cover for another group that was flagged" {
  (fault, has_misfits) = each((u8(0x80), false), (u8(0x08), true))
  expect not is_false_alarm([fault, 0, 0, fault, fault], has_misfits)
  expect is_false_alarm([0, 0, fault, fault], has_misfits)
  expect is_false_alarm([fault, fault, 0, 0, fault, fault], has_misfits)
  expect is_false_alarm([fault, fault, fault, fault, 0], has_misfits)
}

test "stray bits can't cover for a misfit that was flagged" {
  expect is_false_alarm([0x80, 0x80], true)
}

test describe_gap {
  "before doors", 9, []        => none
  "before doors", 9, [0, 0, 0] => none
  "before doors", 9, [0x41]    => "before doors at offset 9: padding has 0x41 in byte 0\n"
  "before t", 13, [0, 0xcd, 1] => "before t at offset 13: padding has 0xcd in byte 1, 0x01 in byte 2\n"
  "after t", 13, [0, 0x7f]     => "after t at offset 13: padding has 0x7f in byte 1\n"
}
