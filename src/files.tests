// These convert on several cores, with sizes so small that a file has many batches and stretches.
import random
import sim
import tasks
import server/scenarios {
  CommandResult, check_all_or_nothing, read_file, read_file_bytes, run_command, write_file,
}
import ./described { file_layouts, record_layouts }
import ./model { make_level }
import ./plain
import ./plan

const level: Str = embed "../examples/level.bits"

// The first of these is sound, the second has too much gold, and the third has stray bits.
const trouble: [u8] = embed "../examples/trouble.bin"

// With no operands, it converts plain enemies. Given two platforms, it converts the file in d.bits.
fn main() -> u8 {
  sizes = Sizes { batch_bytes: 1, block_bytes: 500, stretch_bytes: 4000 }
  file = match Env.args() {
    [from, to] => file_layouts(io.read_text("d.bits"), from, to)
    else => FileLayouts.plain_records(record_layouts(level, "kestrel", "heron"))
  } catch _ {
    panic("the description is sound")
  }

  _ = convert(file, "in", "out", sizes) catch e {
    return if e is ValuesDoNotFit(_) { 1 } else { 2 }
  }

  0
}

// Each has a different amount of gold, so that no two batches are alike.
fn enemies(count: Size, kind_of: fn(Int) -> Int) -> List<u8> {
  var bytes = List<u8>()
  for number in 0..count {
    bytes.extend(trouble[kind_of(number) * 10..][..8])
    bytes.put_be16(u16(number))
  }

  bytes
}

test "batches are saved and reported in order, or a misfit saves nothing" (seed: Int)
    with scenarios {
  var rng = random.new(seed)
  count = [64, 65, 333, 334, rng.below(900)][rng.below(5)]
  misfit = rng.below(2 * count + 1)
  input = enemies(count, number => {
    if number == misfit { 1 } else if rng.below(40) == 0 { 2 } else { 0 }
  })

  layouts = record_layouts(level, "kestrel", "heron")
  (from, to) = (layouts.from, layouts.to)
  scenarios.run(main, autostart: false, () => {
    write_file("in", input)
    result = run_command("")
    expect result.stdout == plain.report("Enemy", from, to, input, 0)
    if misfit < count {
      expect result.exit_code == 1 and read_file_bytes("out") is none
    } else {
      expect result.exit_code == 0
      expect read_file_bytes("out") == plain.run(plan.build(from, to), input).output
    }
  })
}

test "a partial record is refused, even after many batches" with scenarios {
  scenarios.run(main, autostart: false, () => {
    write_file("in", concat([enemies(420, _ => 0), [0]]))
    expect run_command("").exit_code == 2 and read_file_bytes("out") is none
  })
}

test "whatever fails on any core, the output is the old one or the whole new one" with scenarios {
  scenarios.run(main, autostart: false, () => {
    write_file("in", enemies(420, _ => 0))
    write_file("out", "before")
    check_all_or_nothing("")
  })
}

// Changes the input in place, as a copy or an export does.
fn change_input(contents: [u8]) {
  _ = tasks.sleep(1s)  // So the file's time shows it.
  write_file("in", contents)
}

// 64 records are one batch, which is read in order. The others are read on two cores.
test "however the input changes meanwhile, what's saved is one whole version of it" with scenarios {
  count = each(64, 150)
  first = enemies(count, _ => 0)
  second = enemies(each(count - 30, count, count + 100), _ => 2)
  layouts = record_layouts(level, "kestrel", "heron")
  steps = plan.build(layouts.from, layouts.to)
  scenarios.run(main, autostart: false, () => {
    write_file("in", first)
    write_file("out", "before")
    operation = each(1..=24)
    (result, change) =
      sim.pause_at_file_operation(operation, 1m, () => run_command(""), _ => change_input(second))

    if operation == 24 { expect change is none }  // So no operation was left out.
    if result.exit_code == 0 {
      version = if result.stdout.is_empty() { first } else { second }
      expect read_file_bytes("out") == plain.run(steps, version).output
      expect result.stdout == plain.report("Enemy", layouts.from, layouts.to, version, 0)
    } else {
      expect change is not none and result.exit_code == 2
      expect read_file_bytes("out") == copy "before".bytes
    }
  })
}

test "a whole file is converted and reported as the model says, and converts back" (seed: Int)
    with scenarios {
  var rng = random.new(seed)
  made = make_level(edit rng)
  scenarios.run(main, autostart: false, () => {
    write_file("d.bits", made.text)
    write_file("in", made.input)
    result = run_command("old new")
    expect result.stdout == if made.needs_a_count { "" } else { made.findings }
    if made.needs_a_count {
      expect result.exit_code == 2 and read_file_bytes("out") is none
    } else if made.has_misfits {
      expect result.exit_code == 1 and read_file_bytes("out") is none
    } else {
      expect result.exit_code == 0 and read_file_bytes("out") == made.output
      write_file("in", made.output)
      expect run_command("new old") == CommandResult {}
      expect read_file_bytes("out") == made.clean
    }
  })
}

test "a file with fewer or more bytes than its counts say is refused, with no findings" (seed: Int)
    with scenarios {
  var rng = random.new(seed), made = make_level(edit rng)
  while made.takes_rest or made.input.is_empty() { made = make_level(edit rng) }
  size = made.input.size
  var input = copy made.input
  input.grow_by(100, 0)
  input.truncate([size - 1, size + 1, rng.below(size), size + 1 + rng.below(100)][rng.below(4)])
  scenarios.run(main, autostart: false, () => {
    write_file("d.bits", made.text)
    write_file("in", input)
    expect run_command("old new") == CommandResult { exit_code: 2 }
    expect read_file_bytes("out") is none
  })
}

// The first byte counts the first table, so the two versions are as long, but are cut differently.
test "if a count changes meanwhile, what's saved is one whole version of the input" with scenarios {
  file = `struct Byte { u8 value; }; file F { Byte head; Enemy enemies[head.value]; Byte rest[]; };`
  versions = [
    concat([[150], enemies(150, _ => 0)]),
    concat([[each(u8(0), 70, 255)], enemies(150, _ => 0)]),
  ]
  scenarios.run(main, autostart: false, () => {
    write_file("d.bits", level + file)
    outputs = versions.map(version => {
      write_file("out", "before")
      write_file("in", version)
      _ = run_command("kestrel heron")
      read_file_bytes("out")
    })

    write_file("in", versions[0])
    write_file("out", "before")
    operation = each(1..=32)
    (result, change) = sim.pause_at_file_operation(
      operation,
      1m,
      () => run_command("kestrel heron"),
      _ => change_input(versions[1]),
    )

    if operation == 32 { expect change is none }  // So no operation was left out.
    if result.exit_code == 0 {
      expect outputs.has(read_file_bytes("out")) and read_file("out") != "before"
    } else {
      expect change is not none and result.exit_code == 2 and read_file("out") == "before"
    }
  })
}
