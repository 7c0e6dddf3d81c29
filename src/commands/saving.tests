// A conversion harms no input, and saves its output all or nothing.
import server/scenarios {
  check_all_or_nothing, check_concurrent, read_file_bytes, run_command, start_command, write_file,
}
import ../main {
  dirty_enemy, kestrel_to_heron, level_bits, new_enemy, old_enemy, refused, whole_bits, whole_level,
  with_description,
}

test "the output can't replace an input" with scenarios {
  with_description(level_bits, () => {
    write_file("in", old_enemy)
    output = each("d.bits", "./in")
    expect run_command("convert d.bits in {output} {kestrel_to_heron}")
      == refused("the output would replace an input")
    expect read_file_bytes("in") == old_enemy and read_file_bytes("d.bits") == copy level_bits.bytes
  })
}

test "the output can't replace an input, whichever record or file is chosen" with scenarios {
  with_description(whole_bits, () => {
    write_file("in", [3, 7])
    expect run_command(
      "convert d.bits in ./in {kestrel_to_heron} {each("--record Door", "--file Level")}"
    ) == refused("the output would replace an input")
    expect read_file_bytes("in") == [3, 7]
  })
}

test "the hidden file of an interrupted run can only be converted to another output"
    with scenarios {
  with_description(level_bits, () => {
    hidden = ".out.bin.19f5523cd6722ec0.saving~"
    write_file(hidden, old_enemy)
    expect run_command("convert d.bits {hidden} out.bin {kestrel_to_heron}")
      == refused("saving out.bin would remove {hidden}, so rename that first")
    expect read_file_bytes("out.bin") is none

    expect run_command("convert d.bits {hidden} other.bin {kestrel_to_heron}").exit_code == 0
    expect read_file_bytes("other.bin") == new_enemy and read_file_bytes(hidden) == old_enemy
  })
}

test "nothing is saved if the findings can't be printed" with scenarios {
  with_description(level_bits, () => {
    write_file("in", dirty_enemy)
    process = start_command("convert d.bits in out {kestrel_to_heron}")
    process.close_output()
    expect process.wait_for_exit(1m) == 2
    expect read_file_bytes("out") is none
  })
}

test "whatever fails, the output is the old one or the whole new one" with scenarios {
  with_description(level_bits, () => {
    write_file("in", concat([old_enemy, old_enemy]))
    write_file("out", "before")
    check_all_or_nothing("convert d.bits in out {kestrel_to_heron}")
  })
}

test "whatever fails in any part, the output is the old one or the whole new one" with scenarios {
  with_description(whole_bits, () => {
    write_file("in", whole_level)
    write_file("out", "before")
    check_all_or_nothing("convert d.bits in out {kestrel_to_heron} --file Level")
  })
}

test "two conversions to one output act as if one ran after the other" with scenarios {
  with_description(level_bits, () => {
    write_file("in", old_enemy)
    write_file("other", concat([old_enemy, old_enemy]))
    check_concurrent(
      "convert d.bits in out {kestrel_to_heron}",
      "convert d.bits other out {kestrel_to_heron}",
    )
  })
}
