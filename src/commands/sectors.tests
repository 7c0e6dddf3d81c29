// Levels that end in filler.
import server/scenarios { CommandResult, read_file_bytes, run_command, write_file }
import ../main {
  convert_bytes, heron_rules, hex, kestrel_rules, kestrel_to_heron, old_to_new, platforms, refused,
  whole_bits, whole_level, with_description,
}

// Returns the platforms old and new, with these sectors.
fn sectors(old_bytes: Int, new_bytes: Int) -> Text {
  platforms(
    "{kestrel_rules} sector_bytes = {old_bytes};",
    "{heron_rules} sector_bytes = {new_bytes};",
  )
}

// The enemies start at offset 4 on both platforms, and take 6 bytes each on old and 8 on new.
const counted_enemies = `
  struct Header { u8 tag[2]; u8 enemy_count; };
  struct Enemy { unsigned kind : 5; signed x : 11; u32 gold on new u16; };
  file Level { Header head; Enemy enemies[head.enemy_count] aligned; };
  `

const uncounted_enemies = `
  struct Header { u8 tag[2]; u8 enemy_count; };
  struct Enemy { unsigned kind : 5; signed x : 11; u32 gold on new u16; };
  file Level { Header head; Enemy enemies[] aligned; };
  `

// A door takes 2 bytes on both platforms.
const uncounted_doors = `
  struct Header { u8 tag; };
  struct Door { u8 key; s8 lock on new s8 : 4; };
  file Level { Header head; Door doors[]; };
  `

const as_a_level = "--from old --to new --file Level"

const one_enemy = "4c5601 00 1f7e00000164"
const one_new_enemy = "4c5601 00 c3ef000064010000 0000000000000000"

test "a wrong sector_bytes is refused whatever the command" with scenarios {
  with_description(sectors(16, 0) + counted_enemies, () => {
    command = each(
      "convert d.bits in out --file Level",
      "convert d.bits in out --record Enemy",
      "layout d.bits --record Enemy",
      "plan d.bits --record Enemy",
    )
    expect run_command("{command} --from old --to {each("old", "new")}")
      == refused("d.bits:2:127: expected a size from 1 to 65536, in decimal")
  })
}

test "a level is filled out to whole sectors, there and back" with scenarios {
  with_description(sectors(16, 20) + counted_enemies, () => {
    expect convert_bytes(hex("{one_enemy} 000000000000"), as_a_level)
      == CommandResult { stderr: "repack: converted 2 records\n" }
    expect read_file_bytes("out") == hex(one_new_enemy)
    expect run_command("convert d.bits out back --from new --to old --file Level").exit_code == 0
    expect read_file_bytes("back") == hex("{one_enemy} 000000000000")
  })
}

test "the filler can be read as a table, by a platform that has no sectors" with scenarios {
  // A byte of filler that isn't zero would be a misfit, or else nonzero padding.
  narrow = """
    platform new \{ byte_order = little; bit_order = low_first; {heron_rules} }
    platform look \{ byte_order = little; bit_order = low_first; {heron_rules} }
    struct Header \{ u8 tag[2]; u8 enemy_count; };
    struct Enemy \{ unsigned kind : 5; signed x : 11; u16 gold on look u8; };
    struct Zero \{ u8 bit : 1 on look s8 : 1; };
    file Level \{ Header head; Enemy enemies[head.enemy_count] aligned; Zero zeros[8]; };
    """
  with_description(sectors(16, 20) + counted_enemies, () => {
    expect convert_bytes(hex("{one_enemy} 000000000000"), as_a_level).exit_code == 0
    write_file("d.bits", narrow)
    result = run_command("convert d.bits out /dev/null --from new --to look --file Level")
    expect result.exit_code == 1
    expect result.stdout == "enemies[0] at offset 4: gold is 356, but look holds only 0 to 255\n"
  })
}

test "a level that ends with its sector has no filler" with scenarios {
  with_description(sectors(16, 20) + counted_enemies, () => {
    expect convert_bytes(hex("4c5602 00 1f7e00000164 080500000007"), as_a_level).exit_code == 0
    expect read_file_bytes("out") == hex("4c5602 00 c3ef000064010000 a100000007000000")
  })
}

test "nonzero filler is reported as a gap, and written as zeros" with scenarios {
  with_description(sectors(16, 20) + counted_enemies, () => {
    expect convert_bytes(hex("{one_enemy} 41000000007f"), as_a_level) == CommandResult {
      exit_code: 3,
      stdout: "after enemies at offset 10: padding has 0x41 in byte 0, 0x7f in byte 5\n",
      stderr: "repack: converted 2 records; nonzero padding in 1 gap\n",
    }

    expect read_file_bytes("out") == hex(one_new_enemy)
  })
}

test "the filler's finding comes last, even after a misfit" with scenarios {
  with_description(sectors(16, 20) + counted_enemies, () => {
    expect convert_bytes(hex("4c5601 41 1f7e00011170 000100000000"), as_a_level) == CommandResult {
      exit_code: 1,
      stdout: """
        before enemies at offset 3: padding has 0x41 in byte 0
        enemies[0] at offset 4: gold is 70000, but new holds only 0 to 65535
        after enemies at offset 10: padding has 0x01 in byte 1

        """,
      stderr: "repack: nothing was saved: 1 value doesn't fit; nonzero padding in 2 gaps\n",
    }

    expect read_file_bytes("out") is none
  })
}

test "a file with too little or too much filler is refused, with no findings" with scenarios {
  with_description(sectors(16, 20) + counted_enemies, () => {
    (filler_bytes, message) = each(
      (0, "the input ends before the filler after enemies does: its size is 10"),
      (5, "the input ends before the filler after enemies does: its size is 15"),
      (7, "the input has bytes left over after enemies, from offset 16"),
      (22, "the input has bytes left over after enemies, from offset 16"),
    )

    input = hex("4c5601 {each("00", "41")} 1f7e00000164 {"00".repeat(filler_bytes)}")
    expect convert_bytes(input, as_a_level) == refused(message)
    expect read_file_bytes("out") is none
  })
}

test "plain records have no filler" with scenarios {
  with_description(sectors(16, 20) + counted_enemies, () => {
    expect convert_bytes(hex("1f7e00000164"), "{old_to_new} --record Enemy").exit_code == 0
    expect read_file_bytes("out") == hex("c3ef000064010000")
    expect convert_bytes(hex("1f7e00000164 00000000000000000000"), "{old_to_new} --record Enemy")
      == refused("the input's size, 16, isn't a multiple of the record's, 6")
  })
}

test "what's left after the whole records of a part with no count is its filler" with scenarios {
  with_description(sectors(6, 7) + uncounted_enemies, () => {
    expect convert_bytes(hex("{one_enemy} 007f"), as_a_level) == CommandResult {
      exit_code: 3,
      stdout: "after enemies at offset 10: padding has 0x7f in byte 1\n",
      stderr: "repack: converted 2 records; nonzero padding in 1 gap\n",
    }

    expect read_file_bytes("out") == hex("4c5601 00 c3ef000064010000 0000")
    expect run_command("convert d.bits out back --from new --to old --file Level").exit_code == 0
    expect read_file_bytes("back") == hex("{one_enemy} 0000")
  })
}

test "a part with no count still needs just its filler" with scenarios {
  with_description(sectors(4, 1) + uncounted_enemies, () => {
    (filler, message) = each(
      ("", "the input ends before the filler after enemies does: its size is 10"),
      ("00", "the input ends before enemies does: its size is 11"),
      ("000000", "the input ends before enemies does: its size is 13"),
    )

    expect convert_bytes(hex("4c5601 41 1f7e00000164 {filler}"), as_a_level) == refused(message)
  })
}

fn needs_a_count(part: Str) -> CommandResult {
  refused(
    "give {part} a count: a sector is larger than its record, so filler could pass for records"
  )
}

test "each sector is compared with the record on its own platform, even for a check"
    with scenarios {
  with_description(sectors(6, 8) + uncounted_enemies, () => {
    write_file("in", hex("{one_enemy} 0000"))
    output = each("out", "/dev/null")
    command = "convert d.bits in {output} {as_a_level}"
    expect run_command(command).exit_code == 0
    (old_sector_bytes, new_sector_bytes) = each((7, 8), (6, 9), (1, 20), (8, 1), (16, 1))
    write_file("d.bits", sectors(old_sector_bytes, new_sector_bytes) + uncounted_enemies)
    expect run_command(command) == needs_a_count("enemies")
  })
}

test "the filler of the example's sector isn't saved as doors" with scenarios {
  text = whole_bits.replace("max_align = 2;", "max_align = 2; sector_bytes = 2048;")
  with_description(text, () => {
    var input = copy whole_level
    input.grow_to(2048, 1)
    expect convert_bytes(input, "{kestrel_to_heron} --file Level") == needs_a_count("doors")
    expect read_file_bytes("out") is none
  })
}

test "a part with no count is refused if either sector is larger than its record" with scenarios {
  (old_sector_bytes, new_sector_bytes) = each((16, 1), (1, 3), (3, 2))
  with_description(sectors(old_sector_bytes, new_sector_bytes) + uncounted_doors, () => {
    write_file("out", "before")
    input = each("4c 0307 01010101010101010101010101", "4c 0308", "4c 0307", "4c 03", "")
    expect convert_bytes(hex(input), as_a_level) == needs_a_count("doors")
    expect read_file_bytes("out") == copy "before".bytes
  })
}

test "a part with no count is converted if the sectors are just as large as its record"
    with scenarios {
  with_description(sectors(2, 2) + uncounted_doors, () => {
    expect convert_bytes(hex("4c 0307 41"), as_a_level) == CommandResult {
      exit_code: 3,
      stdout: "after doors at offset 3: padding has 0x41 in byte 0\n",
      stderr: "repack: converted 2 records; nonzero padding in 1 gap\n",
    }

    expect read_file_bytes("out") == hex("4c 0307 00")
  })
}
