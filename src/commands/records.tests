// Converting plain records.
import server/scenarios { CommandResult, read_file_bytes, run_command, write_file }
import ../main {
  convert_bytes, dirty_enemy, hex, kestrel_rules, kestrel_to_heron, level_bits, new_enemy,
  old_enemy, old_to_new, platforms, refused, rich_enemy, with_description,
}

test "convert goes there and back" with scenarios {
  with_description(level_bits, () => {
    expect convert_bytes(old_enemy, kestrel_to_heron)
      == CommandResult { stderr: "repack: converted 1 record\n" }
    expect read_file_bytes("out") == new_enemy
    expect run_command("convert d.bits out back --from heron --to kestrel").exit_code == 0
    expect read_file_bytes("back") == old_enemy
  })
}

test "an empty file has no records" with scenarios {
  with_description(level_bits, () => {
    if each(true, false) { write_file("out", "before") }
    expect convert_bytes("", kestrel_to_heron)
      == CommandResult { stderr: "repack: converted 0 records\n" }
    expect read_file_bytes("out")?.size == 0
  })
}

test "values that don't fit are all listed, and the old output stays" with scenarios {
  with_description(level_bits, () => {
    write_file("out", "before")
    findings = """
      Enemy[1] at offset 10: gold is 70000, but heron holds only 0 to 65535
      Enemy[2] at offset 20: padding has 0x01 in byte 4, 0xcd in byte 5
      Enemy[3] at offset 30: gold is 70000, but heron holds only 0 to 65535

      """
    summary = "repack: nothing was saved: 2 values don't fit; nonzero padding in 1 record\n"
    expect convert_bytes(concat([old_enemy, rich_enemy, dirty_enemy, rich_enemy]), kestrel_to_heron)
      == CommandResult { exit_code: 1, stdout: findings, stderr: summary }
    expect read_file_bytes("out") == copy "before".bytes
  })
}

test "a platform's sizes and signs of plain types decide what fits" with scenarios {
  rules = platforms(
    "{kestrel_rules} long_bits = 64;",
    "word_bits = 32; straddle = no; max_align = 4; plain_bit_fields = unsigned;",
  )

  record = `struct Hero { unsigned lit : 1; int tilt : 7; int health : 8; long score; };`
  with_description(rules + record, () => {
    expect convert_bytes(hex("7e05 0000000100000000"), old_to_new) == CommandResult {
      exit_code: 1,
      stdout: """
        Hero[0] at offset 0: tilt is -2, but new holds only 0 to 127
        Hero[0] at offset 0: score is 4294967296, but new holds only -2147483648 to 2147483647

        """,
      stderr: "repack: nothing was saved: 2 values don't fit\n",
    }

    expect read_file_bytes("out") is none
  })
}

test "nonzero padding is reported, and the record is still converted" with scenarios {
  with_description(level_bits, () => {
    expect convert_bytes(dirty_enemy, kestrel_to_heron) == CommandResult {
      exit_code: 3,
      stdout: "Enemy[0] at offset 0: padding has 0x01 in byte 4, 0xcd in byte 5\n",
      stderr: "repack: converted 1 record; nonzero padding in 1 record\n",
    }

    expect read_file_bytes("out") == new_enemy
  })
}

test "misfits and stray bits are found in shared words" with scenarios {
  rules = platforms(
    "word_bits = declared; straddle = no; max_align = 4; share_words = yes;",
    "word_bits = declared; straddle = no; max_align = 4;",
  )

  record = `struct Door { u8 id; u32 : 0; s16 angle : 10 on new s16 : 8; u8 key : 3; };`
  with_description(rules + record, () => {
    expect convert_bytes("A012\txB345@!", old_to_new) == CommandResult {
      exit_code: 1,
      stdout: """
        Door[0] at offset 0: padding has 0x30 in byte 1, 0x31 in byte 2, 0x32 in byte 3
        Door[1] at offset 6: angle is 256, but new holds only -128 to 127
        Door[1] at offset 6: padding has 0x33 in byte 1, 0x34 in byte 2, 0x35 in byte 3, 0x01 in byte 5

        """,
      stderr: "repack: nothing was saved: 1 value doesn't fit; nonzero padding in 2 records\n",
    }

    expect read_file_bytes("out") is none
  })
}

test "a partial record is refused" with scenarios {
  with_description(level_bits, () => {
    expect convert_bytes(concat([dirty_enemy, [0]]), kestrel_to_heron)
      == refused("the input's size, 11, isn't a multiple of the record's, 10")
    expect read_file_bytes("out") is none
  })
}
