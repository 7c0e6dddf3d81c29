// Converting a whole level, with `--file`.
import server/scenarios { CommandResult, read_file_bytes, run_command, write_file }
import ../main {
  convert_bytes, heron_rules, hex, kestrel_to_heron, refused, whole_bits, whole_level,
  with_description,
}

const troubled_level: [u8] = embed "../../examples/whole_trouble.bin"

test "a whole level goes there and back" with scenarios {
  with_description(whole_bits, () => {
    expect convert_bytes(whole_level, "{kestrel_to_heron} --file Level")
      == CommandResult { stderr: "repack: converted 6 records\n" }
    expect read_file_bytes("out")
      == hex("4c56020102 04150108 000000 c3ef000064010000 a100000007000000 0307")
    expect run_command("convert d.bits out back --from heron --to kestrel --file Level").exit_code
      == 0
    expect read_file_bytes("back") == copy whole_level
  })
}

test "a converted level is read at its own offsets" with scenarios {
  // This reads heron's records into fields so narrow that the findings show each part's values.
  narrow = """
    platform heron \{ byte_order = little; bit_order = low_first; {heron_rules} }
    platform look \{ byte_order = little; bit_order = low_first; {heron_rules} }
    struct Header \{ u8 tag[2]; s8 width; s8 height; u8 enemy_count; };
    struct Tile \{ u16 image : 10 on look u16 : 8; u16 palette : 3; };
    struct Enemy \{ unsigned kind : 5; signed x : 11 on look unsigned : 11; u16 gold on look u8; };
    struct Door \{ u8 key; s8 lock : 4 on look s8 : 3; };
    file Level \{
      Header head;
      Tile tiles[head.width * head.height];
      Enemy enemies[head.enemy_count] aligned;
      Door doors[];
    };
    """
  with_description(whole_bits, () => {
    expect convert_bytes(whole_level, "{kestrel_to_heron} --file Level").exit_code == 0
    write_file("d.bits", narrow)
    expect run_command("convert d.bits out /dev/null --from heron --to look --file Level")
      == CommandResult {
        exit_code: 1,
        stdout: """
          tiles[0] at offset 5: image is 260, but look holds only 0 to 255
          enemies[0] at offset 12: x is -130, but look holds only 0 to 2047
          enemies[0] at offset 12: gold is 356, but look holds only 0 to 255
          doors[0] at offset 28: lock is 7, but look holds only -4 to 3

          """,
        stderr: "repack: nothing was saved: 4 values don't fit\n",
      }
  })
}

test "the findings of every part and gap come in the input's order" with scenarios {
  with_description(whole_bits, () => {
    expect convert_bytes(troubled_level, "{kestrel_to_heron} --file Level") == CommandResult {
      exit_code: 1,
      stdout: """
        tiles[1] at offset 7: padding has 0x05 in byte 1
        before enemies at offset 9: padding has 0x41 in byte 0
        enemies[1] at offset 16: gold is 70000, but heron holds only 0 to 65535
        doors[1] at offset 24: lock is 8, but heron holds only -8 to 7

        """,
      stderr: "repack: nothing was saved: 2 values don't fit; nonzero padding in 1 record and 1 gap\n",
    }

    expect read_file_bytes("out") is none
  })
}

test "even an empty part is aligned, and its gap is reported and written as zeros" with scenarios {
  with_description(whole_bits, () => {
    expect convert_bytes(hex("4c56050000 7f"), "{kestrel_to_heron} --file Level") == CommandResult {
      exit_code: 3,
      stdout: "before enemies at offset 5: padding has 0x7f in byte 0\n",
      stderr: "repack: converted 1 record; nonzero padding in 1 gap\n",
    }

    expect read_file_bytes("out") == hex("4c56050000 000000")
  })
}

test "a count that doesn't fit is a misfit, and its table is still checked" with scenarios {
  with_description(whole_bits.replace("enemy_count;", "enemy_count on heron u8 : 1;"), () => {
    input = hex("4c56000002 00 000000000000 000000011170")
    expect convert_bytes(input, "{kestrel_to_heron} --file Level") == CommandResult {
      exit_code: 1,
      stdout: """
        head[0] at offset 0: enemy_count is 2, but heron holds only 0 to 1
        enemies[1] at offset 12: gold is 70000, but heron holds only 0 to 65535

        """,
      stderr: "repack: nothing was saved: 2 values don't fit\n",
    }
  })
}

test "an input that doesn't match its parts is refused, and a file lists no findings"
    with scenarios {
  files = `
    file Arena { Header head; Door spawns[2 * head.height]; };
    file Vast { Header head; Door doors[head.width * 18446744073709551616]; };
    `
  with_description(whole_bits + files, () => {
    write_file("out", "before")
    (name, input, message) = each(
      ("Level", "", "the input ends before head does: it's empty"),
      ("Level", "4c56", "the input ends before head does: its size is 2"),
      ("Level", "4c56020102 41280055", "the input ends before enemies does: its size is 9"),
      ("Level", "4c56000000", "the input ends before enemies does: its size is 5"),
      (
        "Level",
        "4c56020102 41280055 00 1f7e00000164",
        "the input ends before enemies does: its size is 16",
      ),
      ("Level", "4c56000000 7f 030703", "the input ends before doors does: its size is 9"),
      ("Level", "4c56ffff00 4128", "the count of tiles has a negative term: head.width is -1"),
      (
        "Arena",
        "4c56000100 01010202 0303",
        "the input has bytes left over after spawns, from offset 9",
      ),
      ("Vast", "4c56010000", "the input ends before doors does: its size is 5"),
    )

    expect convert_bytes(hex(input), "{kestrel_to_heron} --file {name}") == refused(message)
    expect read_file_bytes("out") == copy "before".bytes
  })
}
