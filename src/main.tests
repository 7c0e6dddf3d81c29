// These tests run the real main on a simulated machine.
import codec
import tasks
import server/scenarios {
  CommandResult, check_all_or_nothing, check_concurrent, read_file_bytes, run_command,
  start_command, write_file,
}

const level_bits: Str = embed "../examples/level.bits"
const whole_bits: Str = embed "../examples/whole.bits"
const kestrel_to_heron = "--from kestrel --to heron"

// A test's own description starts with these platforms. Old is big-endian, and new little-endian.
fn platforms(old_rules: Str, new_rules: Str) -> Text {
  """
    platform old \{ byte_order = big; bit_order = high_first; {old_rules} }
    platform new \{ byte_order = little; bit_order = low_first; {new_rules} }

    """
}

const kestrel_rules = "word_bits = 16; straddle = yes; max_align = 2;"
const heron_rules = "word_bits = declared; straddle = no; max_align = 4;"
const old_to_new = "--from old --to new"

// Runs a scene on a machine that has this description in d.bits.
fn with_description(text: [u8], scene: fn()) {
  scenarios.run(main, autostart: false, () => {
    write_file("d.bits", text)
    scene()
  })
}

// Converts the file `in` to `out`. The simulated machine can't name a pipe, so the scripts in test/
// try those.
fn convert_bytes(input: [u8], options: Str) -> CommandResult {
  write_file("in", input)
  run_command("convert d.bits in out {options}")
}

fn hex(text: Str) -> List<u8> { codec.from_hex(text.replace(" ", "")) else panic("it's hex") }

fn refused(message: Str) -> CommandResult {
  CommandResult { exit_code: 2, stderr: "repack: {message}\n" }
}

test "layout draws both sides" with scenarios {
  with_description(level_bits, () => {
    expect run_command("layout d.bits {kestrel_to_heron}") == CommandResult {
      stdout: """
        Enemy
              kestrel, 10 bytes                  heron, 12 bytes
        byte   7   6   5   4   3   2   1   0      7   6   5   4   3   2   1   0
           0  |kind               |B  |x 11:10|  |x 1:0  |B  |kind               |
           1  |x 9:2                          |  |x 9:2                          |
           2  |x 1:0  |y 11:6                 |  |y 5:0                  |x 11:10|
           3  |y 5:0                  |E3:2   |  |.......|y 11:6                 |
           4  |E1:0   |.......................|  |...|mood                       |
           5  |...............................|  |...............................|
           6  |gold 31:24                     |  |...............................|
           7  |gold 23:16                     |  |...............................|
           8  |gold 15:8                      |  |gold 7:0                       |
           9  |gold 7:0                       |  |gold 15:8                      |
          10                                     |...............................|
          11                                     |...............................|

        key  field  kestrel      heron
        A    kind   unsigned 5   unsigned 5
        B    awake  unsigned 1   unsigned 1
        C    x      signed 12    signed 12
        D    y      signed 12    signed 12
        E    mood   signed 4     signed 7
        F    gold   unsigned 32  unsigned 16  only 0 to 65535 will fit

        """,
    }
  })
}

test "a record has to be named if there are several" with scenarios {
  with_description(level_bits + `struct Door { u8 open; }`, () => {
    expect run_command("layout d.bits {kestrel_to_heron}")
      == refused("--record has to be one of: Enemy Door")
    expect run_command("layout d.bits {kestrel_to_heron} --record Door").stdout
      .starts_with("Door\n")
  })
}

test "a missing description or platform is explained" with scenarios {
  with_description(level_bits, () => {
    expect run_command("layout missing {kestrel_to_heron}")
      == refused("missing: no such file or folder")
    expect run_command("layout d.bits --from kestrel --to owl")
      == refused("--to has to be one of: kestrel heron")
  })
}

test "a mistake in the description is explained" with scenarios {
  (text, message) = each(
    ("", "the description has nothing for --record to name"),
    ("\nstruct R \{ u8 a }", "d.bits:2:17: expected `;`"),
    (
      platforms(kestrel_rules, heron_rules) + `struct Enemy { unsigned kind : 33; };`,
      "d.bits:3: kind is too wide on old: its type has only 32 bits",
    ),
  )

  with_description(text, () => {
    expect run_command("layout d.bits {old_to_new}") == refused(message)
  })
}

test "a comment may be in an old code page" with scenarios {
  with_description(concat([level_bits, "// ", [0xbf, 0xf3, 0xb3, 0xe6]]), () => {
    expect run_command("layout d.bits {kestrel_to_heron}").exit_code == 0
  })
}

test "plan lists the checks, and then the shifts and masks" with scenarios {
  with_description(level_bits, () => {
    expected = """
      in0 is bytes 0 to 7, big-endian
      in1 is bytes 8 to 15, big-endian, with the last 6 unused

      too wide if in0 & 0x000000000000ffff        gold
      stray bits if in0 & 0x000000003fff0000
      out0 |= (in0 & 0xf800000000000000) >> 59    kind
      out0 |= (in0 & 0x0400000000000000) >> 53    awake
      out0 |= (in0 & 0x03ffc00000000000) >> 40    x
      out0 |= (in0 & 0x00003ffc00000000) >> 16    y
      out0 |= (in0 & 0x00000003c0000000) << 2     mood
      out0 |= sign(in0, 33) & 0x0000007000000000  mood
      out1 |= (in1 & 0xffff000000000000) >> 48    gold

      out0 is bytes 0 to 7, little-endian
      out1 is bytes 8 to 15, little-endian, with the last 4 unused

      """
    expect run_command("plan d.bits {kestrel_to_heron}") == CommandResult { stdout: expected }
    expect run_command("plan d.bits --from heron --to kestrel").stdout
      .contains("too wide if (in0 ^ sign(in0, 38)) & 0x0000003800000000  mood\n")
  })
}

// Worked out by hand from the drawing: kind 3, awake, x -2, y 5, mood -3 and gold 1000.
const old_enemy: List<u8> = [0x1f, 0xff, 0x80, 0x17, 0x40, 0, 0, 0, 0x03, 0xe8]
const new_enemy: List<u8> = [0xa3, 0xff, 0x17, 0, 0x7d, 0, 0, 0, 0xe8, 0x03, 0, 0]

// The same, with 70000 gold, and then with something in its padding.
const rich_enemy: List<u8> = [0x1f, 0xff, 0x80, 0x17, 0x40, 0, 0, 0x01, 0x11, 0x70]
const dirty_enemy: List<u8> = [0x1f, 0xff, 0x80, 0x17, 0x41, 0xcd, 0, 0, 0x03, 0xe8]

test "convert goes there and back" with scenarios {
  with_description(level_bits, () => {
    expect convert_bytes(old_enemy, kestrel_to_heron)
      == CommandResult { stderr: "repack: converted 1 record\n" }
    expect read_file_bytes("out") == new_enemy
    expect run_command("convert d.bits out back --from heron --to kestrel").exit_code == 0
    expect read_file_bytes("back") == old_enemy
  })
}

test "an empty file has no records" with scenarios {
  with_description(level_bits, () => {
    if each(true, false) { write_file("out", "before") }
    expect convert_bytes("", kestrel_to_heron)
      == CommandResult { stderr: "repack: converted 0 records\n" }
    expect read_file_bytes("out")?.size == 0
  })
}

test "values that don't fit are all listed, and the old output stays" with scenarios {
  with_description(level_bits, () => {
    write_file("out", "before")
    findings = """
      Enemy[1] at offset 10: gold is 70000, but heron holds only 0 to 65535
      Enemy[2] at offset 20: padding has 0x01 in byte 4, 0xcd in byte 5
      Enemy[3] at offset 30: gold is 70000, but heron holds only 0 to 65535

      """
    summary = "repack: nothing was saved: 2 values don't fit; nonzero padding in 1 record\n"
    expect convert_bytes(concat([old_enemy, rich_enemy, dirty_enemy, rich_enemy]), kestrel_to_heron)
      == CommandResult { exit_code: 1, stdout: findings, stderr: summary }
    expect read_file_bytes("out") == copy "before".bytes
  })
}

test "nonzero padding is reported, and the record is still converted" with scenarios {
  with_description(level_bits, () => {
    expect convert_bytes(dirty_enemy, kestrel_to_heron) == CommandResult {
      exit_code: 3,
      stdout: "Enemy[0] at offset 0: padding has 0x01 in byte 4, 0xcd in byte 5\n",
      stderr: "repack: converted 1 record; nonzero padding in 1 record\n",
    }

    expect read_file_bytes("out") == new_enemy
  })
}

test "a width of 0 aligns the record too, unless words are shared" with scenarios {
  rules = platforms(
    "word_bits = declared; straddle = no; max_align = 4;",
    "word_bits = declared; straddle = no; max_align = 4; share_words = yes;",
  )

  record = `struct Gap { unsigned char a : 3; unsigned : 0; unsigned char b : 3; };`
  with_description(rules + record, () => {
    expect run_command("layout d.bits {old_to_new}") == CommandResult {
      stdout: """
        Gap
              old, 8 bytes                       new, 5 bytes
        byte   7   6   5   4   3   2   1   0      7   6   5   4   3   2   1   0
           0  |a          |...................|  |...................|a          |
           1  |...............................|  |...............................|
           2  |...............................|  |...............................|
           3  |...............................|  |...............................|
           4  |b          |...................|  |...................|b          |
           5  |...............................|
           6  |...............................|
           7  |...............................|

        key  field  old         new
        A    a      unsigned 3  unsigned 3
        B    b      unsigned 3  unsigned 3

        """,
    }
  })
}

test "layout draws members that share a word" with scenarios {
  rules = platforms(
    "word_bits = declared; straddle = no; max_align = 4; share_words = no;",
    "word_bits = declared; straddle = no; max_align = 4; share_words = yes;",
  )

  record = `struct Item { unsigned char tag; unsigned level : 4; signed char tilt : 6; unsigned char count; };`
  with_description(rules + record, () => {
    expect run_command("layout d.bits {old_to_new}") == CommandResult {
      stdout: """
        Item
              old, 12 bytes                      new, 4 bytes
        byte   7   6   5   4   3   2   1   0      7   6   5   4   3   2   1   0
           0  |tag                            |  |tag                            |
           1  |...............................|  |...............|level          |
           2  |...............................|  |.......|tilt                   |
           3  |...............................|  |count                          |
           4  |level          |...............|
           5  |...............................|
           6  |...............................|
           7  |...............................|
           8  |tilt                   |.......|
           9  |count                          |
          10  |...............................|
          11  |...............................|

        key  field  old         new
        A    tag    unsigned 8  unsigned 8
        B    level  unsigned 4  unsigned 4
        C    tilt   signed 6    signed 6
        D    count  unsigned 8  unsigned 8

        """,
    }
  })
}

test "layout draws shared words that are larger than their alignment" with scenarios {
  rules = platforms(
    "word_bits = declared; straddle = no; max_align = 2; share_words = yes;",
    "word_bits = declared; straddle = yes; max_align = 2; share_words = yes;",
  )

  record = `struct Path { u8 kind; s32 x : 12; s32 y : 20; s32 z : 26; u8 on_foot : 1; };`
  with_description(rules + record, () => {
    expect run_command("layout d.bits {old_to_new}") == CommandResult {
      stdout: """
        Path
              old, 10 bytes                      new, 10 bytes
        byte   7   6   5   4   3   2   1   0      7   6   5   4   3   2   1   0
           0  |kind                           |  |kind                           |
           1  |x 11:4                         |  |x 7:0                          |
           2  |x 3:0          |y 19:16        |  |y 3:0          |x 11:8         |
           3  |y 15:8                         |  |y 11:4                         |
           4  |y 7:0                          |  |y 19:12                        |
           5  |...............................|  |z 7:0                          |
           6  |z 25:18                        |  |z 15:8                         |
           7  |z 17:10                        |  |z 23:16                        |
           8  |z 9:2                          |  |...................|E  |z 25:24|
           9  |z 1:0  |E  |...................|  |...............................|

        key  field    old         new
        A    kind     unsigned 8  unsigned 8
        B    x        signed 12   signed 12
        C    y        signed 20   signed 20
        D    z        signed 26   signed 26
        E    on_foot  unsigned 1  unsigned 1

        """,
    }
  })
}

test "layout draws each element of an array" with scenarios {
  chest = `struct Chest { u8 open : 1; u16 loot[2] on heron u32; char tag[1]; };`
  with_description(level_bits + chest, () => {
    expect run_command("layout d.bits {kestrel_to_heron} --record Chest") == CommandResult {
      stdout: """
        Chest
              kestrel, 8 bytes                   heron, 16 bytes
        byte   7   6   5   4   3   2   1   0      7   6   5   4   3   2   1   0
           0  |A  |...........................|  |...........................|A  |
           1  |...............................|  |...............................|
           2  |loot[0] 15:8                   |  |...............................|
           3  |loot[0] 7:0                    |  |...............................|
           4  |loot[1] 15:8                   |  |loot[0] 7:0                    |
           5  |loot[1] 7:0                    |  |loot[0] 15:8                   |
           6  |tag[0]                         |  |loot[0] 23:16                  |
           7  |...............................|  |loot[0] 31:24                  |
           8                                     |loot[1] 7:0                    |
           9                                     |loot[1] 15:8                   |
          10                                     |loot[1] 23:16                  |
          11                                     |loot[1] 31:24                  |
          12                                     |tag[0]                         |
          13                                     |...............................|
          14                                     |...............................|
          15                                     |...............................|

        key  field    kestrel      heron
        A    open     unsigned 1   unsigned 1
        B    loot[0]  unsigned 16  unsigned 32
        C    loot[1]  unsigned 16  unsigned 32
        D    tag[0]   signed 8     signed 8

        """,
    }
  })
}

test "misfits and stray bits are found in shared words" with scenarios {
  rules = platforms(
    "word_bits = declared; straddle = no; max_align = 4; share_words = yes;",
    "word_bits = declared; straddle = no; max_align = 4;",
  )

  record = `struct Door { u8 id; u32 : 0; s16 angle : 10 on new s16 : 8; u8 key : 3; };`
  with_description(rules + record, () => {
    expect convert_bytes("A012\txB345@!", old_to_new) == CommandResult {
      exit_code: 1,
      stdout: """
        Door[0] at offset 0: padding has 0x30 in byte 1, 0x31 in byte 2, 0x32 in byte 3
        Door[1] at offset 6: angle is 256, but new holds only -128 to 127
        Door[1] at offset 6: padding has 0x33 in byte 1, 0x34 in byte 2, 0x35 in byte 3, 0x01 in byte 5

        """,
      stderr: "repack: nothing was saved: 1 value doesn't fit; nonzero padding in 2 records\n",
    }

    expect read_file_bytes("out") is none
  })
}

test "a platform that can't share words is refused, even if it isn't used" with scenarios {
  rules =
    each("bit_order = low_first; word_bits = 32;", "bit_order = high_first; word_bits = declared;")
  rest = "byte_order = little; straddle = no; max_align = 4; share_words = yes;"
  with_description("platform owl \{ {rules} {rest} }\n{level_bits}", () => {
    expect run_command("layout d.bits --from kestrel --to {each("owl", "heron")}") == refused(
      "d.bits:1:13: share_words = yes needs word_bits = declared, and either little with low_first or big with high_first"
    )
  })
}

test "nothing is saved if the findings can't be printed" with scenarios {
  with_description(level_bits, () => {
    write_file("in", dirty_enemy)
    process = start_command("convert d.bits in out {kestrel_to_heron}")
    process.close_output()
    expect process.wait_for_exit(1m) == 2
    expect read_file_bytes("out") is none
  })
}

test "a partial record is refused" with scenarios {
  with_description(level_bits, () => {
    expect convert_bytes(concat([dirty_enemy, [0]]), kestrel_to_heron)
      == refused("the input's size, 11, isn't a multiple of the record's, 10")
    expect read_file_bytes("out") is none
  })
}

test "the output can't replace an input" with scenarios {
  with_description(level_bits, () => {
    write_file("in", old_enemy)
    output = each("d.bits", "./in")
    expect run_command("convert d.bits in {output} {kestrel_to_heron}")
      == refused("the output would replace an input")
    expect read_file_bytes("in") == old_enemy and read_file_bytes("d.bits") == copy level_bits.bytes
  })
}

test "the hidden file of an interrupted run can only be converted to another output"
    with scenarios {
  with_description(level_bits, () => {
    hidden = ".out.bin.19f5523cd6722ec0.saving~"
    write_file(hidden, old_enemy)
    expect run_command("convert d.bits {hidden} out.bin {kestrel_to_heron}")
      == refused("saving out.bin would remove {hidden}, so rename that first")
    expect read_file_bytes("out.bin") is none

    expect run_command("convert d.bits {hidden} other.bin {kestrel_to_heron}").exit_code == 0
    expect read_file_bytes("other.bin") == new_enemy and read_file_bytes(hidden) == old_enemy
  })
}

test "whatever fails, the output is the old one or the whole new one" with scenarios {
  with_description(level_bits, () => {
    write_file("in", concat([old_enemy, old_enemy]))
    write_file("out", "before")
    check_all_or_nothing("convert d.bits in out {kestrel_to_heron}")
  })
}

test "two conversions to one output act as if one ran after the other" with scenarios {
  with_description(level_bits, () => {
    write_file("in", old_enemy)
    write_file("other", concat([old_enemy, old_enemy]))
    check_concurrent(
      "convert d.bits in out {kestrel_to_heron}",
      "convert d.bits other out {kestrel_to_heron}",
    )
  })
}

// A parser that stopped making progress would run into the limits.
test "a damaged description doesn't hang the parser" (position: u16, new_byte: u8?) {
  var bytes = copy each(level_bits, whole_bits).bytes
  index = Int(position) % bytes.size
  if new_byte is some(byte) { bytes[index] = byte } else { bytes.truncate(index) }
  _ = tasks.isolated(limits: tasks.Limits { cpu: :total(1s), memory: 1 << 28 }, () => {
    parser.parse(bytes.utf8_lossy()).records.size catch _ { 0 }
  })
}

const whole_level: [u8] = embed "../examples/whole.bin"
const troubled_level: [u8] = embed "../examples/whole_trouble.bin"

test "a whole level goes there and back" with scenarios {
  with_description(whole_bits, () => {
    expect convert_bytes(whole_level, "{kestrel_to_heron} --file Level")
      == CommandResult { stderr: "repack: converted 6 records\n" }
    expect read_file_bytes("out")
      == hex("4c56020102 04150108 000000 c3ef000064010000 a100000007000000 0307")
    expect run_command("convert d.bits out back --from heron --to kestrel --file Level").exit_code
      == 0
    expect read_file_bytes("back") == copy whole_level
  })
}

test "a converted level is read at its own offsets" with scenarios {
  // This reads heron's records into fields so narrow that the findings show each part's values.
  narrow = """
    platform heron \{ byte_order = little; bit_order = low_first; {heron_rules} }
    platform look \{ byte_order = little; bit_order = low_first; {heron_rules} }
    struct Header \{ u8 tag[2]; s8 width; s8 height; u8 enemy_count; };
    struct Tile \{ u16 image : 10 on look u16 : 8; u16 palette : 3; };
    struct Enemy \{ unsigned kind : 5; signed x : 11 on look unsigned : 11; u16 gold on look u8; };
    struct Door \{ u8 key; s8 lock : 4 on look s8 : 3; };
    file Level \{
      Header head;
      Tile tiles[head.width * head.height];
      Enemy enemies[head.enemy_count] aligned;
      Door doors[];
    };
    """
  with_description(whole_bits, () => {
    expect convert_bytes(whole_level, "{kestrel_to_heron} --file Level").exit_code == 0
    write_file("d.bits", narrow)
    expect run_command("convert d.bits out /dev/null --from heron --to look --file Level")
      == CommandResult {
        exit_code: 1,
        stdout: """
          tiles[0] at offset 5: image is 260, but look holds only 0 to 255
          enemies[0] at offset 12: x is -130, but look holds only 0 to 2047
          enemies[0] at offset 12: gold is 356, but look holds only 0 to 255
          doors[0] at offset 28: lock is 7, but look holds only -4 to 3

          """,
        stderr: "repack: nothing was saved: 4 values don't fit\n",
      }
  })
}

test "the findings of every part and gap come in the input's order" with scenarios {
  with_description(whole_bits, () => {
    expect convert_bytes(troubled_level, "{kestrel_to_heron} --file Level") == CommandResult {
      exit_code: 1,
      stdout: """
        tiles[1] at offset 7: padding has 0x05 in byte 1
        before enemies at offset 9: padding has 0x41 in byte 0
        enemies[1] at offset 16: gold is 70000, but heron holds only 0 to 65535
        doors[1] at offset 24: lock is 8, but heron holds only -8 to 7

        """,
      stderr: "repack: nothing was saved: 2 values don't fit; nonzero padding in 1 record and 1 gap\n",
    }

    expect read_file_bytes("out") is none
  })
}

test "even an empty part is aligned, and its gap is reported and written as zeros" with scenarios {
  with_description(whole_bits, () => {
    expect convert_bytes(hex("4c56050000 7f"), "{kestrel_to_heron} --file Level") == CommandResult {
      exit_code: 3,
      stdout: "before enemies at offset 5: padding has 0x7f in byte 0\n",
      stderr: "repack: converted 1 record; nonzero padding in 1 gap\n",
    }

    expect read_file_bytes("out") == hex("4c56050000 000000")
  })
}

test "a count that doesn't fit is a misfit, and its table is still checked" with scenarios {
  with_description(whole_bits.replace("enemy_count;", "enemy_count on heron u8 : 1;"), () => {
    input = hex("4c56000002 00 000000000000 000000011170")
    expect convert_bytes(input, "{kestrel_to_heron} --file Level") == CommandResult {
      exit_code: 1,
      stdout: """
        head[0] at offset 0: enemy_count is 2, but heron holds only 0 to 1
        enemies[1] at offset 12: gold is 70000, but heron holds only 0 to 65535

        """,
      stderr: "repack: nothing was saved: 2 values don't fit\n",
    }
  })
}

test "an input that doesn't match its parts is refused, and a file lists no findings"
    with scenarios {
  files = `
    file Arena { Header head; Door spawns[2 * head.height]; };
    file Vast { Header head; Door doors[head.width * 18446744073709551616]; };
    `
  with_description(whole_bits + files, () => {
    write_file("out", "before")
    (name, input, message) = each(
      ("Level", "", "the input ends before head does: it's empty"),
      ("Level", "4c56", "the input ends before head does: its size is 2"),
      ("Level", "4c56020102 41280055", "the input ends before enemies does: its size is 9"),
      ("Level", "4c56000000", "the input ends before enemies does: its size is 5"),
      (
        "Level",
        "4c56020102 41280055 00 1f7e00000164",
        "the input ends before enemies does: its size is 16",
      ),
      ("Level", "4c56000000 7f 030703", "the input ends before doors does: its size is 9"),
      ("Level", "4c56ffff00 4128", "the count of tiles has a negative term: head.width is -1"),
      (
        "Arena",
        "4c56000100 01010202 0303",
        "the input has bytes left over after spawns, from offset 9",
      ),
      ("Vast", "4c56010000", "the input ends before doors does: its size is 5"),
    )

    expect convert_bytes(hex(input), "{kestrel_to_heron} --file {name}") == refused(message)
    expect read_file_bytes("out") == copy "before".bytes
  })
}

test "a file's mistakes are refused whatever the command" with scenarios {
  late = "file Late \{\n  Tile tiles[head.width];\n  Header head;\n};\n"
  with_description(whole_bits + late, () => {
    command = each(
      "convert d.bits in out --file Level",
      "layout d.bits --record Tile",
      "plan d.bits --record Tile",
    )
    expect run_command("{command} {kestrel_to_heron}")
      == refused("d.bits:49:14: expected a decimal number, or an earlier part of one record")
  })
}

test "--file has to name a file, and is only for convert, without --record" with scenarios {
  with_description(whole_bits, () => {
    expect convert_bytes(whole_level, "{kestrel_to_heron} --file Tile")
      == refused("--file has to be one of: Level")
    both = convert_bytes(whole_level, "{kestrel_to_heron} --file Level --record Tile")
    expect both.exit_code == 2 and both.stderr.contains("--file can't go with --record")
    drawn = run_command("{each("layout", "plan")} d.bits {kestrel_to_heron} --file Level")
    expect drawn.exit_code == 2 and drawn.stderr.contains("--file")
    expect run_command("convert d.bits in out {kestrel_to_heron}")
      == refused("--record has to be one of: Header Tile Enemy Door")
    expect read_file_bytes("out") is none
  })
}

test "whatever fails in any part, the output is the old one or the whole new one" with scenarios {
  with_description(whole_bits, () => {
    write_file("in", whole_level)
    write_file("out", "before")
    check_all_or_nothing("convert d.bits in out {kestrel_to_heron} --file Level")
  })
}

// Returns the platforms old and new, with these sectors.
fn sectors(old_bytes: Int, new_bytes: Int) -> Text {
  platforms(
    "{kestrel_rules} sector_bytes = {old_bytes};",
    "{heron_rules} sector_bytes = {new_bytes};",
  )
}

// The enemies start at offset 4 on both platforms, and take 6 bytes each on old and 8 on new.
const counted_enemies = `
  struct Header { u8 tag[2]; u8 enemy_count; };
  struct Enemy { unsigned kind : 5; signed x : 11; u32 gold on new u16; };
  file Level { Header head; Enemy enemies[head.enemy_count] aligned; };
  `

const uncounted_enemies = `
  struct Header { u8 tag[2]; u8 enemy_count; };
  struct Enemy { unsigned kind : 5; signed x : 11; u32 gold on new u16; };
  file Level { Header head; Enemy enemies[] aligned; };
  `

// A door takes 2 bytes on both platforms.
const uncounted_doors = `
  struct Header { u8 tag; };
  struct Door { u8 key; s8 lock on new s8 : 4; };
  file Level { Header head; Door doors[]; };
  `

const as_a_level = "--from old --to new --file Level"

test "a wrong sector_bytes is refused whatever the command" with scenarios {
  with_description(sectors(16, 0) + counted_enemies, () => {
    command = each(
      "convert d.bits in out --file Level",
      "convert d.bits in out --record Enemy",
      "layout d.bits --record Enemy",
      "plan d.bits --record Enemy",
    )
    expect run_command("{command} --from old --to {each("old", "new")}")
      == refused("d.bits:2:127: expected a size from 1 to 65536, in decimal")
  })
}

const one_enemy = "4c5601 00 1f7e00000164"
const one_new_enemy = "4c5601 00 c3ef000064010000 0000000000000000"

test "a level is filled out to whole sectors, there and back" with scenarios {
  with_description(sectors(16, 20) + counted_enemies, () => {
    expect convert_bytes(hex("{one_enemy} 000000000000"), as_a_level)
      == CommandResult { stderr: "repack: converted 2 records\n" }
    expect read_file_bytes("out") == hex(one_new_enemy)
    expect run_command("convert d.bits out back --from new --to old --file Level").exit_code == 0
    expect read_file_bytes("back") == hex("{one_enemy} 000000000000")
  })
}

test "the filler can be read as a table, by a platform that has no sectors" with scenarios {
  // A byte of filler that isn't zero would be a misfit, or else nonzero padding.
  narrow = """
    platform new \{ byte_order = little; bit_order = low_first; {heron_rules} }
    platform look \{ byte_order = little; bit_order = low_first; {heron_rules} }
    struct Header \{ u8 tag[2]; u8 enemy_count; };
    struct Enemy \{ unsigned kind : 5; signed x : 11; u16 gold on look u8; };
    struct Zero \{ u8 bit : 1 on look s8 : 1; };
    file Level \{ Header head; Enemy enemies[head.enemy_count] aligned; Zero zeros[8]; };
    """
  with_description(sectors(16, 20) + counted_enemies, () => {
    expect convert_bytes(hex("{one_enemy} 000000000000"), as_a_level).exit_code == 0
    write_file("d.bits", narrow)
    result = run_command("convert d.bits out /dev/null --from new --to look --file Level")
    expect result.exit_code == 1
    expect result.stdout == "enemies[0] at offset 4: gold is 356, but look holds only 0 to 255\n"
  })
}

test "a level that ends with its sector has no filler" with scenarios {
  with_description(sectors(16, 20) + counted_enemies, () => {
    expect convert_bytes(hex("4c5602 00 1f7e00000164 080500000007"), as_a_level).exit_code == 0
    expect read_file_bytes("out") == hex("4c5602 00 c3ef000064010000 a100000007000000")
  })
}

test "nonzero filler is reported as a gap, and written as zeros" with scenarios {
  with_description(sectors(16, 20) + counted_enemies, () => {
    expect convert_bytes(hex("{one_enemy} 41000000007f"), as_a_level) == CommandResult {
      exit_code: 3,
      stdout: "after enemies at offset 10: padding has 0x41 in byte 0, 0x7f in byte 5\n",
      stderr: "repack: converted 2 records; nonzero padding in 1 gap\n",
    }

    expect read_file_bytes("out") == hex(one_new_enemy)
  })
}

test "the filler's finding comes last, even after a misfit" with scenarios {
  with_description(sectors(16, 20) + counted_enemies, () => {
    expect convert_bytes(hex("4c5601 41 1f7e00011170 000100000000"), as_a_level) == CommandResult {
      exit_code: 1,
      stdout: """
        before enemies at offset 3: padding has 0x41 in byte 0
        enemies[0] at offset 4: gold is 70000, but new holds only 0 to 65535
        after enemies at offset 10: padding has 0x01 in byte 1

        """,
      stderr: "repack: nothing was saved: 1 value doesn't fit; nonzero padding in 2 gaps\n",
    }

    expect read_file_bytes("out") is none
  })
}

test "a file with too little or too much filler is refused, with no findings" with scenarios {
  with_description(sectors(16, 20) + counted_enemies, () => {
    (filler_bytes, message) = each(
      (0, "the input ends before the filler after enemies does: its size is 10"),
      (5, "the input ends before the filler after enemies does: its size is 15"),
      (7, "the input has bytes left over after enemies, from offset 16"),
      (22, "the input has bytes left over after enemies, from offset 16"),
    )

    input = hex("4c5601 {each("00", "41")} 1f7e00000164 {"00".repeat(filler_bytes)}")
    expect convert_bytes(input, as_a_level) == refused(message)
    expect read_file_bytes("out") is none
  })
}

test "plain records have no filler" with scenarios {
  with_description(sectors(16, 20) + counted_enemies, () => {
    expect convert_bytes(hex("1f7e00000164"), "{old_to_new} --record Enemy").exit_code == 0
    expect read_file_bytes("out") == hex("c3ef000064010000")
    expect convert_bytes(hex("1f7e00000164 00000000000000000000"), "{old_to_new} --record Enemy")
      == refused("the input's size, 16, isn't a multiple of the record's, 6")
  })
}

test "what's left after the whole records of a part with no count is its filler" with scenarios {
  with_description(sectors(6, 7) + uncounted_enemies, () => {
    expect convert_bytes(hex("{one_enemy} 007f"), as_a_level) == CommandResult {
      exit_code: 3,
      stdout: "after enemies at offset 10: padding has 0x7f in byte 1\n",
      stderr: "repack: converted 2 records; nonzero padding in 1 gap\n",
    }

    expect read_file_bytes("out") == hex("4c5601 00 c3ef000064010000 0000")
    expect run_command("convert d.bits out back --from new --to old --file Level").exit_code == 0
    expect read_file_bytes("back") == hex("{one_enemy} 0000")
  })
}

test "a part with no count still needs just its filler" with scenarios {
  with_description(sectors(4, 1) + uncounted_enemies, () => {
    (filler, message) = each(
      ("", "the input ends before the filler after enemies does: its size is 10"),
      ("00", "the input ends before enemies does: its size is 11"),
      ("000000", "the input ends before enemies does: its size is 13"),
    )

    expect convert_bytes(hex("4c5601 41 1f7e00000164 {filler}"), as_a_level) == refused(message)
  })
}

fn needs_a_count(part: Str) -> CommandResult {
  refused(
    "give {part} a count: a sector is larger than its record, so filler could pass for records"
  )
}

test "each sector is compared with the record on its own platform, even for a check"
    with scenarios {
  with_description(sectors(6, 8) + uncounted_enemies, () => {
    write_file("in", hex("{one_enemy} 0000"))
    output = each("out", "/dev/null")
    command = "convert d.bits in {output} {as_a_level}"
    expect run_command(command).exit_code == 0
    (old_sector_bytes, new_sector_bytes) = each((7, 8), (6, 9), (1, 20), (8, 1), (16, 1))
    write_file("d.bits", sectors(old_sector_bytes, new_sector_bytes) + uncounted_enemies)
    expect run_command(command) == needs_a_count("enemies")
  })
}

test "the filler of the example's sector isn't saved as doors" with scenarios {
  text = whole_bits.replace("max_align = 2;", "max_align = 2; sector_bytes = 2048;")
  with_description(text, () => {
    var input = copy whole_level
    input.grow_to(2048, 1)
    expect convert_bytes(input, "{kestrel_to_heron} --file Level") == needs_a_count("doors")
    expect read_file_bytes("out") is none
  })
}

test "a part with no count is refused if either sector is larger than its record" with scenarios {
  (old_sector_bytes, new_sector_bytes) = each((16, 1), (1, 3), (3, 2))
  with_description(sectors(old_sector_bytes, new_sector_bytes) + uncounted_doors, () => {
    write_file("out", "before")
    input = each("4c 0307 01010101010101010101010101", "4c 0308", "4c 0307", "4c 03", "")
    expect convert_bytes(hex(input), as_a_level) == needs_a_count("doors")
    expect read_file_bytes("out") == copy "before".bytes
  })
}

test "a part with no count is converted if the sectors are just as large as its record"
    with scenarios {
  with_description(sectors(2, 2) + uncounted_doors, () => {
    expect convert_bytes(hex("4c 0307 41"), as_a_level) == CommandResult {
      exit_code: 3,
      stdout: "after doors at offset 3: padding has 0x41 in byte 0\n",
      stderr: "repack: converted 2 records; nonzero padding in 1 gap\n",
    }

    expect read_file_bytes("out") == hex("4c 0307 00")
  })
}
