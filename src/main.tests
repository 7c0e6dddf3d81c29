// These tests run the real main on a simulated machine.
import codec
import tasks
import server/scenarios {
  CommandResult, check_all_or_nothing, check_concurrent, read_file_bytes, run_command,
  start_command, write_file,
}

const level: [u8] = embed "../examples/level.bits"
const forward = "--from kestrel --to heron"

fn with_tool(scene: fn()) {
  scenarios.run(main, autostart: false, () => {
    write_file("level.bits", level)
    scene()
  })
}

fn refused(message: Str) -> CommandResult {
  CommandResult { exit_code: 2, stderr: "repack: {message}\n" }
}

test "layout draws both sides" with scenarios {
  with_tool(() => {
    expect run_command("layout level.bits {forward}") == CommandResult {
      stdout: """
        Enemy
              kestrel, 10 bytes                  heron, 12 bytes
        byte   7   6   5   4   3   2   1   0      7   6   5   4   3   2   1   0
           0  |kind               |B  |x 11:10|  |x 1:0  |B  |kind               |
           1  |x 9:2                          |  |x 9:2                          |
           2  |x 1:0  |y 11:6                 |  |y 5:0                  |x 11:10|
           3  |y 5:0                  |E3:2   |  |.......|y 11:6                 |
           4  |E1:0   |.......................|  |...|mood                       |
           5  |...............................|  |...............................|
           6  |gold 31:24                     |  |...............................|
           7  |gold 23:16                     |  |...............................|
           8  |gold 15:8                      |  |gold 7:0                       |
           9  |gold 7:0                       |  |gold 15:8                      |
          10                                     |...............................|
          11                                     |...............................|

        key  field  kestrel      heron
        A    kind   unsigned 5   unsigned 5
        B    awake  unsigned 1   unsigned 1
        C    x      signed 12    signed 12
        D    y      signed 12    signed 12
        E    mood   signed 4     signed 7
        F    gold   unsigned 32  unsigned 16  only 0 to 65535 will fit

        """,
    }
  })
}

test "a record has to be named if there are several" with scenarios {
  with_tool(() => {
    write_file("two", concat([level, "struct Door \{ u8 open; }"]))
    expect run_command("layout two {forward}") == refused("--record has to be one of: Enemy Door")
    expect run_command("layout two {forward} --record Door").stdout.starts_with("Door\n")
  })
}

test "mistakes in the description or the options are explained" with scenarios {
  with_tool(() => {
    write_file("empty", "")
    write_file("typo", "\nstruct R \{ u8 a }")
    write_file("wide", concat(["\n", level.replace("kind : 5", "kind : 33")]))
    expect run_command("layout missing {forward}") == refused("missing: no such file or folder")
    expect run_command("layout empty {forward}")
      == refused("the description has nothing for --record to name")
    expect run_command("layout typo {forward}") == refused("typo:2:17: expected `;`")
    expect run_command("layout wide {forward}")
      == refused("wide:21: kind is too wide on kestrel: its type has only 32 bits")
    expect run_command("layout level.bits --from kestrel --to owl")
      == refused("--to has to be one of: kestrel heron")
  })
}

test "a comment may be in an old code page" with scenarios {
  with_tool(() => {
    write_file("old", concat([level, "// ", [0xbf, 0xf3, 0xb3, 0xe6]]))
    expect run_command("layout old {forward}").exit_code == 0
  })
}

test "plan lists the checks, and then the shifts and masks" with scenarios {
  with_tool(() => {
    expected = """
      in0 is bytes 0 to 7, big-endian
      in1 is bytes 8 to 15, big-endian, with the last 6 unused

      too wide if in0 & 0x000000000000ffff        gold
      stray bits if in0 & 0x000000003fff0000
      out0 |= (in0 & 0xf800000000000000) >> 59    kind
      out0 |= (in0 & 0x0400000000000000) >> 53    awake
      out0 |= (in0 & 0x03ffc00000000000) >> 40    x
      out0 |= (in0 & 0x00003ffc00000000) >> 16    y
      out0 |= (in0 & 0x00000003c0000000) << 2     mood
      out0 |= sign(in0, 33) & 0x0000007000000000  mood
      out1 |= (in1 & 0xffff000000000000) >> 48    gold

      out0 is bytes 0 to 7, little-endian
      out1 is bytes 8 to 15, little-endian, with the last 4 unused

      """
    expect run_command("plan level.bits {forward}") == CommandResult { stdout: expected }
    expect run_command("plan level.bits --from heron --to kestrel").stdout
      .contains("too wide if (in0 ^ sign(in0, 38)) & 0x0000003800000000  mood\n")
  })
}

// Worked out by hand from the drawing: kind 3, awake, x -2, y 5, mood -3 and gold 1000.
const old_enemy: List<u8> = [0x1f, 0xff, 0x80, 0x17, 0x40, 0, 0, 0, 0x03, 0xe8]
const new_enemy: List<u8> = [0xa3, 0xff, 0x17, 0, 0x7d, 0, 0, 0, 0xe8, 0x03, 0, 0]

// The same, with 70000 gold, and then with something in its padding.
const rich_enemy: List<u8> = [0x1f, 0xff, 0x80, 0x17, 0x40, 0, 0, 0x01, 0x11, 0x70]
const dirty_enemy: List<u8> = [0x1f, 0xff, 0x80, 0x17, 0x41, 0xcd, 0, 0, 0x03, 0xe8]

const convert_in = "convert level.bits in out {forward}"

test "convert goes there and back" with scenarios {
  with_tool(() => {
    write_file("in", old_enemy)
    expect run_command(convert_in) == CommandResult { stderr: "repack: converted 1 record\n" }
    expect read_file_bytes("out") == new_enemy
    expect run_command("convert level.bits out back --from heron --to kestrel").exit_code == 0
    expect read_file_bytes("back") == old_enemy
  })
}

test "an empty file has no records" with scenarios {
  with_tool(() => {
    write_file("in", "")
    if each(true, false) { write_file("out", "before") }
    expect run_command(convert_in) == CommandResult { stderr: "repack: converted 0 records\n" }
    expect read_file_bytes("out")?.size == 0
  })
}

test "values that don't fit are all listed, and the old output stays" with scenarios {
  with_tool(() => {
    write_file("in", concat([old_enemy, rich_enemy, dirty_enemy, rich_enemy]))
    write_file("out", "before")
    findings = """
      Enemy[1] at offset 10: gold is 70000, but heron holds only 0 to 65535
      Enemy[2] at offset 20: padding has 0x01 in byte 4, 0xcd in byte 5
      Enemy[3] at offset 30: gold is 70000, but heron holds only 0 to 65535

      """
    summary = "repack: nothing was saved: 2 values don't fit; nonzero padding in 1 record\n"
    expect run_command(convert_in)
      == CommandResult { exit_code: 1, stdout: findings, stderr: summary }
    expect read_file_bytes("out") == copy "before".bytes
  })
}

test "nonzero padding is reported, and the record is still converted" with scenarios {
  with_tool(() => {
    write_file("in", dirty_enemy)
    expect run_command(convert_in) == CommandResult {
      exit_code: 3,
      stdout: "Enemy[0] at offset 0: padding has 0x01 in byte 4, 0xcd in byte 5\n",
      stderr: "repack: converted 1 record; nonzero padding in 1 record\n",
    }

    expect read_file_bytes("out") == new_enemy
  })
}

// Writes a description of the platforms old and new, whose words are of their declared types.
fn describe(old_rules: Str, new_rules: Str, record: Str) {
  write_file(
    "d.bits",
    """
      platform old \{ byte_order = big; bit_order = high_first; word_bits = declared; {old_rules} }
      platform new \{ byte_order = little; bit_order = low_first; word_bits = declared; {new_rules} }
      {record}
      """,
  )
}

const draw_described = "layout d.bits --from old --to new"

test "a width of 0 aligns the record too, unless words are shared" with scenarios {
  with_tool(() => {
    describe(
      "straddle = no; max_align = 4;",
      "straddle = no; max_align = 4; share_words = yes;",
      `struct Gap { unsigned char a : 3; unsigned : 0; unsigned char b : 3; };`,
    )

    expect run_command(draw_described) == CommandResult {
      stdout: """
        Gap
              old, 8 bytes                       new, 5 bytes
        byte   7   6   5   4   3   2   1   0      7   6   5   4   3   2   1   0
           0  |a          |...................|  |...................|a          |
           1  |...............................|  |...............................|
           2  |...............................|  |...............................|
           3  |...............................|  |...............................|
           4  |b          |...................|  |...................|b          |
           5  |...............................|
           6  |...............................|
           7  |...............................|

        key  field  old         new
        A    a      unsigned 3  unsigned 3
        B    b      unsigned 3  unsigned 3

        """,
    }
  })
}

test "layout draws members that share a word" with scenarios {
  with_tool(() => {
    describe(
      "straddle = no; max_align = 4; share_words = no;",
      "straddle = no; max_align = 4; share_words = yes;",
      `struct Item { unsigned char tag; unsigned level : 4; signed char tilt : 6; unsigned char count; };`,
    )

    expect run_command(draw_described) == CommandResult {
      stdout: """
        Item
              old, 12 bytes                      new, 4 bytes
        byte   7   6   5   4   3   2   1   0      7   6   5   4   3   2   1   0
           0  |tag                            |  |tag                            |
           1  |...............................|  |...............|level          |
           2  |...............................|  |.......|tilt                   |
           3  |...............................|  |count                          |
           4  |level          |...............|
           5  |...............................|
           6  |...............................|
           7  |...............................|
           8  |tilt                   |.......|
           9  |count                          |
          10  |...............................|
          11  |...............................|

        key  field  old         new
        A    tag    unsigned 8  unsigned 8
        B    level  unsigned 4  unsigned 4
        C    tilt   signed 6    signed 6
        D    count  unsigned 8  unsigned 8

        """,
    }
  })
}

test "layout draws shared words that are larger than their alignment" with scenarios {
  with_tool(() => {
    describe(
      "straddle = no; max_align = 2; share_words = yes;",
      "straddle = yes; max_align = 2; share_words = yes;",
      `struct Path { u8 kind; s32 x : 12; s32 y : 20; s32 z : 26; u8 on_foot : 1; };`,
    )

    expect run_command(draw_described) == CommandResult {
      stdout: """
        Path
              old, 10 bytes                      new, 10 bytes
        byte   7   6   5   4   3   2   1   0      7   6   5   4   3   2   1   0
           0  |kind                           |  |kind                           |
           1  |x 11:4                         |  |x 7:0                          |
           2  |x 3:0          |y 19:16        |  |y 3:0          |x 11:8         |
           3  |y 15:8                         |  |y 11:4                         |
           4  |y 7:0                          |  |y 19:12                        |
           5  |...............................|  |z 7:0                          |
           6  |z 25:18                        |  |z 15:8                         |
           7  |z 17:10                        |  |z 23:16                        |
           8  |z 9:2                          |  |...................|E  |z 25:24|
           9  |z 1:0  |E  |...................|  |...............................|

        key  field    old         new
        A    kind     unsigned 8  unsigned 8
        B    x        signed 12   signed 12
        C    y        signed 20   signed 20
        D    z        signed 26   signed 26
        E    on_foot  unsigned 1  unsigned 1

        """,
    }
  })
}

test "layout draws each element of an array" with scenarios {
  with_tool(() => {
    chest = `struct Chest { u8 open : 1; u16 loot[2] on heron u32; char tag[1]; };`
    write_file("chest", concat([level, chest]))
    expect run_command("layout chest {forward} --record Chest") == CommandResult {
      stdout: """
        Chest
              kestrel, 8 bytes                   heron, 16 bytes
        byte   7   6   5   4   3   2   1   0      7   6   5   4   3   2   1   0
           0  |A  |...........................|  |...........................|A  |
           1  |...............................|  |...............................|
           2  |loot[0] 15:8                   |  |...............................|
           3  |loot[0] 7:0                    |  |...............................|
           4  |loot[1] 15:8                   |  |loot[0] 7:0                    |
           5  |loot[1] 7:0                    |  |loot[0] 15:8                   |
           6  |tag[0]                         |  |loot[0] 23:16                  |
           7  |...............................|  |loot[0] 31:24                  |
           8                                     |loot[1] 7:0                    |
           9                                     |loot[1] 15:8                   |
          10                                     |loot[1] 23:16                  |
          11                                     |loot[1] 31:24                  |
          12                                     |tag[0]                         |
          13                                     |...............................|
          14                                     |...............................|
          15                                     |...............................|

        key  field    kestrel      heron
        A    open     unsigned 1   unsigned 1
        B    loot[0]  unsigned 16  unsigned 32
        C    loot[1]  unsigned 16  unsigned 32
        D    tag[0]   signed 8     signed 8

        """,
    }
  })
}

test "misfits and stray bits are found in shared words" with scenarios {
  with_tool(() => {
    describe(
      "straddle = no; max_align = 4; share_words = yes;",
      "straddle = no; max_align = 4;",
      `struct Door { u8 id; u32 : 0; s16 angle : 10 on new s16 : 8; u8 key : 3; };`,
    )

    write_file("in", "A012\txB345@!")
    expect run_command("convert d.bits in out --from old --to new") == CommandResult {
      exit_code: 1,
      stdout: """
        Door[0] at offset 0: padding has 0x30 in byte 1, 0x31 in byte 2, 0x32 in byte 3
        Door[1] at offset 6: angle is 256, but new holds only -128 to 127
        Door[1] at offset 6: padding has 0x33 in byte 1, 0x34 in byte 2, 0x35 in byte 3, 0x01 in byte 5

        """,
      stderr: "repack: nothing was saved: 1 value doesn't fit; nonzero padding in 2 records\n",
    }

    expect read_file_bytes("out") is none
  })
}

test "a platform that can't share words is refused, even if it isn't used" with scenarios {
  with_tool(() => {
    rules = each(
      "bit_order = low_first; word_bits = 32;",
      "bit_order = high_first; word_bits = declared;",
    )
    rest = "byte_order = little; straddle = no; max_align = 4; share_words = yes;"
    write_file("owl", concat(["platform owl \{ {rules} {rest} }\n", level]))
    expect run_command("layout owl --from kestrel --to {each("owl", "heron")}") == refused(
      "owl:1:13: share_words = yes needs word_bits = declared, and either little with low_first or big with high_first"
    )
  })
}

test "nothing is saved if the findings can't be printed" with scenarios {
  with_tool(() => {
    write_file("in", dirty_enemy)
    process = start_command(convert_in)
    process.close_output()
    expect process.wait_for_exit(1m) == 2
    expect read_file_bytes("out") is none
  })
}

test "a partial record is refused" with scenarios {
  with_tool(() => {
    write_file("in", concat([dirty_enemy, [0]]))
    expect run_command(convert_in)
      == refused("the input's size, 11, isn't a multiple of the record's, 10")
    expect read_file_bytes("out") is none
  })
}

test "the output can't replace an input" with scenarios {
  with_tool(() => {
    write_file("in", old_enemy)
    output = each("level.bits", "./in")
    expect run_command("convert level.bits in {output} {forward}")
      == refused("the output would replace an input")
    expect read_file_bytes("in") == old_enemy and read_file_bytes("level.bits") == copy level
  })
}

test "the hidden file of an interrupted run can only be converted to another output"
    with scenarios {
  with_tool(() => {
    hidden = ".out.bin.19f5523cd6722ec0.saving~"
    write_file(hidden, old_enemy)
    expect run_command("convert level.bits {hidden} out.bin {forward}")
      == refused("saving out.bin would remove {hidden}, so rename that first")
    expect read_file_bytes("out.bin") is none

    expect run_command("convert level.bits {hidden} other.bin {forward}").exit_code == 0
    expect read_file_bytes("other.bin") == new_enemy and read_file_bytes(hidden) == old_enemy
  })
}

test "whatever fails, the output is the old one or the whole new one" with scenarios {
  with_tool(() => {
    write_file("in", concat([old_enemy, old_enemy]))
    write_file("out", "before")
    check_all_or_nothing(convert_in)
  })
}

test "two conversions to one output act as if one ran after the other" with scenarios {
  with_tool(() => {
    write_file("in", old_enemy)
    write_file("other", concat([old_enemy, old_enemy]))
    check_concurrent(convert_in, "convert level.bits other out {forward}")
  })
}

// A parser that stopped making progress would run into the limits.
test "a damaged description doesn't hang the parser" (position: u16, new_byte: u8?) {
  var bytes = copy (if each(true, false) { level } else { whole.bytes })
  index = Int(position) % bytes.size
  if new_byte is some(byte) { bytes[index] = byte } else { bytes.truncate(index) }
  _ = tasks.isolated(limits: tasks.Limits { cpu: :total(1s), memory: 1 << 28 }, () => {
    parser.parse(bytes.utf8_lossy()).records.size catch _ { 0 }
  })
}

const whole: Str = embed "../examples/whole.bits"
const whole_level: [u8] = embed "../examples/whole.bin"
const troubled_level: [u8] = embed "../examples/whole_trouble.bin"

fn hex(text: Str) -> List<u8> { codec.from_hex(text.replace(" ", "")) else panic("it's hex") }

fn with_level(scene: fn()) {
  with_tool(() => {
    write_file("d.bits", whole)
    scene()
  })
}

// The simulated machine can't name a pipe, so test/levels.py tries those.
fn convert_file(input: [u8], name: Str = "Level") -> CommandResult {
  write_file("in", input)
  run_command("convert d.bits in out {forward} --file {name}")
}

test "a whole level goes there and back" with scenarios {
  with_level(() => {
    expect convert_file(whole_level) == CommandResult { stderr: "repack: converted 6 records\n" }
    expect read_file_bytes("out")
      == hex("4c56020102 04150108 000000 c3ef000064010000 a100000007000000 0307")
    expect run_command("convert d.bits out back --from heron --to kestrel --file Level").exit_code
      == 0
    expect read_file_bytes("back") == copy whole_level
  })
}

test "a converted level is read at its own offsets" with scenarios {
  with_level(() => {
    heron = whole.cut_text("platform heron").1?.cut('}').0 else panic("heron is described")
    look = "platform look {heron} }"
      + whole
        .replace("image : 10", "image : 10 on look u16 : 8")
        .replace("x : 11", "x : 11 on look unsigned : 11")
        .replace("heron u16", "heron u16 on look u8")
        .replace("heron s8 : 4", "heron s8 : 4 on look s8 : 3")
    write_file("look.bits", look)
    expect convert_file(whole_level).exit_code == 0
    expect run_command("convert look.bits out /dev/null --from heron --to look --file Level")
      == CommandResult {
        exit_code: 1,
        stdout: """
          tiles[0] at offset 5: image is 260, but look holds only 0 to 255
          enemies[0] at offset 12: x is -130, but look holds only 0 to 2047
          enemies[0] at offset 12: gold is 356, but look holds only 0 to 255
          doors[0] at offset 28: lock is 7, but look holds only -4 to 3

          """,
        stderr: "repack: nothing was saved: 4 values don't fit\n",
      }
  })
}

test "the findings of every part and gap come in the input's order" with scenarios {
  with_level(() => {
    expect convert_file(troubled_level) == CommandResult {
      exit_code: 1,
      stdout: """
        tiles[1] at offset 7: padding has 0x05 in byte 1
        before enemies at offset 9: padding has 0x41 in byte 0
        enemies[1] at offset 16: gold is 70000, but heron holds only 0 to 65535
        doors[1] at offset 24: lock is 8, but heron holds only -8 to 7

        """,
      stderr: "repack: nothing was saved: 2 values don't fit; nonzero padding in 1 record and 1 gap\n",
    }

    expect read_file_bytes("out") is none
  })
}

test "even an empty part is aligned, and its gap is reported and written as zeros" with scenarios {
  with_level(() => {
    expect convert_file(hex("4c56050000 7f")) == CommandResult {
      exit_code: 3,
      stdout: "before enemies at offset 5: padding has 0x7f in byte 0\n",
      stderr: "repack: converted 1 record; nonzero padding in 1 gap\n",
    }

    expect read_file_bytes("out") == hex("4c56050000 000000")
  })
}

test "a count that doesn't fit is a misfit, and its table is still checked" with scenarios {
  with_level(() => {
    write_file("d.bits", whole.replace("enemy_count;", "enemy_count on heron u8 : 1;"))
    expect convert_file(hex("4c56000002 00 000000000000 000000011170")) == CommandResult {
      exit_code: 1,
      stdout: """
        head[0] at offset 0: enemy_count is 2, but heron holds only 0 to 1
        enemies[1] at offset 12: gold is 70000, but heron holds only 0 to 65535

        """,
      stderr: "repack: nothing was saved: 2 values don't fit\n",
    }
  })
}

test "an input that doesn't match its parts is refused, and a file lists no findings"
    with scenarios {
  with_level(() => {
    arena = "file Arena \{ Header head; Door spawns[2 * head.height]; };"
    vast = "file Vast \{ Header head; Door doors[head.width * 18446744073709551616]; };"
    write_file("d.bits", whole + arena + vast)
    write_file("out", "before")
    (name, input, message) = each(
      ("Level", "", "the input ends before head does: it's empty"),
      ("Level", "4c56", "the input ends before head does: its size is 2"),
      ("Level", "4c56020102 41280055", "the input ends before enemies does: its size is 9"),
      ("Level", "4c56000000", "the input ends before enemies does: its size is 5"),
      (
        "Level",
        "4c56020102 41280055 00 1f7e00000164",
        "the input ends before enemies does: its size is 16",
      ),
      ("Level", "4c56000000 7f 030703", "the input ends before doors does: its size is 9"),
      ("Level", "4c56ffff00 4128", "the count of tiles has a negative term: head.width is -1"),
      (
        "Arena",
        "4c56000100 01010202 0303",
        "the input has bytes left over after spawns, from offset 9",
      ),
      ("Vast", "4c56010000", "the input ends before doors does: its size is 5"),
    )

    expect convert_file(hex(input), name) == refused(message)
    expect read_file_bytes("out") == copy "before".bytes
  })
}

test "a file's mistakes are refused whatever the command" with scenarios {
  with_level(() => {
    write_file("d.bits", whole + "file Late \{\n  Tile tiles[head.width];\n  Header head;\n};\n")
    command = each(
      "convert d.bits in out --file Level",
      "layout d.bits --record Tile",
      "plan d.bits --record Tile",
    )
    expect run_command("{command} {forward}")
      == refused("d.bits:49:14: expected a decimal number, or an earlier part of one record")
  })
}

test "--file has to name a file, and is only for convert, without --record" with scenarios {
  with_level(() => {
    expect convert_file(whole_level, "Tile") == refused("--file has to be one of: Level")
    both = convert_file(whole_level, "Level --record Tile")
    expect both.exit_code == 2 and both.stderr.contains("--file can't go with --record")
    drawn = run_command("{each("layout", "plan")} d.bits {forward} --file Level")
    expect drawn.exit_code == 2 and drawn.stderr.contains("--file")
    expect run_command("convert d.bits in out {forward}")
      == refused("--record has to be one of: Header Tile Enemy Door")
    expect read_file_bytes("out") is none
  })
}

test "whatever fails in any part, the output is the old one or the whole new one" with scenarios {
  with_level(() => {
    write_file("in", whole_level)
    write_file("out", "before")
    check_all_or_nothing("convert d.bits in out {forward} --file Level")
  })
}

const sectors = `
  platform old {
    byte_order = big; bit_order = high_first; word_bits = 16; straddle = yes; max_align = 2;
    sector_bytes = 16;
  }
  platform new {
    byte_order = little; bit_order = low_first; word_bits = declared; straddle = no; max_align = 4;
    sector_bytes = 20;
  }
  struct Header { u8 tag[2]; u8 enemy_count; };
  struct Enemy { unsigned kind : 5; signed x : 11; u32 gold on new u16; };
  file Level { Header head; Enemy enemies[head.enemy_count] aligned; };
  `

fn with_sectors(scene: fn()) {
  with_tool(() => {
    write_file("d.bits", sectors)
    scene()
  })
}

test "a wrong sector_bytes is refused whatever the command" with scenarios {
  with_sectors(() => {
    write_file("d.bits", sectors.replace("sector_bytes = 20", "sector_bytes = 0"))
    command = each(
      "convert d.bits in out --file Level",
      "convert d.bits in out --record Enemy",
      "layout d.bits --record Enemy",
      "plan d.bits --record Enemy",
    )
    expect run_command("{command} --from old --to {each("old", "new")}")
      == refused("d.bits:7:18: expected a size from 1 to 65536, in decimal")
  })
}

fn convert_sectors(input: Str, options: Str = "--file Level") -> CommandResult {
  write_file("in", hex(input))
  run_command("convert d.bits in out --from old --to new {options}")
}

const one_enemy = "4c5601 00 1f7e00000164"
const one_new_enemy = "4c5601 00 c3ef000064010000 0000000000000000"

test "a level is filled out to whole sectors, there and back" with scenarios {
  with_sectors(() => {
    expect convert_sectors("{one_enemy} 000000000000")
      == CommandResult { stderr: "repack: converted 2 records\n" }
    expect read_file_bytes("out") == hex(one_new_enemy)
    expect run_command("convert d.bits out back --from new --to old --file Level").exit_code == 0
    expect read_file_bytes("back") == hex("{one_enemy} 000000000000")
  })
}

test "the filler can be read as a table, by a platform that has no sectors" with scenarios {
  with_sectors(() => {
    rules =
      sectors.cut_text("platform new").1?.cut_text("sector_bytes").0 else panic("new is described")
    look = "platform look {rules} }"
      + sectors
        .replace("sector_bytes = 20;", "")
        .replace("new u16", "new u16 on look u8")
        .replace("file Level", `struct Zero { u8 bit : 1 on look s8 : 1; }; file Level`)
        .replace("aligned;", "aligned; Zero zeros[8];")
    write_file("look.bits", look)
    expect convert_sectors("{one_enemy} 000000000000").exit_code == 0
    result = run_command("convert look.bits out /dev/null --from new --to look --file Level")
    expect result.exit_code == 1
    expect result.stdout == "enemies[0] at offset 4: gold is 356, but look holds only 0 to 255\n"
  })
}

test "a level that ends with its sector has no filler" with scenarios {
  with_sectors(() => {
    expect convert_sectors("4c5602 00 1f7e00000164 080500000007").exit_code == 0
    expect read_file_bytes("out") == hex("4c5602 00 c3ef000064010000 a100000007000000")
  })
}

test "nonzero filler is reported as a gap, and written as zeros" with scenarios {
  with_sectors(() => {
    expect convert_sectors("{one_enemy} 41000000007f") == CommandResult {
      exit_code: 3,
      stdout: "after enemies at offset 10: padding has 0x41 in byte 0, 0x7f in byte 5\n",
      stderr: "repack: converted 2 records; nonzero padding in 1 gap\n",
    }

    expect read_file_bytes("out") == hex(one_new_enemy)
  })
}

test "the filler's finding comes last, even after a misfit" with scenarios {
  with_sectors(() => {
    expect convert_sectors("4c5601 41 1f7e00011170 000100000000") == CommandResult {
      exit_code: 1,
      stdout: """
        before enemies at offset 3: padding has 0x41 in byte 0
        enemies[0] at offset 4: gold is 70000, but new holds only 0 to 65535
        after enemies at offset 10: padding has 0x01 in byte 1

        """,
      stderr: "repack: nothing was saved: 1 value doesn't fit; nonzero padding in 2 gaps\n",
    }

    expect read_file_bytes("out") is none
  })
}

test "a file with too little or too much filler is refused, with no findings" with scenarios {
  with_sectors(() => {
    (filler_bytes, message) = each(
      (0, "the input ends before the filler after enemies does: its size is 10"),
      (5, "the input ends before the filler after enemies does: its size is 15"),
      (7, "the input has bytes left over after enemies, from offset 16"),
      (22, "the input has bytes left over after enemies, from offset 16"),
    )

    gap = each("00", "41")
    expect convert_sectors("4c5601 {gap} 1f7e00000164 {"00".repeat(filler_bytes)}")
      == refused(message)
    expect read_file_bytes("out") is none
  })
}

test "plain records have no filler" with scenarios {
  with_sectors(() => {
    expect convert_sectors("1f7e00000164", "--record Enemy").exit_code == 0
    expect read_file_bytes("out") == hex("c3ef000064010000")
    expect convert_sectors("1f7e00000164 00000000000000000000", "--record Enemy")
      == refused("the input's size, 16, isn't a multiple of the record's, 6")
  })
}

// The enemies start at offset 4 on both platforms, and take 6 bytes each on old and 8 on new.
fn describe_uncounted(old_sector_bytes: Int, new_sector_bytes: Int) {
  write_file(
    "d.bits",
    sectors
      .replace("head.enemy_count", "")
      .replace("= 16;\n}", "= {old_sector_bytes};\n}")
      .replace("= 20;", "= {new_sector_bytes};"),
  )
}

test "what's left after the whole records of a part with no count is its filler" with scenarios {
  with_sectors(() => {
    describe_uncounted(6, 7)
    expect convert_sectors("{one_enemy} 007f") == CommandResult {
      exit_code: 3,
      stdout: "after enemies at offset 10: padding has 0x7f in byte 1\n",
      stderr: "repack: converted 2 records; nonzero padding in 1 gap\n",
    }

    expect read_file_bytes("out") == hex("4c5601 00 c3ef000064010000 0000")
    expect run_command("convert d.bits out back --from new --to old --file Level").exit_code == 0
    expect read_file_bytes("back") == hex("{one_enemy} 0000")
  })
}

test "a part with no count still needs just its filler" with scenarios {
  with_sectors(() => {
    describe_uncounted(4, 1)
    (filler, message) = each(
      ("", "the input ends before the filler after enemies does: its size is 10"),
      ("00", "the input ends before enemies does: its size is 11"),
      ("000000", "the input ends before enemies does: its size is 13"),
    )

    expect convert_sectors("4c5601 41 1f7e00000164 {filler}") == refused(message)
  })
}

fn needs_a_count(part: Str) -> CommandResult {
  refused(
    "give {part} a count: a sector is larger than its record, so filler could pass for records"
  )
}

test "each sector is compared with the record on its own platform, even for a check"
    with scenarios {
  with_sectors(() => {
    write_file("in", hex("{one_enemy} 0000"))
    output = each("out", "/dev/null")
    command = "convert d.bits in {output} --from old --to new --file Level"
    describe_uncounted(6, 8)
    expect run_command(command).exit_code == 0
    (old_sector_bytes, new_sector_bytes) = each((7, 8), (6, 9), (1, 20), (8, 1), (16, 1))
    describe_uncounted(old_sector_bytes, new_sector_bytes)
    expect run_command(command) == needs_a_count("enemies")
  })
}

test "the filler of the example's sector isn't saved as doors" with scenarios {
  with_level(() => {
    write_file("d.bits", whole.replace("max_align = 2;", "max_align = 2; sector_bytes = 2048;"))
    var input = copy whole_level
    input.grow_to(2048, 1)
    expect convert_file(input) == needs_a_count("doors")
    expect read_file_bytes("out") is none
  })
}

// A door takes 2 bytes on both platforms.
fn convert_doors(old_sector_bytes: Int, new_sector_bytes: Int, input: Str) -> CommandResult {
  describe(
    "straddle = yes; max_align = 2; sector_bytes = {old_sector_bytes};",
    "straddle = no; max_align = 4; sector_bytes = {new_sector_bytes};",
    `
      struct Header { u8 tag; };
      struct Door { u8 key; s8 lock on new s8 : 4; };
      file Level { Header head; Door doors[]; };
      `,
  )

  convert_sectors(input)
}

test "a part with no count is refused if either sector is larger than its record" with scenarios {
  with_tool(() => {
    write_file("out", "before")
    (old_sector_bytes, new_sector_bytes) = each((16, 1), (1, 3), (3, 2))
    input = each("4c 0307 01010101010101010101010101", "4c 0308", "4c 0307", "4c 03", "")
    expect convert_doors(old_sector_bytes, new_sector_bytes, input) == needs_a_count("doors")
    expect read_file_bytes("out") == copy "before".bytes
  })
}

test "a part with no count is converted if the sectors are just as large as its record"
    with scenarios {
  with_tool(() => {
    expect convert_doors(2, 2, "4c 0307 41") == CommandResult {
      exit_code: 3,
      stdout: "after doors at offset 3: padding has 0x41 in byte 0\n",
      stderr: "repack: converted 2 records; nonzero padding in 1 gap\n",
    }

    expect read_file_bytes("out") == hex("4c 0307 00")
  })
}
