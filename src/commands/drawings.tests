// What `layout` and `plan` print.
import server/scenarios { CommandResult, run_command }
import ../main {
  kestrel_rules, kestrel_to_heron, level_bits, old_to_new, platforms, with_description,
}

test "layout draws both sides" with scenarios {
  with_description(level_bits, () => {
    expect run_command("layout d.bits {kestrel_to_heron}") == CommandResult {
      stdout: """
        Enemy
              kestrel, 10 bytes                  heron, 12 bytes
        byte   7   6   5   4   3   2   1   0      7   6   5   4   3   2   1   0
           0  |kind               |B  |x 11:10|  |x 1:0  |B  |kind               |
           1  |x 9:2                          |  |x 9:2                          |
           2  |x 1:0  |y 11:6                 |  |y 5:0                  |x 11:10|
           3  |y 5:0                  |E3:2   |  |.......|y 11:6                 |
           4  |E1:0   |.......................|  |...|mood                       |
           5  |...............................|  |...............................|
           6  |gold 31:24                     |  |...............................|
           7  |gold 23:16                     |  |...............................|
           8  |gold 15:8                      |  |gold 7:0                       |
           9  |gold 7:0                       |  |gold 15:8                      |
          10                                     |...............................|
          11                                     |...............................|

        key  field  kestrel      heron
        A    kind   unsigned 5   unsigned 5
        B    awake  unsigned 1   unsigned 1
        C    x      signed 12    signed 12
        D    y      signed 12    signed 12
        E    mood   signed 4     signed 7
        F    gold   unsigned 32  unsigned 16  only 0 to 65535 will fit

        """,
    }
  })
}

test "a width of 0 aligns the record too, unless words are shared" with scenarios {
  rules = platforms(
    "word_bits = declared; straddle = no; max_align = 4;",
    "word_bits = declared; straddle = no; max_align = 4; share_words = yes;",
  )

  record = `struct Gap { unsigned char a : 3; unsigned : 0; unsigned char b : 3; };`
  with_description(rules + record, () => {
    expect run_command("layout d.bits {old_to_new}") == CommandResult {
      stdout: """
        Gap
              old, 8 bytes                       new, 5 bytes
        byte   7   6   5   4   3   2   1   0      7   6   5   4   3   2   1   0
           0  |a          |...................|  |...................|a          |
           1  |...............................|  |...............................|
           2  |...............................|  |...............................|
           3  |...............................|  |...............................|
           4  |b          |...................|  |...................|b          |
           5  |...............................|
           6  |...............................|
           7  |...............................|

        key  field  old         new
        A    a      unsigned 3  unsigned 3
        B    b      unsigned 3  unsigned 3

        """,
    }
  })
}

test "layout draws members that share a word" with scenarios {
  rules = platforms(
    "word_bits = declared; straddle = no; max_align = 4; share_words = no;",
    "word_bits = declared; straddle = no; max_align = 4; share_words = yes;",
  )

  record = `struct Item { unsigned char tag; unsigned level : 4; signed char tilt : 6; unsigned char count; };`
  with_description(rules + record, () => {
    expect run_command("layout d.bits {old_to_new}") == CommandResult {
      stdout: """
        Item
              old, 12 bytes                      new, 4 bytes
        byte   7   6   5   4   3   2   1   0      7   6   5   4   3   2   1   0
           0  |tag                            |  |tag                            |
           1  |...............................|  |...............|level          |
           2  |...............................|  |.......|tilt                   |
           3  |...............................|  |count                          |
           4  |level          |...............|
           5  |...............................|
           6  |...............................|
           7  |...............................|
           8  |tilt                   |.......|
           9  |count                          |
          10  |...............................|
          11  |...............................|

        key  field  old         new
        A    tag    unsigned 8  unsigned 8
        B    level  unsigned 4  unsigned 4
        C    tilt   signed 6    signed 6
        D    count  unsigned 8  unsigned 8

        """,
    }
  })
}

test "layout draws shared words that are larger than their alignment" with scenarios {
  rules = platforms(
    "word_bits = declared; straddle = no; max_align = 2; share_words = yes;",
    "word_bits = declared; straddle = yes; max_align = 2; share_words = yes;",
  )

  record = `struct Path { u8 kind; s32 x : 12; s32 y : 20; s32 z : 26; u8 on_foot : 1; };`
  with_description(rules + record, () => {
    expect run_command("layout d.bits {old_to_new}") == CommandResult {
      stdout: """
        Path
              old, 10 bytes                      new, 10 bytes
        byte   7   6   5   4   3   2   1   0      7   6   5   4   3   2   1   0
           0  |kind                           |  |kind                           |
           1  |x 11:4                         |  |x 7:0                          |
           2  |x 3:0          |y 19:16        |  |y 3:0          |x 11:8         |
           3  |y 15:8                         |  |y 11:4                         |
           4  |y 7:0                          |  |y 19:12                        |
           5  |...............................|  |z 7:0                          |
           6  |z 25:18                        |  |z 15:8                         |
           7  |z 17:10                        |  |z 23:16                        |
           8  |z 9:2                          |  |...................|E  |z 25:24|
           9  |z 1:0  |E  |...................|  |...............................|

        key  field    old         new
        A    kind     unsigned 8  unsigned 8
        B    x        signed 12   signed 12
        C    y        signed 20   signed 20
        D    z        signed 26   signed 26
        E    on_foot  unsigned 1  unsigned 1

        """,
    }
  })
}

test "layout draws each element of an array" with scenarios {
  chest = `struct Chest { u8 open : 1; u16 loot[2] on heron u32; char tag[1]; };`
  with_description(level_bits + chest, () => {
    expect run_command("layout d.bits {kestrel_to_heron} --record Chest") == CommandResult {
      stdout: """
        Chest
              kestrel, 8 bytes                   heron, 16 bytes
        byte   7   6   5   4   3   2   1   0      7   6   5   4   3   2   1   0
           0  |A  |...........................|  |...........................|A  |
           1  |...............................|  |...............................|
           2  |loot[0] 15:8                   |  |...............................|
           3  |loot[0] 7:0                    |  |...............................|
           4  |loot[1] 15:8                   |  |loot[0] 7:0                    |
           5  |loot[1] 7:0                    |  |loot[0] 15:8                   |
           6  |tag[0]                         |  |loot[0] 23:16                  |
           7  |...............................|  |loot[0] 31:24                  |
           8                                     |loot[1] 7:0                    |
           9                                     |loot[1] 15:8                   |
          10                                     |loot[1] 23:16                  |
          11                                     |loot[1] 31:24                  |
          12                                     |tag[0]                         |
          13                                     |...............................|
          14                                     |...............................|
          15                                     |...............................|

        key  field    kestrel      heron
        A    open     unsigned 1   unsigned 1
        B    loot[0]  unsigned 16  unsigned 32
        C    loot[1]  unsigned 16  unsigned 32
        D    tag[0]   signed 8     signed 8

        """,
    }
  })
}

test "plan lists the checks, and then the shifts and masks" with scenarios {
  with_description(level_bits, () => {
    expected = """
      in0 is bytes 0 to 7, big-endian
      in1 is bytes 8 to 15, big-endian, with the last 6 unused

      too wide if in0 & 0x000000000000ffff        gold
      stray bits if in0 & 0x000000003fff0000
      out0 |= (in0 & 0xf800000000000000) >> 59    kind
      out0 |= (in0 & 0x0400000000000000) >> 53    awake
      out0 |= (in0 & 0x03ffc00000000000) >> 40    x
      out0 |= (in0 & 0x00003ffc00000000) >> 16    y
      out0 |= (in0 & 0x00000003c0000000) << 2     mood
      out0 |= sign(in0, 33) & 0x0000007000000000  mood
      out1 |= (in1 & 0xffff000000000000) >> 48    gold

      out0 is bytes 0 to 7, little-endian
      out1 is bytes 8 to 15, little-endian, with the last 4 unused

      """
    expect run_command("plan d.bits {kestrel_to_heron}") == CommandResult { stdout: expected }
    expect run_command("plan d.bits --from heron --to kestrel").stdout
      .contains("too wide if (in0 ^ sign(in0, 38)) & 0x0000003800000000  mood\n")
  })
}

test "plan merges the steps of fields that are widened and narrowed" with scenarios {
  rules = platforms(kestrel_rules, "word_bits = 32; straddle = no; max_align = 4;")
  record =
    `struct Shot { s16 dx : 6 on new s16 : 9; s16 dy : 7 on new s16 : 4; u8 power on new u8 : 5; };`
  with_description(rules + record, () => {
    expect run_command("plan d.bits {old_to_new}") == CommandResult {
      stdout: """
        in0 is bytes 0 to 7, little-endian, with the last 4 unused

        too wide if (in0 ^ sign(in0, 1)) & 0x000000000000c001  dy
        too wide if in0 & 0x0000000000e00000                   power
        stray bits if in0 & 0x00000000ff000700
        out0 |= (in0 & 0x00000000000078fc) >> 2                dx dy
        out0 |= sign(in0, 7) & 0x00000000000001c0              dx
        out0 |= (in0 & 0x00000000001f0000) >> 3                power

        out0 is bytes 0 to 7, little-endian, with the last 4 unused

        """,
    }
  })
}
