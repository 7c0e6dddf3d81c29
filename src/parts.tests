import ./described { file_layouts }

const level: Str = embed "../examples/level.bits"

fn starts(members: Str, aligned: Str, end: Size) -> (Size, Size) {
  text = "{level} struct R \{ {members} } file F \{ R r {aligned}; }"
  part = file_layouts(text, "kestrel", "heron").parts[0]
  (part.old_start(end), part.new_start(end))
}

test starts {
  "u32 a;", "", 5                    => (5, 5)
  "u32 a;", "aligned", 0             => (0, 0)
  "u32 a;", "aligned", 5             => (6, 8)
  "u32 a;", "aligned", 8             => (8, 8)
  "u8 a[4];", "aligned", 5           => (5, 5)
  "u8 a : 1;", "aligned", 5          => (6, 5)
  "u8 a : 1; u32 : 0;", "aligned", 5 => (6, 8)
}

// In the header, which is big-endian, `most` is the largest u64.
fn count_for(brackets: Str) -> Records? {
  header = "struct H \{ u8 zero; s16 wide on heron s8; s8 debt; u64 most; }"
  file = "file F \{ Enemy first[2]; H head; Enemy foes{brackets}; }"
  parts = file_layouts("{level} {header} {file}", "kestrel", "heron").parts
  count_at(parts, 2, [[], concat([[0, 1, 2, 0xfe, 0xfe, 0], List.filled(8, u8(0xff))])])
}

test "a count is the product of its terms, even if they won't fit their new fields" {
  expect count_for("") == 1 and count_for("[]") is none
  expect count_for("[head.wide]") == 0x02fe
  expect count_for("[3 * head.wide * head.wide]") == 3 * 0x02fe * 0x02fe
}

test "a count that's too large for any input doesn't wrap, and 0 still cancels it" {
  expect count_for("[head.most]") == too_many
  expect count_for("[4294967296 * 4294967296]") == too_many
  expect count_for("[head.most * head.most * head.most]") == too_many
  expect count_for("[head.most * head.most * head.most * head.zero]") == 0
}

test "a negative term is refused, whatever it's multiplied by" {
  expect count_for(
    each("[head.debt]", "[head.debt * head.debt]", "[0 * head.debt]")
  ) fails NegativeTerm { part: "foes", term: "head.debt", value: -2 }
}
