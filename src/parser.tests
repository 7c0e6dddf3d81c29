import random

const rules =
  "byte_order = big; bit_order = low_first; word_bits = 16; straddle = no; max_align = 2;"

fn members(text: Str) -> List<Member> {
  parse("platform p \{ {rules} }\nstruct R \{\n{text}\n};").records.values()[0].members
}

// Returns the error for a text that comes after a platform's line.
fn error_in(text: Str) -> Text {
  _ = parse("platform p \{ {rules} }\n{text}") catch e { return "{e.line}:{e.column}: {e.message}" }
  "no error"
}

test "a platform's rules, and their defaults" {
  text = `
    platform q {
      byte_order = little; bit_order = high_first; word_bits = declared; straddle = yes;
      max_align = 8; int_bits = 16; long_bits = 64;
      plain_char = unsigned; plain_bit_fields = unsigned;
    }
    `
  expect parse("\u{feff}platform p \{ {rules} } // żółć\r\n/* c */ {text}").platforms.values() == [
    Platform {
      name: "p",
      byte_order: :big,
      bit_order: :low_first,
      word_bits: 16,
      may_straddle: false,
      max_align: 2,
      int_bits: 32,
      long_bits: 32,
      is_plain_char_signed: true,
      is_plain_bit_field_signed: true,
      shares_words: false,
      sector_bytes: 1,
    },
    Platform {
      name: "q",
      byte_order: :little,
      bit_order: :high_first,
      word_bits: none,
      may_straddle: true,
      max_align: 8,
      int_bits: 16,
      long_bits: 64,
      is_plain_char_signed: false,
      is_plain_bit_field_signed: false,
      shares_words: false,
      sector_bytes: 1,
    },
  ]
}

test decimal {
  "0"                        => 0
  "10"                       => 10
  "99999999999999999999999"  => too_many
  ""                         => none
  "00"                       => none
  "010"                      => none
  "0x10"                     => none
  "1_0"                      => none
  "99999999999999999999999u" => none
}

fn type_of(text: Str) -> (Sign, TypeSize) {
  shape = members("{text} x;")[0].shape
  (shape.sign, shape.size)
}

test type_of {
  "u8"                     => (:unsigned, :fixed(8))
  "s64"                    => (:signed, :fixed(64))
  "char"                   => (:plain, :fixed(8))
  "signed char"            => (:signed, :fixed(8))
  "short int"              => (:plain, :fixed(16))
  "int"                    => (:plain, :int)
  "unsigned"               => (:unsigned, :int)
  "long"                   => (:plain, :long)
  "unsigned long long int" => (:unsigned, :fixed(64))
}

test "bit fields, padding, and a platform's own declaration" {
  byte = Shape { sign: :unsigned, size: :fixed(8), width: none }
  expect members("u8 on : 3 on p u8;\nu8 : 0;") == [
    Member {
      name: "on",
      line: 3,
      shape: Shape { ..byte, width: 3 },
      shape_by_platform: Map.of_pairs([("p", byte)]),
    },
    Member { name: none, line: 4, shape: Shape { ..byte, width: 0 } },
  ]
}

test "an array is that many ordinary members" {
  elements = members("u8 a[3] on p s16;")
  expect elements.map(member => member.name else "") == ["a[0]", "a[1]", "a[2]"]
  expect elements.all(member => Member { ..member, name: "a" } == members("u8 a on p s16;")[0])
  expect members("u8 a [ 65536 ];").size == 65536
}

test "an array's length is a decimal number from 1 to 65536" {
  length = each("", "0", "65537", "010", "0x10", "-1", "n", "99999999999999999999999")
  expect error_in("struct R \{ u8 a[{length}]; }")
    == "2:17: expected a length from 1 to 65536, in decimal"
}

test error_in {
  `union U {}`                                   => "2:1: expected platform, struct or file"
  `platform p {}`                                => "2:10: p is declared twice"
  `platform q {}`                                => "2:13: the platform needs byte_order"
  `platform q { straddle = maybe; }`             => "2:25: expected one of: yes no"
  `platform q { straddle = no; straddle = no; }` => "2:29: straddle is given twice"
  `struct R { u8 : 3; }`                         => "2:20: R has no named fields"
  `struct R { u8 a; u8 a; }`                     => "2:21: a is declared twice"
  `struct R { u8 a; } struct R { u8 a; }`        => "2:27: R is declared twice"
  `struct R { long double; }`                    => "2:17: expected a name"
  `struct R { u8 a : 0; }`                       => "2:19: only padding can have a width of 0"
  `struct R { u64 a : 65; }`                     => "2:20: expected a width from 0 to 64, in decimal"
  `struct R { u64 a : 010; }`                    => "2:20: expected a width from 0 to 64, in decimal"
  `struct R { u8 a on q u8; }`                   => "2:20: expected a platform that's described above"
  `struct R { u8 a on p u8 on p u8; }`           => "2:28: p is given twice"
  `struct R { u8 a; u8 : 1 on p u8; }`           => "2:32: padding needs a width"
  `struct R { u8 a[2]; u8 a; }`                  => "2:24: a is declared twice"
  `struct R { u8 a[2] : 3; }`                    => "2:21: an array can't have a width"
  `struct R { u8 a[2] on p u8 : 3; }`            => "2:29: an array can't have a width"
  `struct R { u8 a[2][2]; }`                     => "2:19: expected `;`"
  `struct R { u8 [2]; }`                         => "2:15: expected a name"
  `struct R { u8 a;`                             => "2:17: expected an integer type, such as u8, s16 or unsigned long"
}

test "words can only be shared if they're declared, and filled in the order of their bytes" {
  orders = (each("little", "big"), each("low_first", "high_first"))
  word_bits = each("declared", "8", "16", "32", "64")
  share_words = each("yes", "no")
  text = """
    platform q \{
      share_words = {share_words}; byte_order = {orders.0}; bit_order = {orders.1};
      word_bits = {word_bits}; straddle = no; max_align = 4;
    }
    """
  is_one_order = orders == ("little", "low_first") or orders == ("big", "high_first")
  if share_words == "no" or (word_bits == "declared" and is_one_order) {
    expect parse(text).platforms.values()[0].shares_words == (share_words == "yes")
  } else {
    expect error_in(text).starts_with("2:11: share_words = yes needs word_bits = declared")
  }
}

test "a sector's size is a decimal number from 1 to 65536" {
  size = each(1, 20, 2048, 65536)
  platforms =
    parse("platform p \{ {rules} } platform q \{ {rules} sector_bytes = {size}; }").platforms
  expect platforms.values().map(platform => Int(platform.sector_bytes)) == [1, size]
}

test "any other size of sector is refused" {
  size = each("", "0", "65537", "-1", "+1", "010", "0x10", "2k", "2_048", "yes", "9".repeat(30))
  expect error_in("platform q \{ sector_bytes = {size}; }")
    == "2:29: expected a size from 1 to 65536, in decimal"
}

test "an unknown rule lists the known ones" {
  expect error_in(`platform q { endian = big; }`)
    .starts_with("2:14: expected one of: byte_order bit_order")
}

test "a comment ends at an old Mac's line end" {
  expect members("u16 a : 4; // speed\ru16 b : 4;\ru16 c : 8;").map(member => member.name else "")
    == ["a", "b", "c"]
}

const line_ends: List<Text> = ["\n", "\r\n", "\r"]

// These look like code, or like the start or the end of another comment.
const remarks: List<Text> = ["", "u8 x;", "};", "// more", "/* open", "żółć", `C:\levels\1`, "* /"]

test "comments and line ends change no member, or the line that it's on" (seed: Int) {
  var rng = random.new(seed), bare = "", dressed = ""
  for index in 0..=rng.below(8) {
    member = "u16 f{index} : {1 + rng.below(16)};"
    remark = remarks[rng.below(remarks.size)]
    line_end = line_ends[rng.below(line_ends.size)]
    bare.add("{member}\n \n")
    dressed.add(match rng.below(4) {
      0 => "{member}{line_end} "
      1 => "{member} //{remark}{line_end} "
      2 => "/*{remark}*/{member}{line_end} //{remark}"
      else => "{member} /*{remark}{line_end}{remark}*/"
    })

    dressed.add(line_ends[rng.below(line_ends.size)])
  }

  expect members(dressed) == members(bare)
}

// C leaves b out, unless the backslash is half of a Shift JIS character and the compiler knows it.
test "a member that a comment may run on into is refused" {
  expect error_in("struct R \{ u8 a; // see C:\\levels\\\nu8 b;\nu8 c; }")
    == "2:18: this comment ends in a backslash or ??/, so C would take the next line as part of it"
}

// C sees b, since it joins the lines before it looks for the comment's end.
test "a comment whose end is split over two lines is refused" {
  text = "u16 a : 4;  /* kind *\\\n/\nu16 b : 4;  /* mood */\nu16 c : 8;"
  expect error_in("struct A \{\n{text}\n};")
    == "3:13: a backslash or ??/ splits this comment's */ over lines, which C would join"
}

// With trigraphs, C reads ??/ as a backslash.
test "a member that a trigraph may run a comment on into is refused" {
  expect error_in("struct A \{\nu8 a;  // what is this??/\nu8 b;\nu8 c on p u16;\n};")
    .starts_with("3:8: this comment ends in a backslash")
}

test "a banner, and a trigraph that can't hide a member, are just comments" {
  banner = "/*******\\\n * Doors *\n\\*******/"
  text = "{banner}\nu8 a;  // what is this??/\n\nu8 b;  // really??/ yes\nu8 c;"
  expect members(text).map(member => member.name else "") == ["a", "b", "c"]
}

test "padding that's const isn't read as a field called const" {
  expect error_in("struct R \{ u8 a; unsigned const : 3; }") == "2:27: expected a name"
}

// The words that can be part of an integer member's type in C, with Microsoft's and gcc's own.
const type_words: List<Text> = [
  "", "_Atomic", "_Bool", "__int8", "__int16", "__int32", "__int64", "__int128", "char", "const",
  "int", "long", "short", "signed", "unsigned", "volatile",
]

test "however padding's type is spelled, it's padding or it's refused" {
  spelling =
    "{each("u8", "int", "long", "signed", "unsigned")} {each(type_words)} {each(type_words)}"
  description = parse("struct R \{ u8 a; {spelling} : 3; }") catch _ { return }
  expect description.records.values()[0].members[1].name is none
}

const structs = "struct H \{ u8 tag[2]; u8 : 4; u8 w : 4; s8 h; }; struct T \{ u8 a; };"

fn parts(text: Str) -> List<Part> { parse("{structs} file F \{ {text} };").files.values()[0] }

test "a file's parts, and their counts" {
  tiles = Part { name: "tiles", record_name: "T", count: :one, is_aligned: false }
  expect parts("T one; H head aligned; T tiles[head.w * 2 * head . h]; T rest[] aligned;") == [
    Part { ..tiles, name: "one" },
    Part { name: "head", record_name: "H", count: :one, is_aligned: true },
    Part { ..tiles, count: :product([:field(1, 2), :number(2), :field(1, 3)]) },
    Part { ..tiles, name: "rest", count: :rest, is_aligned: true },
  ]
}

test "a number in a count may be of any size" {
  expect parts("T t[0 * 4294967296 * {"9".repeat(50)}];")[0].count
    == :product([:number(0), :number(1 << 32), :number(too_many)])
}

test "file and aligned are still names" {
  text = `
    struct file { u8 file; u8 aligned; }
    struct aligned { u8 on; }
    file file { file aligned; aligned file[aligned.aligned] aligned; }
    `
  expect parse(text).files.values()[0] == [
    Part { name: "aligned", record_name: "file", count: :one, is_aligned: false },
    Part {
      name: "file",
      record_name: "aligned",
      count: :product([:field(0, 1)]),
      is_aligned: true,
    },
  ]
}

fn error_in_file(text: Str) -> Text { error_in("{structs} file F \{\n{text} }") }

test error_in_file {
  ""                         => "3:2: F has no parts"
  "T t; } file F \{ T t;"    => "3:13: F is declared twice"
  "T t; H t;"                => "3:8: t is declared twice"
  "u8 t;"                    => "3:1: expected a struct that's described above"
  "U u; } struct U \{ u8 a;" => "3:1: expected a struct that's described above"
  "T t[];\nH h;"             => "3:1: only the last part may have empty brackets"
  "T t aligned[2];"          => "3:12: expected `;`"
  "T t[2 + 2];"              => "3:7: expected `]`"
  "H h; T t[h];"             => "3:11: expected `.`"
  "H h; T t[h.depth];"       => "3:12: expected a field of H that isn't an array"
  "H h; T t[h.tag];"         => "3:12: expected a field of H that isn't an array"
  "H h; T t[h.tag[0]];"      => "3:12: expected a field of H that isn't an array"
}

test "a term is a decimal number, or in an earlier part of one record" {
  term = each("", "-1", "010", "0x10", "2u", "w", "later.w", "t.a", "listed.w")
  expect error_in_file("H head; H listed[1]; T t[2 * {term}]; H later;")
    == "3:30: expected a decimal number, or an earlier part of one record"
}
