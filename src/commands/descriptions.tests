// How a command reads its description, and what it says about mistakes there.
import tasks
import server/scenarios { run_command }
import ../main {
  heron_rules, kestrel_rules, kestrel_to_heron, level_bits, old_to_new, platforms, refused,
  whole_bits, with_description,
}
import ../parser

test "a mistake in the description is explained" with scenarios {
  (text, message) = each(
    ("", "the description has nothing for --record to name"),
    ("\nstruct R \{ u8 a }", "d.bits:2:17: expected `;`"),
    (
      platforms(kestrel_rules, heron_rules) + `struct Enemy { unsigned kind : 33; };`,
      "d.bits:3: kind is too wide on old: its type has only 32 bits",
    ),
    (
      platforms(kestrel_rules, heron_rules) + "struct Tile \{\n  u16 : 0;\n  u16 image : 010;\n};",
      "d.bits:5:15: expected a width from 0 to 64, in decimal",
    ),
  )

  with_description(text, () => {
    expect run_command("layout d.bits {old_to_new}") == refused(message)
  })
}

test "a comment may be in an old code page" with scenarios {
  with_description(concat([level_bits, "// ", [0xbf, 0xf3, 0xb3, 0xe6]]), () => {
    expect run_command("layout d.bits {kestrel_to_heron}").exit_code == 0
  })
}

test "a platform that can't share words is refused, even if it isn't used" with scenarios {
  rules =
    each("bit_order = low_first; word_bits = 32;", "bit_order = high_first; word_bits = declared;")
  rest = "byte_order = little; straddle = no; max_align = 4; share_words = yes;"
  with_description("platform owl \{ {rules} {rest} }\n{level_bits}", () => {
    expect run_command("layout d.bits --from kestrel --to {each("owl", "heron")}") == refused(
      "d.bits:1:13: share_words = yes needs word_bits = declared, and either little with low_first or big with high_first"
    )
  })
}

test "a file's mistakes are refused whatever the command" with scenarios {
  late = "file Late \{\n  Tile tiles[head.width];\n  Header head;\n};\n"
  with_description(whole_bits + late, () => {
    command = each(
      "convert d.bits in out --file Level",
      "layout d.bits --record Tile",
      "plan d.bits --record Tile",
    )
    expect run_command("{command} {kestrel_to_heron}")
      == refused("d.bits:49:14: expected a decimal number, or an earlier part of one record")
  })
}

// A parser that stopped making progress would run into the limits.
test "a damaged description doesn't hang the parser" (position: u16, new_byte: u8?) {
  var bytes = copy each(level_bits, whole_bits).bytes
  index = Int(position) % bytes.size
  if new_byte is some(byte) { bytes[index] = byte } else { bytes.truncate(index) }
  _ = tasks.isolated(limits: tasks.Limits { cpu: :total(1s), memory: 1 << 28 }, () => {
    parser.parse(bytes.utf8_lossy()).records.size catch _ { 0 }
  })
}
