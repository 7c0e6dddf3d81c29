// Draws two layouts of a record side by side, with a row for each byte.
import unicode
import ./layout { Field, Layout }

const digits = ascii_set("0123456789")

// Bits `high` down to `low` of a field, which are next to each other in one byte.
type Piece { field: Size, high: Size, low: Size }

pub fn draw(record_name: Str, from: Layout, to: Layout) -> Text {
  keys = keys_for(from)

  // One bit's box has room for a bar, any key and a two-digit bit number.
  bit_columns = keys[keys.size - 1].size + 3
  left = side(from, keys, bit_columns)
  right = side(to, keys, bit_columns)
  var rows = List<List<Text>>()
  for row in 0..max(left.size, right.size) {
    label = match row {
      0 => ""
      1 => "byte"
      else => "{row - 2}"
    }

    rows.push([label, left.get(row) else "", right.get(row) else ""])
  }

  "{record_name}\n{unicode.format_table(rows, [:right])}\n{legend(from, to, keys)}"
}

fn side(layout: Layout, keys: [Text], bit_columns: Int) -> List<Text> {
  var pieces = List.filled(layout.size, List<Piece?>.filled(8, none))
  for index, field in layout.fields {
    for bit, place in field.places {
      pieces[place.byte][7 - place.bit] = Piece { field: index, high: bit, low: bit }
    }
  }

  bit_numbers = List.filled_by(8, i => " {7 - i}".pad_end(bit_columns)).join("").trim_end()
  var lines: List<Text> = [
    "{layout.platform.name}, {layout.size.with_noun("byte", "bytes")}",
    bit_numbers,
  ]
  for bits in pieces { lines.push(byte_row(layout, keys, bits, bit_columns)) }
  lines
}

// `bits` has a piece for each bit of the byte, from the highest, or none for padding.
fn byte_row(layout: Layout, keys: [Text], bits: [Piece?], bit_columns: Int) -> Text {
  var row = ""
  for run in bits.chunks_by(bit => bit?.field) {
    room = run.size * bit_columns - 1
    row.add("|")
    if run[0] is some(first) {
      piece = Piece { ..first, low: first.high + 1 - run.size }
      row.add(label(layout.fields[piece.field], keys[piece.field], piece, room).pad_end(room))
    } else {
      row.add(".".repeat(room))
    }
  }

  row + "|"
}

// Names the field, and its bits if this is only a part of it. A key stands in for a long name.
fn label(field: Field, key: Str, piece: Piece, room: Int) -> Text {
  bits = if piece.low == 0 and piece.high == field.format.width - 1 {
    ""
  } else if piece.high == piece.low {
    "{piece.high}"
  } else {
    "{piece.high}:{piece.low}"
  }

  named = if bits.is_empty() { field.name } else { "{field.name} {bits}" }
  if named.size <= room { named } else { "{key}{bits}" }
}

// Returns a key for each field, and skips any that could be read as a name, such as A or B2.
fn keys_for(layout: Layout) -> List<Text> {
  taken = Set<Text>.of(layout.fields.map(field => copy field.name.trim_end_chars(digits)))
  var keys = List<Text>(), next = 0
  while keys.size < layout.fields.size {
    key = letters(next)
    if not taken.has(key) { keys.push(key) }
    next += 1
  }

  keys
}

// Counts as a spreadsheet's columns do: A to Z, and then AA.
fn letters(index: Size) -> Text {
  letter = "{Char(u8(index % 26) + 'A')}"
  if index < 26 { letter } else { letters(index / 26 - 1) + letter }
}

fn legend(from: Layout, to: Layout, keys: [Text]) -> Text {
  var rows: List<List<Text>> = [["key", "field", from.platform.name, to.platform.name]]
  for index, field in from.fields {
    new_format = to.fields[index].format
    var row: List<Text> = [keys[index], field.name, "{field.format}", "{new_format}"]
    if not field.format.fits_in(new_format) {
      row.push(
        "only {max(field.format.lowest(), new_format.lowest())} to {min(field.format.highest(), new_format.highest())} will fit"
      )
    }

    rows.push(row)
  }

  unicode.format_table(rows, [])
}
