// The tests' way from a description's text to its layouts.
import ./description { Description, Platform }
import ./layout { Layouts }
import ./parser
import ./parts { FileLayouts }

// Lays out the description's only struct. The model calls its platforms old and new.
pub fn record_layouts(text: Str, from: Str = "old", to: Str = "new") -> Layouts {
  described = parser.parse(text)
  [record] = described.records.values() else panic("the description has one struct")
  Layouts.new(record.name, record, platform(described, from), platform(described, to))
}

// Lays out the description's only file.
pub fn file_layouts(text: Str, from: Str, to: Str) -> FileLayouts {
  described = parser.parse(text)
  [file] = described.files.values() else panic("the description has one file")
  FileLayouts.new(described, file, platform(described, from), platform(described, to))
}

fn platform(described: Description, name: Str) -> Platform {
  described.platforms.get(name) else panic("{name} is described")
}
