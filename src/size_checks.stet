// Decides when an input is too short or too long for its parts and filler.
//
// An ordinary file is checked as a whole, before it's converted. A pipe's size is only known once
// it ends, so a conversion makes the same checks as it goes. It first tries to read the bytes in
// question, and then gives what it has seen so far as the `input_size`.
import io
import ./description { Records }
import ./parts { FileLayouts, count_at }

// What an input can end inside. A part's gap counts as that part.
pub type Section = part(name: Text) | filler(last_part: Text) | plain_record(size: Size)

pub data CutShort { section: Section, input_size: Size }
pub data LeftOver { last_part: Text, end: Size }

pub fn part_section(file: FileLayouts, index: Size) -> Section {
  part = file.parts[index]
  if file.is_plain_records { :plain_record(part.layouts.from.size) } else { :part(part.name()) }
}

pub fn filler_section(file: FileLayouts) -> Section { :filler(file.last_part().name()) }

// Fails unless the parts and their filler take up just this many bytes. It reads only the parts of
// one record.
pub fn require_whole(file: FileLayouts, input: io.File, input_size: Size) {
  var headers = List<List<u8>>(), end: Size = 0
  for index, part in file.parts {
    start = part.old_start(end)
    count = count_at(file.parts, index, headers)
    require_bytes(part_section(file, index), start, input_size)
    end = require_records(file, index, start, count, input_size)
    headers.push(input.read_exact(start, part.header_size()) else fail input.error(:busy))
  }

  end = file.old_filler_end(end)
  require_bytes(filler_section(file), end, input_size)
  require_no_more(file, end, input_size)
}

// Fails unless the input has all the records of the part at `index`, and returns where they end. If
// `count` is none, they take the rest of the input.
pub fn require_records(
  file: FileLayouts,
  index: Size,
  start: Size,
  count: Records?,
  input_size: Size,
) -> Size {
  require start <= input_size
  claim if count is some(wanted) {
    fails == (input_size < start + wanted * file.parts[index].layouts.from.size)
  }

  size = file.parts[index].layouts.from.size
  end = start + i128(count else rest_count(file, start, input_size)) * size
  require_bytes(part_section(file, index), end, input_size)
  Size(end)
}

// Bytes after the last whole record are the start of another, unless they're just the filler.
fn rest_count(file: FileLayouts, start: Size, input_size: Size) -> Int {
  size = file.last_part().layouts.from.size
  whole = (input_size - start) / size
  end = start + whole * size
  whole + Int(input_size > end and input_size != file.old_filler_end(end))
}

// Fails if the input is too short for this section to reach `end`.
pub fn require_bytes(section: Section, end: i128, input_size: Size) {
  if input_size < end { fail CutShort { section, input_size } }
}

// Fails if the input goes on past its filler, which reaches to `end`.
pub fn require_no_more(file: FileLayouts, end: Size, input_size: Size) {
  if input_size > end { fail LeftOver { last_part: file.last_part().name(), end } }
}
