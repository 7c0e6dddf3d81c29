// What's true of the parts so far, and of the next part or the filler, is true of them together.
part of conversions

import ../meaning { are_converted, have_a_misfit, product_of }
import ../wording { findings_in }

// Where the first `count` parts of the input end once they're converted.
pub spec fn new_end_of(parts: [PartLayouts], input: [u8], count: Int) -> Int {
  if count <= 0 { return 0 }
  part = parts.get(count - 1) else return 0
  extent = extent_of(parts, :from, input, count - 1) else return 0
  meaning.start_after(new_end_of(parts, input, count - 1), part, :to)
    + extent.count * part.layouts.to.size
}

// The output is the first `count` parts of the input, converted, and each after its gap of zeros.
pub spec fn have_been_written(parts: [PartLayouts], input: [u8], output: [u8], count: Int) -> Bool {
  decreases max(count, 0)

  if count <= 0 { return output.is_empty() }
  part = parts.get(count - 1) else return false
  extent = extent_of(parts, :from, input, count - 1) else return false
  records = input[extent.start..extent.end]
  gap = new_end_of(parts, input, count - 1)
  start = meaning.start_after(gap, part, :to)
  part.layouts.from.size > 0
    and 0 <= gap <= start <= output.size
    and have_been_written(parts, input, output[..gap], count - 1)
    and (every byte in output[gap..start] { byte == 0 })
    and not have_a_misfit(part.layouts, records)
    and are_converted(part.layouts.from, part.layouts.to, records, output[start..])
}

// It has what it had before, and then the part's gap, which starts at `end`, and the sink's
// records.
spec fn Progress.is_next(
  self,
  before: Progress,
  part: PartLayouts,
  input: [u8],
  end: Int,
  sink: Sink,
) -> Bool {
  start = meaning.start_after(end, part, :from)
  header_end = if part.count is :one { start + part.layouts.from.size } else { start }
  new_start = meaning.start_after(before.new_end, part, :to)
  records = sink.reporter.tally.records
  found = sink.reporter.tally.with_text(sink.reporter.printed())
  0 <= end <= start <= header_end <= input.size
    and @headers == before.headers + [input[start..header_end]]
    and @tally.records == before.tally.records + records
    and @tally.with_text(@printed)
      == before.tally.with_text(before.printed)
        .plus(wording.strays_in_gap("before ".bytes + part.layouts.name, end, input[end..start]))
        .plus(wording.Findings { ..found, gaps_with_stray_bits: 0 })
    and @new_end == new_start + records * part.layouts.to.size
    and if @writer is not none and before.tally.misfit_values == 0 {
      before.writer is not none
        and sink.writer is not none
        and @written == before.written + repeated_byte(0, new_start - before.new_end) + sink.written
    }
}

proof fn a_part_is_handled(
  parts: [PartLayouts],
  input: [u8],
  index: Size,
  end: Size,
  before: Progress,
  sink: Sink,
  after: Progress,
) {
  require index < parts.size

  spec part = parts[index]
  spec size = part.layouts.from.size
  spec start = meaning.start_after(end, part, :from)
  spec count = sink.reporter.tally.records

  require before.has_handled(parts, input, index, end),
    after.is_next(before, part, input, end, sink)
  require start <= Size.largest(), sink.has_handled(part.layouts, start, input)
  require match part.count {
    :one => count == 1
    :product(terms) => product_of(terms, parts, :from, before.headers) == count
    :rest => input.size - (start + count * size) < size
  }

  claim after.has_handled(parts, input, index + 1, start + count * size)

  prove size > 0 and count >= 0 and start + count * size <= input.size
  prove if part.count is :rest { meaning.record_count(input[start..], size) == count }
  prove extent_of(parts, :from, input, index) is some(extent)
    and extent.gap == end
    and extent.start == start
    and extent.count == count
    and extent.end == start + count * size
    and after.headers == extent.headers
  wording.only_faults_are_counted(part.layouts, start, input[start..], 0, count)
  prove after.tally.with_text(after.printed) == findings_in_parts(parts, input, index + 1)
  if after.writer is not none and after.tally.misfit_values == 0 {
    spec zeros = repeated_byte(0, meaning.start_after(before.new_end, part, :to) - before.new_end)
    prove input[start..][..count * size] == input[start..start + count * size]
    a_part_is_written(parts, input, index, before.written, zeros, sink.written)
  }
}

proof fn a_cut_part_is_reported(
  parts: [PartLayouts],
  input: [u8],
  index: Size,
  end: Size,
  before: Progress,
  sink: Sink,
  after: Progress,
) {
  require index < parts.size

  spec part = parts[index]
  spec size = part.layouts.from.size
  spec start = meaning.start_after(end, part, :from)
  spec count = sink.reporter.tally.records

  require before.has_handled(parts, input, index, end),
    after.is_next(before, part, input, end, sink)
  require start <= Size.largest(), sink.has_handled(part.layouts, start, input)
  require input.size - (start + count * size) < size

  claim after.printed == wording.findings_up_to_cut(parts, input, index).text

  prove meaning.record_count(input[start..], size) == count
}

proof fn a_part_is_written(
  parts: [PartLayouts],
  input: [u8],
  index: Size,
  earlier: [u8],
  zeros: [u8],
  output: [u8],
) {
  require index < parts.size

  spec part = parts[index]
  spec layouts = part.layouts

  require layouts.from.size > 0, have_been_written(parts, input, earlier, index)
  require earlier.size == new_end_of(parts, input, index)
  require earlier.size + zeros.size == meaning.start_after(earlier.size, part, :to)
  require every byte in zeros { byte == 0 }
  require extent_of(parts, :from, input, index) is some(extent)
    and findings_in(layouts, extent.start, input[extent.start..], 0, extent.count).misfit_values
      == 0
    and are_converted(layouts.from, layouts.to, input[extent.start..extent.end], output)

  spec joined = earlier + zeros + output
  claim have_been_written(parts, input, joined, index + 1)
  claim joined.size == new_end_of(parts, input, index + 1)

  if extent_of(parts, :from, input, index) is some(extent) {
    spec size = layouts.from.size
    spec records = input[extent.start..extent.end]
    prove extent.count >= 0 and records.size == extent.count * size
    prove meaning.record_count(records, size) == extent.count
    wording.only_faults_are_counted(layouts, extent.start, input[extent.start..], 0, extent.count)
  }
}

proof fn the_filler_is_handled(
  file: FileLayouts,
  input: [u8],
  end: Size,
  before: Progress,
  after: Progress,
) {
  require before.has_handled(file.parts, input, file.parts.size, end)
  require end <= input.size, input.size == meaning.filler_end(file, :from, end)

  spec name = file.parts[file.parts.size - 1].layouts.name

  require after.tally.records == before.tally.records
  require after.tally.with_text(after.printed) == before.tally.with_text(before.printed)
    .plus(wording.strays_in_gap("after ".bytes + name, end, input[end..]))
  require after.new_end == meaning.filler_end(file, :to, before.new_end)
  require if after.writer is not none and before.tally.misfit_values == 0 {
    before.writer is not none
      and after.written == before.written + repeated_byte(0, after.new_end - before.new_end)
  }

  claim after.has_finished(file, input)
}
