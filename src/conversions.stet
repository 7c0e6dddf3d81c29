// Walks an input's parts, gaps and filler in order, and prints the findings as it goes.
import file_changes { Writer }
import io
import ./batches { Job, Sink, Sizes }
import ./description { too_many }
import ./findings { Tally }
import ./meaning { extent_of, is_whole }
import ./parts { FileLayouts, PartLayouts, count_at }
import ./size_checks { CutShort, Section }
import ./wording { findings_in_file, findings_in_parts }

part proofs/conversions

pub data Conversion { file: read FileLayouts, input: io.File, sizes: Sizes }

pub spec fn Conversion.is_at(self, reader: io.Reader, offset: Int) -> Bool {
  reader.name == @input.name and reader.end == Size.largest() and reader.position() == offset
}

// What has come of the parts so far.
pub type Progress {
  pub writer: Writer?,
  pub readonly tally: Tally = Tally {},
  headers: List<List<u8>> = [],  // as `count_at` takes them
  printed_bytes: Int = 0,
  new_end: Size = 0,  // where the output ends so far
  printed: ProofOnly<List<u8>> = proof_only([]),
  pub readonly written: ProofOnly<List<u8>> = proof_only([]),
}

// For the first `count` parts and their gaps, which reach to `end`, just their findings have been
// printed and counted. If every value fits, just their conversions have been written.
spec fn Progress.has_handled(
  self,
  parts: [PartLayouts],
  contents: [u8],
  count: Int,
  end: Int,
) -> Bool {
  extent_of(parts, :from, contents, count - 1) is some(last)
    and last.end == end
    and @tally.records == meaning.records_in(parts, :from, contents, count)
    and @tally.misfit_values >= 0
    and @headers == last.headers
    and @tally.with_text(@printed) == findings_in_parts(parts, contents, count)
    and if @writer is not none and @tally.misfit_values == 0 {
      @new_end == @written.size
        and @new_end == new_end_of(parts, contents, count)
        and have_been_written(parts, contents, @written, count)
    }
}

// The same is true of all the parts and the filler, which take up the whole input.
pub spec fn Progress.has_finished(self, file: FileLayouts, contents: [u8]) -> Bool {
  parts = file.parts
  end = new_end_of(parts, contents, parts.size)
  is_whole(file, :from, contents)
    and @tally.records == meaning.records_in(parts, :from, contents, parts.size)
    and @tally.misfit_values >= 0
    and @tally.with_text(@printed) == findings_in_file(parts, contents)
    and if @writer is not none and @tally.misfit_values == 0 {
      0 <= end <= @written.size
        and @written.size == meaning.filler_end(file, :to, end)
        and have_been_written(parts, contents, @written[..end], parts.size)
        and every byte in @written[end..] { byte == 0 }
    }
}

pub fn Conversion.convert_all(self, edit reader: io.Reader, take writer: Writer?) -> Progress {
  proved require @is_at(reader, 0)
  claim every contents: List<u8> {
    if succeeds and io.holds(@input.name, contents) { result.has_finished(@file, contents) }
  }

  var progress = Progress { writer }
  for index in 0..@file.parts.size {
    invariant every contents: List<u8> {
      if io.holds(@input.name, contents) {
        progress.has_handled(@file.parts, contents, index, reader.position())
      }
    }

    @convert_part(index, edit reader, edit progress)
  }

  @convert_filler(edit reader, edit progress)
  progress
}

// Fails unless the input ends just where its filler does.
fn Conversion.convert_filler(self, edit reader: io.Reader, edit progress: Progress) {
  proved require @is_at(reader, reader.position())
  claim every contents: List<u8> {
    if succeeds
        and io.holds(@input.name, contents)
        and (old progress).has_handled(
          @file.parts,
          contents,
          @file.parts.size,
          (old reader).position(),
        ) {
      progress.has_finished(@file, contents)
    }
  }

  claim if old progress.tally.misfit_values > 0 { progress.written == old progress.written }

  end = reader.position()
  filler = peek(edit reader, @file.old_filler_end(end) - end, size_checks.filler_section(@file))
  reader.skip(filler.size)
  new_end = @file.new_filler_end(progress.new_end)
  progress.add_gap("after {@file.last_part().name()}", end, filler, new_end)
  _ = reader.fill(1)
  size_checks.require_no_more(@file, reader.position(), size_so_far(reader))
  prove every contents: List<u8> {
    if io.holds(@input.name, contents)
        and (old progress).has_handled(@file.parts, contents, @file.parts.size, end) {
      progress.has_finished(@file, contents)
    }
  } by {
    prove end <= contents.size and filler == contents[end..]
    prove contents.size == meaning.filler_end(@file, :from, end)
    prove new_end == meaning.filler_end(@file, :to, old progress.new_end)
    the_filler_is_handled(@file, contents, end, old progress, progress)
  }
}

fn Conversion.convert_part(self, index: Size, edit reader: io.Reader, edit progress: Progress) {
  proved require @is_at(reader, reader.position())
  claim if succeeds { @is_at(reader, reader.position()) }
  claim every contents: List<u8> {
    if succeeds
        and io.holds(@input.name, contents)
        and (old progress).has_handled(@file.parts, contents, index, (old reader).position()) {
      progress.has_handled(@file.parts, contents, index + 1, reader.position())
    }
  }

  // If the input ends too soon, no whole record or gap has lost its findings.
  claim every contents: List<u8> {
    if fails CutShort(_)
        and io.holds(@input.name, contents)
        and (old progress).has_handled(@file.parts, contents, index, (old reader).position()) {
      progress.printed == wording.findings_up_to_cut(@file.parts, contents, index).text
    }
  }

  // Nothing is written after a part that has a value that doesn't fit.
  claim if old progress.tally.misfit_values > 0 { progress.written == old progress.written }

  part = @file.parts[index]
  layouts = part.layouts
  section = size_checks.part_section(@file, index)
  count = count_at(@file.parts, index, progress.headers)
  end = reader.position()
  origin = part.old_start(end)
  gap = peek(edit reader, origin - end, section)
  reader.skip(gap.size)
  progress.add_gap("before {part.name()}", end, gap, part.new_start(progress.new_end))
  progress.headers.push(peek(edit reader, part.header_size(), section))

  job = Job.new(layouts, @input, origin, progress.new_end, progress.printed_bytes, @sizes)
  writer = if progress.tally.misfit_values == 0 { progress.writer.take() } else { none }
  sink = job.convert_up_to(count else too_many, edit reader, writer)
  input_size = size_so_far(reader)
  spec filled = sink
  spec lacks_records = count is some(wanted) and sink.reporter.tally.records < wanted
  prove if count is some(wanted) {
    lacks_records == (input_size < origin + wanted * layouts.from.size)
  }

  progress.add_records(sink, layouts.to.size)
  prove every contents: List<u8> {
    if io.holds(@input.name, contents)
        and (old progress).has_handled(@file.parts, contents, index, end) {
      (lacks_records or progress.has_handled(@file.parts, contents, index + 1, reader.position()))
        and if lacks_records or count is none {
          progress.printed == wording.findings_up_to_cut(@file.parts, contents, index).text
        }
    }
  } by {
    prove origin <= contents.size and gap == contents[end..origin]
    prove progress.is_next(old progress, part, contents, end, filled)
    prove filled.has_handled(layouts, origin, contents)
    if lacks_records or count is none {
      a_cut_part_is_reported(@file.parts, contents, index, end, old progress, filled, progress)
    }

    if not lacks_records {
      a_part_is_handled(@file.parts, contents, index, end, old progress, filled, progress)
    }
  }

  _ = size_checks.require_records(@file, index, origin, count, input_size)
  prove not lacks_records
}

// Returns the next bytes, which this section needs, and leaves them in the reader.
fn peek(edit reader: io.Reader, size: Size, section: Section) -> List<u8> {
  claim reader.name == old reader.name and reader.end == old reader.end
  claim reader.position() == (old reader).position()
  claim every contents: List<u8> {
    at = reader.position()
    if succeeds and io.holds(reader.name, contents) and at <= contents.size {
      at + size <= contents.size and result == contents[at..at + size]
    }
  }

  claim every contents: List<u8> {
    if fails CutShort(_) and io.holds(reader.name, contents) and reader.end == Size.largest() {
      reader.position() + size > contents.size
    }
  }

  _ = reader.fill(size)
  size_checks.require_bytes(section, reader.position() + size, size_so_far(reader))
  reader.buffered()[..size]
}

// Once the input has ended, this is its size.
fn size_so_far(reader: io.Reader) -> Size { reader.position() + reader.buffered().size }

// Reports a gap of the input, and fills the output with zeros up to `new_end`.
fn Progress.add_gap(edit self, place: Str, offset: Size, gap: [u8], new_end: Size) {
  if findings.describe_gap(place, offset, gap) is some(line) {
    io.write_stdout(line)
    @printed = proof_only(@printed + line.bytes)
    @printed_bytes += line.size
    @tally.gaps_with_stray_bits += 1
  }

  zeros = List.filled(new_end - @new_end, u8(0))
  @new_end = new_end
  if @tally.misfit_values == 0 and edit @writer is some(writer) {
    writer.add(zeros)
    @written = proof_only(@written + zeros)
  }
}

fn Progress.add_records(edit self, take sink: Sink, new_record_size: Size) {
  found = sink.reporter.tally
  @printed = proof_only(@printed + sink.reporter.printed())
  @printed_bytes = sink.reporter.printer.printed
  if @tally.misfit_values == 0 {
    @written = proof_only(@written + sink.written)
    @writer = take sink.writer
  }

  @new_end += found.records * new_record_size
  @tally.records += found.records
  @tally.misfit_values += found.misfit_values
  @tally.records_with_stray_bits += found.records_with_stray_bits
}
