// Converts a whole file, a part and a batch at a time, and prints the findings as it goes.
import cores
import file_changes { Writer }
import io
import ./description { Records, too_many }
import ./engine { Converted }
import ./findings { Reporter, Tally }
import ./layout { Layouts }
import ./meaning { are_converted, extent_of, have_a_misfit, is_file_converted, is_whole, record_at }
import ./parts { FileLayouts, PartLayouts, count_at, ends_inside_a_record }
import ./printer { Printer }
import ./program { Program, is_program_for }
import ./wording { findings_in, findings_in_file, findings_in_parts }

part proofs/files

// These only affect speed and memory. Tests make them small.
pub data Sizes {
  batch_bytes: Size = 64 * 1024,
  block_bytes: Size = 256 * 1024,  // of one write, and the same as a Writer's buffer
  stretch_bytes: Size = 8 << 20,   // see `Job.convert_on_cores`
}

// Only one core can write at a time, and that takes about as long as reading and converting.
const most_cores = 2

pub data ValuesDoNotFit { tally: Tally }

// `part` is a part's name, or says that it's the filler.
pub data CutShort { part: Text, input_size: Int }
pub data LeftOver { part: Text, end: Int }
pub data EmptyStream {}
pub data NeedsACount { part: Text }

type Conversion {
  file: read FileLayouts,
  input: io.File,
  input_at_start: io.Stat,  // from before anything else was asked of it, even its size
  sizes: Sizes,
}

// The output gets its name only once every record is converted and every finding is printed.
pub fn convert(file: FileLayouts, input: Path, output: Path, sizes: Sizes = Sizes {}) -> Tally {
  claim if succeeds { result.misfit_values == 0 }

  // It can't succeed without going through the whole input (see `Conversion.run`), and saving the
  // output.
  claim if succeeds {
    any Conversion.run(_, _, _) returned progress { progress.tally == result }
  }

  claim if succeeds and output.display() != "/dev/null" { file_changes.save_by_writer returned _ }

  // Only an ordinary file can convert to nothing. A pipe that gives nothing has lost its writer.
  claim if succeeds and result.records == 0 {
    any io.File.stat(opened) returned stat { opened.name == input.display() and stat.kind is :file }
  }

  // It changes no file but the output, which is saved all or nothing.
  claim never uses files except [files.read, file_changes.save_by_writer, Writer.add]
  claim before file_changes.save_by_writer(path, _, _) { path == output }

  // It only succeeds if the parts and filler take up the whole input and every value fits, and it
  // counts the records and gaps that have stray bits.
  claim every contents: List<u8> {
    if succeeds and io.holds(input.display(), contents) {
      found = findings_in_file(file.parts, contents)
      is_whole(file, :from, contents) and found == result.with_text(found.text)
    }
  }

  // Filler is never converted as a record.
  claim every contents: List<u8> {
    if succeeds and io.holds(input.display(), contents) {
      meaning.has_one_reading(file, :from, contents)
    }
  }

  // A value that fits is never the reason that it stops.
  claim every contents: List<u8> {
    if fails ValuesDoNotFit(_) and io.holds(input.display(), contents) {
      findings_in_file(file.parts, contents).misfit_values > 0
    }
  }

  if file.needs_a_count() { fail NeedsACount { part: file.last_part().name() } }
  prove every contents: List<u8> {
    if is_whole(file, :from, contents) { meaning.has_one_reading(file, :from, contents) }
  } by {
    short_filler_holds_no_record(file, contents)
  }

  opened = io.open(input)
  input_at_start = opened.stat()
  conversion = Conversion { file, input: opened, input_at_start, sizes }
  var reader = conversion.input.reader(), tally = Tally {}

  // A wrong size often means a wrong platform, so say so before reporting a file full of nonsense.
  if reader.size() is some(size) { conversion.require_size(size) }

  // This is the one path that can be saved to, but has no Writer.
  if output.display() == "/dev/null" { return conversion.run(edit reader, none).tally }

  file_changes.save_by_writer(output, out => {
    progress = conversion.run(edit reader, out.take())
    tally = progress.tally
    out = take progress.writer else panic("the writer is handed back")
  })

  tally
}

// Fails unless the parts and their filler take up just this many bytes. It reads only the parts of
// one record.
fn Conversion.require_size(self, input_size: Size) {
  var headers = List<List<u8>>(), end: Size = 0
  for index, part in @file.parts {
    size = part.layouts.from.size
    start = part.old_start(end)
    count = count_at(@file.parts, index, headers) else @file.rest_count(start, input_size)
    if start > input_size or count > (input_size - start) / size {
      fail CutShort { part: part.name(), input_size }
    }

    end = start + count * size
    headers.push(@input.read_exact(start, part.header_size()) else fail @input.error(:busy))
  }

  last = @file.last_part()
  end = end.round_up(@file.old_sector_bytes())
  if end > input_size { fail CutShort { part: filler_after(last), input_size } }
  if end < input_size { fail LeftOver { part: last.name(), end } }
}

fn filler_after(part: PartLayouts) -> Text { "the filler after {part.name()}" }

fn Conversion.run(self, edit reader: io.Reader, take writer: Writer?) -> Progress {
  proved require @is_at(reader, 0)
  proved require not @file.needs_a_count()
  claim if succeeds { result.tally.misfit_values == 0 }
  claim every contents: List<u8> {
    if succeeds and io.holds(@input.name, contents) {
      result.has_finished(@file, contents)
        and (result.writer is none or is_file_converted(@file, contents, result.written))
    }
  }

  progress = @convert_all(edit reader, writer)
  @require_unchanged_input()
  tally = progress.tally
  if tally.records == 0 and @input_at_start.kind is not :file { fail EmptyStream {} }
  if tally.misfit_values != 0 { fail ValuesDoNotFit { tally } }
  prove every contents: List<u8> {
    if io.holds(@input.name, contents) and progress.writer is not none {
      is_file_converted(@file, contents, progress.written)
    }
  } by {
    written_parts_read_back(@file.parts, contents, progress.written, @file.parts.size)
  }

  progress
}

spec fn Conversion.is_at(self, reader: io.Reader, offset: Int) -> Bool {
  reader.name == @input.name and reader.end == Size.largest() and reader.position() == offset
}

// Otherwise the output could be part old and part new, or lack the records that were added.
fn Conversion.require_unchanged_input(self) {
  if @input_at_start.kind is :file and @input.stat() != @input_at_start {
    fail @input.error(:changed)
  }
}

// What has come of the parts so far.
type Progress {
  writer: Writer?,
  tally: Tally = Tally {},
  headers: List<List<u8>> = [],  // as `count_at` takes them
  printed_bytes: Int = 0,
  new_end: Size = 0,  // where the output ends so far
  printed: ProofOnly<List<u8>> = proof_only([]),
  written: ProofOnly<List<u8>> = proof_only([]),
}

// For the first `count` parts and their gaps, which reach to `end`, just their findings have been
// printed and counted. If every value fits, just their conversions have been written.
spec fn Progress.has_handled(
  self,
  parts: [PartLayouts],
  contents: [u8],
  count: Int,
  end: Int,
) -> Bool {
  extent_of(parts, :from, contents, count - 1) is some(last)
    and last.end == end
    and @tally.records == meaning.records_in(parts, :from, contents, count)
    and @tally.misfit_values >= 0
    and @headers == last.headers
    and @tally.with_text(@printed) == findings_in_parts(parts, contents, count)
    and if @writer is not none and @tally.misfit_values == 0 {
      @new_end == @written.size
        and @new_end == new_end_of(parts, contents, count)
        and have_been_written(parts, contents, @written, count)
    }
}

// The same is true of all the parts and the filler, which take up the whole input.
spec fn Progress.has_finished(self, file: FileLayouts, contents: [u8]) -> Bool {
  parts = file.parts
  end = new_end_of(parts, contents, parts.size)
  is_whole(file, :from, contents)
    and @tally.records == meaning.records_in(parts, :from, contents, parts.size)
    and @tally.misfit_values >= 0
    and @tally.with_text(@printed) == findings_in_file(parts, contents)
    and if @writer is not none and @tally.misfit_values == 0 {
      0 <= end <= @written.size
        and @written.size == meaning.filler_end(file, :to, end)
        and have_been_written(parts, contents, @written[..end], parts.size)
        and every byte in @written[end..] { byte == 0 }
    }
}

fn Conversion.convert_all(self, edit reader: io.Reader, take writer: Writer?) -> Progress {
  proved require @is_at(reader, 0)
  claim every contents: List<u8> {
    if succeeds and io.holds(@input.name, contents) { result.has_finished(@file, contents) }
  }

  var progress = Progress { writer }
  for index in 0..@file.parts.size {
    invariant every contents: List<u8> {
      if io.holds(@input.name, contents) {
        progress.has_handled(@file.parts, contents, index, reader.position())
      }
    }

    @convert_part(index, edit reader, edit progress)
  }

  @convert_filler(edit reader, edit progress)
  progress
}

// Fails unless the input ends just where its filler does.
fn Conversion.convert_filler(self, edit reader: io.Reader, edit progress: Progress) {
  proved require @is_at(reader, reader.position())
  claim every contents: List<u8> {
    if succeeds
        and io.holds(@input.name, contents)
        and (old progress).has_handled(
          @file.parts,
          contents,
          @file.parts.size,
          (old reader).position(),
        ) {
      progress.has_finished(@file, contents)
    }
  }

  claim if old progress.tally.misfit_values > 0 { progress.written == old progress.written }

  last = @file.last_part()
  end = reader.position()
  filler = peek(edit reader, end.round_up(@file.old_sector_bytes()) - end, filler_after(last))
  reader.skip(filler.size)
  new_end = progress.new_end.round_up(@file.new_sector_bytes())
  progress.add_gap("after {last.name()}", end, filler, new_end)
  if reader.fill(1) > 0 { fail LeftOver { part: last.name(), end: reader.position() } }
  prove every contents: List<u8> {
    if io.holds(@input.name, contents)
        and (old progress).has_handled(@file.parts, contents, @file.parts.size, end) {
      progress.has_finished(@file, contents)
    }
  } by {
    prove end <= contents.size and filler == contents[end..]
    prove contents.size == meaning.filler_end(@file, :from, end)
    prove new_end == meaning.filler_end(@file, :to, old progress.new_end)
    the_filler_is_handled(@file, contents, end, old progress, progress)
  }
}

fn Conversion.convert_part(self, index: Size, edit reader: io.Reader, edit progress: Progress) {
  proved require @is_at(reader, reader.position())
  claim if succeeds { @is_at(reader, reader.position()) }
  claim every contents: List<u8> {
    if succeeds
        and io.holds(@input.name, contents)
        and (old progress).has_handled(@file.parts, contents, index, (old reader).position()) {
      progress.has_handled(@file.parts, contents, index + 1, reader.position())
    }
  }

  // If the input ends too soon, no whole record or gap has lost its findings.
  claim every contents: List<u8> {
    if fails CutShort(_)
        and io.holds(@input.name, contents)
        and (old progress).has_handled(@file.parts, contents, index, (old reader).position()) {
      progress.printed == wording.findings_up_to_cut(@file.parts, contents, index).text
    }
  }

  // Nothing is written after a part that has a value that doesn't fit.
  claim if old progress.tally.misfit_values > 0 { progress.written == old progress.written }

  part = @file.parts[index]
  layouts = part.layouts
  count = count_at(@file.parts, index, progress.headers)
  end = reader.position()
  origin = part.old_start(end)
  gap = peek(edit reader, origin - end, part.name())
  reader.skip(gap.size)
  progress.add_gap("before {part.name()}", end, gap, part.new_start(progress.new_end))
  progress.headers.push(peek(edit reader, part.header_size(), part.name()))

  job = Job {
    layouts,
    program: program.compile(layouts.from, layouts.to),
    input: @input,
    origin,
    new_origin: progress.new_end,
    printed_bytes: progress.printed_bytes,
    sizes: @sizes,
  }

  writer = if progress.tally.misfit_values == 0 { progress.writer.take() } else { none }
  sink = job.convert_up_to(count else too_many, edit reader, writer)
  input_size = reader.position() + reader.buffered().size  // if the input has ended
  is_cut = match count {
    some(wanted) => sink.reporter.tally.records < wanted
    none => ends_inside_a_record(reader.position(), input_size, @file.old_sector_bytes())
  }

  spec filled = sink
  progress.add_records(sink, layouts.to.size)
  prove every contents: List<u8> {
    if io.holds(@input.name, contents)
        and (old progress).has_handled(@file.parts, contents, index, end) {
      if is_cut {
        progress.printed == wording.findings_up_to_cut(@file.parts, contents, index).text
      } else {
        progress.has_handled(@file.parts, contents, index + 1, reader.position())
      }
    }
  } by {
    prove origin <= contents.size and gap == contents[end..origin]
    prove progress.is_next(old progress, part, contents, end, filled)
    prove filled.has_handled(layouts, origin, contents)
    if is_cut {
      a_cut_part_is_reported(@file.parts, contents, index, end, old progress, filled, progress)
    } else {
      a_part_is_handled(@file.parts, contents, index, end, old progress, filled, progress)
    }
  }

  if is_cut { fail CutShort { part: part.name(), input_size } }
}

// Returns the next bytes, which this part needs, and leaves them in the reader.
fn peek(edit reader: io.Reader, size: Size, part: Str) -> List<u8> {
  claim reader.name == old reader.name and reader.end == old reader.end
  claim reader.position() == (old reader).position()
  claim every contents: List<u8> {
    at = reader.position()
    if succeeds and io.holds(reader.name, contents) and at <= contents.size {
      at + size <= contents.size and result == contents[at..at + size]
    }
  }

  claim every contents: List<u8> {
    if fails CutShort(_) and io.holds(reader.name, contents) and reader.end == Size.largest() {
      reader.position() + size > contents.size
    }
  }

  available = reader.fill(size)
  if available < size {
    fail CutShort { part, input_size: reader.position() + available }
  }

  reader.buffered()[..size]
}

// Reports a gap of the input, and fills the output with zeros up to `new_end`.
fn Progress.add_gap(edit self, place: Str, offset: Size, gap: [u8], new_end: Size) {
  if findings.describe_gap(place, offset, gap) is some(line) {
    io.write_stdout(line)
    @printed = proof_only(@printed + line.bytes)
    @printed_bytes += line.size
    @tally.gaps_with_stray_bits += 1
  }

  zeros = List.filled(new_end - @new_end, u8(0))
  @new_end = new_end
  if @tally.misfit_values == 0 and edit @writer is some(writer) {
    writer.add(zeros)
    @written = proof_only(@written + zeros)
  }
}

fn Progress.add_records(edit self, take sink: Sink, new_record_size: Size) {
  found = sink.reporter.tally
  @printed = proof_only(@printed + sink.reporter.printed())
  @printed_bytes = sink.reporter.printer.printed
  if @tally.misfit_values == 0 {
    @written = proof_only(@written + sink.written)
    @writer = take sink.writer
  }

  @new_end += found.records * new_record_size
  @tally.records += found.records
  @tally.misfit_values += found.misfit_values
  @tally.records_with_stray_bits += found.records_with_stray_bits
}

// The conversion of one part's records, which start at `origin` in the input and at `new_origin` in
// the output.
type Job {
  layouts: read Layouts,
  program: Program,
  input: read io.File,
  origin: Size,
  new_origin: Size,
  printed_bytes: Int,  // by the earlier parts
  sizes: Sizes,
}
  claim is_program_for(@program, @layouts.from, @layouts.to)

// The reader is just after the records that the sink has counted.
spec fn Job.is_after(self, reader: io.Reader, sink: Sink) -> Bool {
  reader.name == @input.name
    and reader.end == Size.largest()
    and reader.position() == @origin + sink.reporter.tally.records * @layouts.from.size
}

// Converts `most` records, or all the whole ones that the input has left if that's fewer. Filler or
// a partial record stays in the reader.
fn Job.convert_up_to(self, most: Records, edit reader: io.Reader, take writer: Writer?) -> Sink {
  proved require reader.name == @input.name and reader.end == Size.largest()
  proved require reader.position() == @origin
  claim if succeeds {
    @is_after(reader, result) and result.reporter.tally.records <= most
  }

  claim if succeeds { (result.writer is none) == (writer is none) }
  claim every contents: List<u8> {
    if succeeds and io.holds(@input.name, contents) and @origin <= contents.size {
      result.has_handled(@layouts, @origin, contents)
        and (result.reporter.tally.records == most
          or contents.size - reader.position() < @layouts.from.size)
    }
  }

  size = @layouts.from.size
  reporter = Reporter.new(@layouts, @origin, Printer.new(@sizes.block_bytes, @printed_bytes))
  var sink = Sink { reporter, writer, block_bytes: @sizes.block_bytes }
  with Spares = Buffers {} {
    // A pipe can only be read in order.
    in_file = min(most, ((reader.size() else @origin) - @origin) / size)
    if in_file > @batch_records() {
      sink = @convert_on_cores(in_file, sink)
      if not reader.seek(@origin + in_file * size) { fail @input.error(:busy) }
    }

    @convert_in_order(most, edit reader, edit sink)
  }

  sink
}

fn Job.convert_in_order(self, most: Records, edit reader: io.Reader, edit sink: Sink) {
  proved require @layouts.from.size > 0 and @is_after(reader, sink)
  proved require sink.reporter.tally.records <= most
  claim if succeeds {
    @is_after(reader, sink) and sink.reporter.tally.records <= most
  }

  claim if succeeds { (sink.writer is none) == (old sink.writer is none) }
  claim every contents: List<u8> {
    if succeeds
        and io.holds(@input.name, contents)
        and (old sink).has_handled(@layouts, @origin, contents) {
      sink.has_handled(@layouts, @origin, contents)
        and (sink.reporter.tally.records == most
          or contents.size - reader.position() < @layouts.from.size)
    }
  }

  size = @layouts.from.size
  while sink.reporter.tally.records < most {
    invariant @is_after(reader, sink) and sink.reporter.tally.records <= most
    invariant every contents: List<u8> {
      if io.holds(@input.name, contents) and (old sink).has_handled(@layouts, @origin, contents) {
        sink.has_handled(@layouts, @origin, contents) and reader.position() <= contents.size
      }
    }

    done = sink.reporter.tally.records
    wanted = min(@batch_records(), most - done) * size
    available = min(reader.fill(wanted), wanted)
    records = reader.buffered()[..available - available % size]
    if records.is_empty() { return }
    sink.add(@convert_batch(done, records))
    reader.skip(records.size)
  }
}

// Each core reads and converts batches, and they reach the sink in order.
//
// A Writer starts sending each 8 MiB to the disk as soon as it has them, which hides most of the
// time that the final sync would take. But it doesn't do so during a fold. So the file is converted
// in stretches of that size, and the batch that leads from one into the next isn't part of a fold.
fn Job.convert_on_cores(self, total: Size, take start: Sink) -> Sink {
  claim if succeeds { result.reporter.tally.records == total }
  claim if succeeds { (result.writer is none) == (start.writer is none) }
  claim every contents: List<u8> {
    if succeeds
        and io.holds(@input.name, contents)
        and start.has_handled(@layouts, @origin, contents) {
      result.has_handled(@layouts, @origin, contents)
    }
  }

  cores.at_most(most_cores)
  step = @batch_records()
  spec first_sink = start
  var sink = start, done = 0
  while done < total {
    invariant every contents: List<u8> {
      if io.holds(@input.name, contents) and first_sink.has_handled(@layouts, @origin, contents) {
        sink.has_handled(@layouts, @origin, contents)
      }
    }

    stretch = cut_stretch(done, total, step, @layouts.to.size, @sizes.stretch_bytes, @new_origin)
    sink.add(@read_batch(stretch[0]))
    sink = cores.fold(stretch[1..], :in_order, sink, bounds => @read_batch(bounds), Sink.add)
    done = stretch[stretch.size - 1].end
  }

  if sink.reporter.tally.records != total { panic("a batch was left out") }
  sink
}

// The records from `first` up to `end`.
data BatchBounds { first: Size, end: Size } where first < end

// Returns the batches from the record `first` to the end of its stretch. Each starts where the one
// before it ended, so stretch after stretch, they cover each of the `total` records once.
fn cut_stretch(
  first: Size,
  total: Size,
  step: Size,
  record_size: Size,
  stretch_bytes: Size,
  new_origin: Size,
) -> List<BatchBounds> {
  require first < total, step > 0
  claim result.size > 0 and result[0].first == first and result[result.size - 1].end <= total
  claim every bounds in result { bounds.first < bounds.end <= bounds.first + step }
  claim every index in 1..result.size { result[index].first == result[index - 1].end }

  lead_end = min(total, first + step)
  boundary = (new_origin + lead_end * record_size + 1).round_up(stretch_bytes)
  end = min(total, (boundary - new_origin - 1) / record_size)
  List.filled_by((end - first).ceil_div(step), index => {
    BatchBounds { first: first + index * step, end: min(end, first + (index + 1) * step) }
  })
}

fn Job.batch_records(self) -> Size {
  tile = engine.tile_records(@program)
  max(1, @sizes.batch_bytes / (tile * max(@layouts.from.size, @layouts.to.size))) * tile
}

// `input` is only kept if there's something to report.
data Batch { first: Size, count: Size, input: List<u8>, converted: Converted }

// The batch is what the engine makes of these records.
spec fn Batch.is_of(self, layouts: Layouts, records: [u8]) -> Bool {
  findings.is_batch(layouts, records, @input, @count, @converted.suspects)
    and are_converted(layouts.from, layouts.to, records, @converted.output)
}

spec fn Batch.is_in(self, layouts: Layouts, origin: Size, contents: [u8]) -> Bool {
  opaque

  size = layouts.from.size
  origin + (@first + @count) * size <= contents.size
    and @is_of(layouts, contents[origin..][@first * size..(@first + @count) * size])
}

// Like an `io.Reader`, it fails with `busy` if the file has become shorter.
fn Job.read_batch(self, bounds: BatchBounds) -> Batch {
  claim every contents: List<u8> {
    if succeeds and io.holds(@input.name, contents) { result.is_in(@layouts, @origin, contents) }
  }

  BatchBounds { first, end } = bounds
  size = @layouts.from.size
  @convert_batch(
    first,
    @input.read_exact(@origin + first * size, (end - first) * size) else fail @input.error(:busy),
  )
}

fn Job.convert_batch(self, first: Size, records: [u8]) -> Batch {
  claim result.first == first and result.is_of(@layouts, records)

  converted = engine.run(@program, records, Spares.take_one())
  count = records.size / @layouts.from.size
  if converted.suspects.is_empty() { return Batch { first, count, input: [], converted } }

  var input = Spares.take_one()
  input.clear()
  input.extend(records)
  Batch { first, count, input, converted }
}

// A buffer that's freed on another core isn't reused for some megabytes, so they're passed back.
locked port Spares = Buffers { take_one, put }

type Buffers { lists: List<List<u8>> = [] }

fn Buffers.take_one(edit self) -> List<u8> { @lists.pop() else [] }
fn Buffers.put(edit self, take list: List<u8>) { @lists.push(list) }

type Sink {
  reporter: Reporter,
  writer: Writer?,
  block_bytes: Size,
  written: ProofOnly<List<u8>> = proof_only([]),  // all that the writer was given
}

// For as many records as it has counted from `origin` in the file, the sink has printed and
// counted just their findings. If every value fits, it has written just their conversions.
spec fn Sink.has_handled(self, layouts: Layouts, origin: Size, contents: [u8]) -> Bool {
  opaque

  count = @reporter.tally.records
  identical(@reporter.layouts, layouts)
    and @reporter.origin == origin
    and 0 <= count * layouts.from.size <= contents.size - origin
    and @reporter.found() == findings_in(layouts, origin, contents[origin..], 0, count)
    and @reporter.printed() == @reporter.found().text
    and if @writer is not none and @reporter.tally.misfit_values == 0 {
      are_converted(
        layouts.from,
        layouts.to,
        contents[origin..][..count * layouts.from.size],
        @written,
      )
    }
}

fn Sink.add(edit self, take batch: Batch) {
  claim (@writer is none) == (old @writer is none)
  claim if succeeds {
    @reporter.tally.records == old @reporter.tally.records + batch.count
  }

  claim every layouts: Layouts {
    every contents: List<u8> {
      if succeeds
          and (old self).has_handled(layouts, old @reporter.origin, contents)
          and batch.is_in(layouts, old @reporter.origin, contents) {
        @has_handled(layouts, old @reporter.origin, contents)
      }
    }
  }

  // Nothing is written from a batch that has a value that doesn't fit, or after one.
  claim every records: List<u8> {
    if succeeds
        and batch.is_of(old @reporter.layouts, records)
        and (old @reporter.tally.misfit_values > 0
          or have_a_misfit(old @reporter.layouts, records)) {
      @written == old @written
    }
  }

  spec given = batch
  Batch { first, count, input, converted } = take batch
  if first != @reporter.tally.records { panic("a batch came out of turn") }
  @reporter.report(input, count, converted.suspects, bytes => io.write_stdout(bytes))
  prove every records: List<u8> {
    if given.is_of(old @reporter.layouts, records) {
      @reporter.tally.misfit_values
        >= old @reporter.tally.misfit_values + Int(have_a_misfit(old @reporter.layouts, records))
    }
  } by {
    wording.only_faults_are_counted(
      old @reporter.layouts,
      old @reporter.origin,
      records,
      first,
      count,
    )
  }

  if @reporter.tally.misfit_values == 0 { @write(converted.output) }
  prove every layouts: Layouts {
    every contents: List<u8> {
      if (old self).has_handled(layouts, old @reporter.origin, contents)
          and given.is_in(layouts, old @reporter.origin, contents) {
        @has_handled(layouts, old @reporter.origin, contents)
      }
    }
  } by {
    findings_join(layouts, @reporter.origin, contents[@reporter.origin..], first, count)
    if @writer is not none and @reporter.tally.misfit_values == 0 {
      conversions_join(
        layouts,
        contents[@reporter.origin..],
        first,
        count,
        old @written,
        converted.output,
      )
    }
  }

  Spares.put(converted.output)
  if not input.is_empty() { Spares.put(input) }
}

// A Writer writes as soon as its buffer is full, so this cuts its writes as a Printer's are cut.
fn Sink.write(edit self, bytes: [u8]) {
  claim identical(@reporter, old @reporter) and (@writer is none) == (old @writer is none)
  claim if succeeds and @writer is not none { @written == old @written + bytes }
  claim if succeeds and @writer is some(now) and old @writer is some(was) {
    now.position() == was.position() + bytes.size
  }

  edit writer = @writer else return
  var rest = bytes
  while not rest.is_empty() {
    piece = rest.first_items(@block_bytes - writer.position() % @block_bytes)
    writer.add(piece)
    @written = proof_only(@written + piece)
    rest = rest[piece.size..]
  }
}
