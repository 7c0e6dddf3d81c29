// What's true of the records so far, and of the next batch, is true of them together.
part of batches

proof fn a_batch_has_the_files_record(
  contents: [u8],
  size: Size,
  first: Int,
  count: Int,
  index: Int,
) {
  require first >= 0, 0 <= index < count, (first + count) * size <= contents.size

  claim record_at(contents[first * size..(first + count) * size], size, index)
    == record_at(contents, size, first + index)
}

proof fn findings_join(layouts: Layouts, origin: Int, contents: [u8], first: Size, count: Size) {
  spec size = layouts.from.size

  require (first + count) * size <= contents.size

  spec records = contents[first * size..(first + count) * size]
  claim findings_in(layouts, origin, contents, 0, first + count)
    == findings_in(layouts, origin, contents, 0, first)
      .plus(findings_in(layouts, origin, records, first, count))

  prove every done in 0..count + 1 {
    findings_in(layouts, origin, contents, 0, first + done)
      == findings_in(layouts, origin, contents, 0, first)
        .plus(findings_in(layouts, origin, records, first, done))
  }
}

proof fn conversions_join(
  layouts: Layouts,
  contents: [u8],
  first: Size,
  count: Size,
  written: [u8],
  output: [u8],
) {
  spec from = layouts.from
  spec to = layouts.to

  require from.size > 0, (first + count) * from.size <= contents.size
  require are_converted(from, to, contents[..first * from.size], written)
  require are_converted(from, to, contents[first * from.size..(first + count) * from.size], output)

  claim are_converted(from, to, contents[..(first + count) * from.size], written + output)

  spec whole = contents[..(first + count) * from.size]
  spec joined = written + output
  prove written.size == first * to.size and output.size == count * to.size
  prove every index in 0..first + count {
    meaning.is_converted(
      from,
      to,
      record_at(whole, from.size, index),
      record_at(joined, to.size, index),
    )
  } by {
    if index >= first {
      a_batch_has_the_files_record(whole, from.size, first, count, index - first)
    }
  }
}
