// What was written, read by its own counts, is the input converted.
part of files

import ../conversions { have_been_written, new_end_of }
import ../description { Term }
import ../layout { Field, Layouts }
import ../meaning {
  are_converted, extent_of, have_a_misfit, is_part_converted, product_of, value_of,
}
import ../parts { PartLayouts }

proof fn short_filler_holds_no_record(file: FileLayouts, input: [u8]) {
  require not file.needs_a_count()

  claim if is_whole(file, :from, input) { meaning.has_one_reading(file, :from, input) }
}

// Each field has the same value in both records.
spec fn have_like_values(layouts: Layouts, record: [u8], new_record: [u8]) -> Bool {
  every index, field in layouts.from.fields {
    layouts.to.fields.get(index) is some(new_field)
      and value_of(new_field, new_record) == value_of(field, record)
  }
}

spec fn are_like_headers(parts: [PartLayouts], headers: [[u8]], new_headers: [[u8]]) -> Bool {
  headers.size == new_headers.size <= parts.size and every index in 0..headers.size {
    have_like_values(parts[index].layouts, headers[index], new_headers[index])
  }
}

proof fn like_headers_give_like_counts(
  terms: [Term],
  parts: [PartLayouts],
  headers: [[u8]],
  new_headers: [[u8]],
) {
  require are_like_headers(parts, headers, new_headers)
  decreases terms.size

  claim product_of(terms, parts, :to, new_headers) == product_of(terms, parts, :from, headers)

  if terms.last() is some(term) {
    like_headers_give_like_counts(terms[..terms.size - 1], parts, headers, new_headers)
  }
}

// The output's own counts are the input's, so they lead to where each part was written.
proof fn written_parts_read_back(parts: [PartLayouts], input: [u8], output: [u8], count: Int) {
  spec end = new_end_of(parts, input, count)

  require 0 <= count <= parts.size, 0 <= end <= output.size
  require have_been_written(parts, input, output[..end], count)
  require every index in 0..count {
    if parts[index].count is :rest {
      index == count - 1 and output.size - end < parts[index].layouts.to.size
    }
  }

  decreases count

  claim extent_of(parts, :from, input, count - 1) is some(old_part)
    and extent_of(parts, :to, output, count - 1) is some(new_part)
    and new_part.end == end
    and old_part.headers.size == count
    and are_like_headers(parts, old_part.headers, new_part.headers)
  claim every index in 0..count { is_part_converted(parts, input, output, index) }

  if count > 0 and extent_of(parts, :from, input, count - 1) is some(old_part) {
    spec part = parts[count - 1]
    spec layouts = part.layouts
    spec gap = new_end_of(parts, input, count - 1)
    spec start = meaning.start_after(gap, part, :to)
    spec records = input[old_part.start..old_part.end]
    prove 0 <= gap <= start <= end and end == start + old_part.count * layouts.to.size
    prove output[..end][..gap] == output[..gap]
    prove output[..end][gap..start] == output[gap..start]
    prove output[..end][start..] == output[start..end]
    written_parts_read_back(parts, input, output, count - 1)
    if extent_of(parts, :from, input, count - 2) is some(old_before)
        and extent_of(parts, :to, output, count - 2) is some(new_before) {
      if part.count is :product(terms) {
        like_headers_give_like_counts(terms, parts, old_before.headers, new_before.headers)
      }

      spec header = if part.count is :one { records } else { [] }
      spec new_header = if part.count is :one { output[start..end] } else { [] }
      prove old_part.headers == old_before.headers + [header]
      prove extent_of(parts, :to, output, count - 1) is some(new_part)
        and new_part.gap == gap
        and new_part.start == start
        and new_part.end == end
        and new_part.headers == new_before.headers + [new_header]
      if part.count is :one {
        one_record_keeps_its_values(layouts, header, new_header)
      } else {
        no_bytes_have_like_values(layouts)
      }

      prove is_part_converted(parts, input, output, count - 1)
    }
  }
}

proof fn one_record_keeps_its_values(layouts: Layouts, record: [u8], new_record: [u8]) {
  require record.size == layouts.from.size > 0, not have_a_misfit(layouts, record)
  require are_converted(layouts.from, layouts.to, record, new_record)

  claim have_like_values(layouts, record, new_record)
}

proof fn no_bytes_have_like_values(layouts: Layouts) {
  claim have_like_values(layouts, [], [])

  prove every field: Field { value_of(field, []) == 0 }
}
