// Works out where each part of a file starts, and how many records it has.
import ./description { Count, Description, Part, Platform, Records, SectorBytes, Term, too_many }
import ./layout { Layout, Layouts, read_value }
import ./meaning { product_of }

// A whole input, as two platforms lay it out. It's either one of the description's files, which
// ends in filler, or plain records, which are one part with no filler.
pub data FileLayouts { parts: List<PartLayouts>, is_plain_records: Bool }
  where not parts.is_empty() and only_the_last_takes_the_rest(parts)

pub data PartLayouts { layouts: Layouts, count: Count, is_aligned: Bool }

fn only_the_last_takes_the_rest(parts: [PartLayouts]) -> Bool {
  every index in 0..parts.size - 1 { parts[index].count is not :rest }
}

pub fn FileLayouts.new(
  description: Description,
  parts: [Part],
  from: Platform,
  to: Platform,
) -> FileLayouts {
  laid_out = parts.map(part => {
    layouts = Layouts.new(part.name, description.record_of(part), from, to)
    PartLayouts { layouts, count: part.count, is_aligned: part.is_aligned }
  })

  FileLayouts { parts: laid_out, is_plain_records: false }
}

pub fn FileLayouts.plain_records(take layouts: Layouts) -> FileLayouts {
  records = PartLayouts { layouts, count: :rest, is_aligned: false }
  FileLayouts { parts: [records], is_plain_records: true }
}

pub fn FileLayouts.last_part(self) -> read PartLayouts { @parts[@parts.size - 1] }

// Where the filler ends in the input and in the output, if the last part ends at `end`.
pub fn FileLayouts.old_filler_end(self, end: Size) -> Size {
  end.round_up(@sector_bytes(@last_part().layouts.from))
}

pub fn FileLayouts.new_filler_end(self, end: Size) -> Size {
  end.round_up(@sector_bytes(@last_part().layouts.to))
}

fn FileLayouts.sector_bytes(self, layout: Layout) -> SectorBytes {
  if @is_plain_records { 1 } else { layout.platform.sector_bytes }
}

// Whether the last part has no count, and the filler could hold a record on either platform. Then
// nothing in such a file would say where the records end.
pub fn FileLayouts.needs_a_count(self) -> Bool {
  PartLayouts { layouts, count, .. } = @last_part()
  count is :rest
    and (@sector_bytes(layouts.from) > layouts.from.size
      or @sector_bytes(layouts.to) > layouts.to.size)
}

pub fn PartLayouts.name(self) -> Str { @layouts.name }

// Where it starts in the input and in the output, if the part before it ends at `end`.
pub fn PartLayouts.old_start(self, end: Size) -> Size {
  claim result == meaning.start_after(end, self, :from)

  @start_after(end, @layouts.from)
}

pub fn PartLayouts.new_start(self, end: Size) -> Size {
  claim result == meaning.start_after(end, self, :to)

  @start_after(end, @layouts.to)
}

fn PartLayouts.start_after(self, end: Size, layout: Layout) -> Size {
  if @is_aligned { end.round_up(layout.alignment) } else { end }
}

// How many of its bytes a later part's count may need.
pub fn PartLayouts.header_size(self) -> Size {
  if @count is :one { @layouts.from.size } else { 0 }
}

pub data NegativeTerm { part: Text, term: Text, value: i128 }

// Returns the count of the part at `index`, or none if it takes the rest of the input. `headers`
// has an item for each earlier part, which is its bytes in the input if it's one record.
pub fn count_at(parts: [PartLayouts], index: Size, headers: [List<u8>]) -> Records? {
  claim if parts.get(index)?.count is some(:product(terms)) {
    match product_of(terms, parts, :from, headers) {
      some(product) => succeeds and result == min(product, too_many)
      none => fails
    }
  }

  match parts[index].count {
    :one => 1
    :rest => none
    :product(terms) => {
      var product: Records = 1
      for term in terms {
        value = term_value(term, parts[index].name(), parts, headers)
        product = Int(min(value * product, too_many))
      }

      product
    }
  }
}

fn term_value(term: Term, part: Str, parts: [PartLayouts], headers: [List<u8>]) -> i128 {
  match term {
    :number(number) => number
    :field(part_index, field_index) => {
      field = parts[part_index].layouts.from.fields[field_index]
      value = read_value(field, headers[part_index])
      if value < 0 {
        fail NegativeTerm { part, term: "{parts[part_index].name()}.{field.name}", value }
      }

      value
    }
  }
}
