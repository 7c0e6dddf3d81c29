// Works out where each part of a file starts, and how many records it has.
import ./description { Count, Part, Platform, Record, Records, SectorBytes, Term, too_many }
import ./layout { Layout, Layouts, read_value }
import ./meaning { product_of }

// One part, as two platforms lay it out. A file that
// ends with this part has filler after it if it `is_in_sectors`.
pub data PartLayouts { layouts: Layouts, count: Count, is_aligned: Bool, is_in_sectors: Bool }

pub fn PartLayouts.new(part: Part, record: Record, from: Platform, to: Platform) -> PartLayouts {
  layouts = Layouts.new(part.name, record, from, to)
  PartLayouts { layouts, count: part.count, is_aligned: part.is_aligned, is_in_sectors: true }
}

// Plain records, end to end, are a file of just this part, with no filler.
pub fn PartLayouts.whole_input(take layouts: Layouts) -> PartLayouts {
  PartLayouts { layouts, count: :rest, is_aligned: false, is_in_sectors: false }
}

pub fn PartLayouts.name(self) -> Str { @layouts.name }

// Where it starts in the input and in the output, if the part before it ends at `end`.
pub fn PartLayouts.old_start(self, end: Size) -> Size {
  claim result == meaning.start_after(end, self, :from)

  @start_after(end, @layouts.from)
}

pub fn PartLayouts.new_start(self, end: Size) -> Size {
  claim result == meaning.start_after(end, self, :to)

  @start_after(end, @layouts.to)
}

fn PartLayouts.start_after(self, end: Size, layout: Layout) -> Size {
  if @is_aligned { end.round_up(layout.alignment) } else { end }
}

// If it's the last part, its filler reaches to a multiple of this, in the input and in the output.
pub fn PartLayouts.old_sector_bytes(self) -> SectorBytes { @sector_bytes(@layouts.from) }
pub fn PartLayouts.new_sector_bytes(self) -> SectorBytes { @sector_bytes(@layouts.to) }

fn PartLayouts.sector_bytes(self, layout: Layout) -> SectorBytes {
  if @is_in_sectors { layout.platform.sector_bytes } else { 1 }
}

// Whether it has no count, and its filler could hold a record on either platform. Then nothing in
// such a file would say where the records end.
pub fn PartLayouts.needs_a_count(self) -> Bool {
  @count is :rest
    and (@old_sector_bytes() > @layouts.from.size or @new_sector_bytes() > @layouts.to.size)
}

// How many records it needs, if it takes the rest of the input from `start`.
pub fn PartLayouts.rest_count(self, start: Size, input_size: Size) -> Int {
  size = @layouts.from.size
  whole = (input_size - start) / size
  whole + Int(ends_inside_a_record(start + whole * size, input_size, @old_sector_bytes()))
}

// Whether the input has bytes after its last whole record, which ends at `end`, that aren't just
// the filler.
pub fn ends_inside_a_record(end: Size, input_size: Size, sector_bytes: SectorBytes) -> Bool {
  input_size > end and input_size != end.round_up(sector_bytes)
}

// How many of its bytes a later part's count may need.
pub fn PartLayouts.header_size(self) -> Size {
  if @count is :one { @layouts.from.size } else { 0 }
}

pub fn only_the_last_takes_the_rest(parts: [PartLayouts]) -> Bool {
  every index in 0..parts.size - 1 { parts[index].count is not :rest }
}

pub data NegativeTerm { part: Text, term: Text, value: i128 }

// Returns the count of the part at `index`, or none if it takes the rest of the input. `headers`
// has an item for each earlier part, which is its bytes in the input if it's one record.
pub fn count_at(parts: [PartLayouts], index: Size, headers: [List<u8>]) -> Records? {
  claim if parts.get(index)?.count is some(:product(terms)) {
    match product_of(terms, parts, :from, headers) {
      some(product) => succeeds and result == min(product, too_many)
      none => fails
    }
  }

  match parts[index].count {
    :one => 1
    :rest => none
    :product(terms) => {
      var product: Records = 1
      for term in terms {
        value = term_value(term, parts[index].name(), parts, headers)
        product = Int(min(value * product, too_many))
      }

      product
    }
  }
}

fn term_value(term: Term, part: Str, parts: [PartLayouts], headers: [List<u8>]) -> i128 {
  match term {
    :number(number) => number
    :field(part_index, field_index) => {
      field = parts[part_index].layouts.from.fields[field_index]
      value = read_value(field, headers[part_index])
      if value < 0 {
        fail NegativeTerm { part, term: "{parts[part_index].name()}.{field.name}", value }
      }

      value
    }
  }
}
