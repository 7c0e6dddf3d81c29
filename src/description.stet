// The platforms, records and files that the programmer describes.
import ./integers { Width }

pub data Description {
  platforms: Map<Text, Platform>,
  records: Map<Text, Record>,
  files: Map<Text, List<Part>>,
}

pub type ByteOrder = little | big

// Which end of a word a compiler fills first.
pub type BitOrder = low_first | high_first

pub type WordBits = Width where it == 8 or it == 16 or it == 32 or it == 64
pub type Alignment = Int where it == 1 or it == 2 or it == 4 or it == 8

pub const max_sector_bytes = 65536
pub type SectorBytes = Int where 1 <= it <= max_sector_bytes

// The parser's table of rules has the defaults.
pub data Platform {
  name: Text,
  byte_order: ByteOrder,
  bit_order: BitOrder,
  word_bits: WordBits?,  // If this is none, a bit field goes in a word of its declared type.
  may_straddle: Bool,
  max_align: Alignment,
  int_bits: WordBits,
  long_bits: WordBits,
  is_plain_char_signed: Bool,
  is_plain_bit_field_signed: Bool,
  shares_words: Bool,
  sector_bytes: SectorBytes,
} where not shares_words or can_share_words(byte_order, bit_order, word_bits)

// Words of different sizes can only overlap if they all fill a record's bits in the same order.
pub fn can_share_words(byte_order: ByteOrder, bit_order: BitOrder, word_bits: WordBits?) -> Bool {
  word_bits is none and (byte_order is :little) == (bit_order is :low_first)
}

pub data Record { name: Text, members: List<Member> }

// A member with no name is padding.
pub data Member {
  name: Text?,
  line: Int,
  shape: Shape,
  shape_by_platform: Map<Text, Shape> = Map(),
}

// A member's type, and its width if it's a bit field. A width of 0 only aligns what follows.
pub data Shape { sign: Sign, size: TypeSize, width: Size? }

pub type Sign = signed | unsigned | plain
pub type TypeSize = fixed(WordBits) | int | long

pub data Part { name: Text, record_name: Text, count: Count, is_aligned: Bool }

// How many records a part has. `rest` is as many as the input has left.
pub type Count = one | product(List<Term>) | rest

// A field is one of an earlier one-record part. Only named members are counted, as in a Layout.
pub type Term = number(Records) | field(part_index: Size, field_index: Size)

// No input has this many records, so it can stand for any larger number.
pub const too_many = Size.largest() + 1
pub type Records = Int where 0 <= it <= too_many

pub fn Description.record_of(self, part: Part) -> read Record {
  @records.get(part.record_name) else panic("a part's struct is described above it")
}

pub fn Member.shape_on(self, platform: Platform) -> Shape {
  @shape_by_platform.get(platform.name) else @shape
}

pub fn Platform.type_bits(self, shape: Shape) -> WordBits {
  match shape.size {
    :fixed(bits) => bits
    :int => @int_bits
    :long => @long_bits
  }
}

// As in C, it's up to the compiler whether a plain bit field or a plain char has a sign.
pub fn Platform.is_signed(self, shape: Shape) -> Bool {
  match shape.sign {
    :signed => true
    :unsigned => false
    :plain if shape.size is :fixed(8) and not @is_plain_char_signed => false
    :plain => shape.width is none or @is_plain_bit_field_signed
  }
}
