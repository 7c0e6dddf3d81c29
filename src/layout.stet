// Works out where a platform's compiler puts each bit of a record.
import ./description { Member, Platform, Record, WordBits }
import ./integers { Format, Width }

// `bit` is 0 for the least significant bit of the byte.
pub data Place { byte: Size, bit: BitInByte }
pub type BitInByte = Int where 0 <= it < 8

// `places` has the place of each of the field's bits, from the least significant.
pub data Field { name: Text, format: Format, places: List<Place> } where places.size == format.width

// Only named members are fields. All other bits are padding.
pub data Layout { platform: Platform, size: Size, fields: List<Field> }

// A member that the platform's compiler would refuse.
pub data BadMember { line: Int, problem: Text }

pub fn lay_out(record: Record, platform: Platform) -> Layout {
  var packer = Packer { platform }, fields = List<Field>()
  for member in record.members {
    places = packer.add(member)
    if member.name is some(name) {
      is_signed = platform.is_signed(member.shape_on(platform))
      fields.push(Field { name, format: Format { width: places.size, is_signed }, places })
    }
  }

  Layout { platform, size: packer.size.round_up(packer.alignment), fields }
}

// Returns the padding bits of each byte.
pub fn Layout.padding(self) -> List<u8> {
  var masks = List.filled(@size, u8(0xff))
  for field in @fields {
    for place in field.places { masks[place.byte] &= ~(u8(1) << place.bit) }
  }

  masks
}

// Returns the layout of `count` records, end to end.
pub fn Layout.repeat(self, count: Size) -> Layout {
  var fields = List<Field>()
  for index in 0..count {
    for field in @fields {
      places = field.places.map(place => Place { ..place, byte: index * @size + place.byte })
      fields.push(Field { name: field.name, format: field.format, places })
    }
  }

  Layout { platform: @platform, size: count * @size, fields }
}

// A record is a series of words, of which only the last can take more bits.
type Packer {
  platform: Platform,
  size: Size = 0,
  alignment: Int = 1,
  word_bits: WordBits = 8,
  free_bits: Size = 0,
}

fn Packer.add(edit self, member: Member) -> List<Place> {
  shape = member.shape_on(@platform)
  type_bits = @platform.type_bits(shape)
  width = shape.width else {
    // An ordinary member has a word to itself.
    @start_word(type_bits)
    return @take_bits(type_bits)
  }

  word_bits = @platform.word_bits else type_bits
  if width > type_bits { @refuse(member, "its type has only {type_bits} bits") }

  if width > word_bits and not @platform.may_straddle {
    @refuse(member, "it can't straddle words of {word_bits} bits")
  }

  if width == 0 {
    @free_bits = 0
    return []
  }

  has_room = @free_bits >= width or (@free_bits > 0 and @platform.may_straddle)
  if word_bits != @word_bits or not has_room { @start_word(word_bits) }
  @take_bits(width)
}

fn Packer.refuse(self, member: Member, reason: Str) -> never {
  name = member.name else "the padding"
  fail BadMember { line: member.line, problem: "{name} is too wide on {@platform.name}: {reason}" }
}

fn Packer.start_word(edit self, bits: WordBits) {
  alignment = min(bits / 8, @platform.max_align)
  @alignment = max(@alignment, alignment)
  @size = @size.round_up(alignment) + bits / 8
  @word_bits = bits
  @free_bits = bits
}

// Takes the next free bits, going on to new words as needed.
fn Packer.take_bits(edit self, count: Width) -> List<Place> {
  var places = List<Place>()
  for _ in 0..count {
    if @free_bits == 0 { @start_word(@word_bits) }
    places.push(@next_place())
    @free_bits -= 1
  }

  if @platform.bit_order is :high_first { places.reverse() }
  places
}

fn Packer.next_place(self) -> Place {
  bit_in_word = match @platform.bit_order {
    :low_first => @word_bits - @free_bits
    :high_first => @free_bits - 1
  }

  byte = match @platform.byte_order {
    :little => @size - @word_bits / 8 + bit_in_word / 8
    :big => @size - 1 - bit_in_word / 8
  }

  Place { byte, bit: bit_in_word % 8 }
}
