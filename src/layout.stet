// Works out where a platform's compiler puts each bit of a record.
import ./description { Alignment, Member, Platform, Record, Shape, WordBits }
import ./integers { Format, Width }
import ./meaning { are_apart, are_paired, is_padding, is_set, is_sound, value_of }

part proofs/groups, proofs/layout

// `bit` is 0 for the least significant bit of the byte.
pub data Place { byte: Size, bit: BitInByte }
pub type BitInByte = Int where 0 <= it < 8

// `places` has the place of each of the field's bits, from the least significant.
pub data Field { name: Text, format: Format, places: List<Place> } where places.size == format.width

// Only named members are fields. All other bits are padding.
pub data Layout { platform: Platform, size: Size, alignment: Alignment, fields: List<Field> }

// One record, as two platforms lay it out. `name` is what findings and drawings call it, which is
// its part's name in a whole level, and otherwise its struct's.
pub type Layouts { pub readonly name: Text, pub readonly from: Layout, pub readonly to: Layout }
  claim are_paired(@from, @to)

pub fn Layouts.new(name: Str, record: Record, from: Platform, to: Platform) -> Layouts {
  claim if succeeds { result.name == name }
  claim if succeeds { is_layout_of(result.from, record, from) }
  claim if succeeds { is_layout_of(result.to, record, to) }

  Layouts { name, from: lay_out(record, from), to: lay_out(record, to) }
}

// A member that the platform's compiler would refuse.
pub data BadMember { line: Int, problem: Text }

spec fn is_too_wide(shape: Shape, platform: Platform) -> Bool {
  width = shape.width else return false
  width > platform.type_bits(shape)
    or (not platform.may_straddle and platform.word_bits is some(bits) and width > bits)
}

// There's one field for each named member, in order, as this platform declares it.
spec fn is_layout_of(layout: Layout, record: Record, platform: Platform) -> Bool {
  layout.platform == platform
    and layout.fields.size == record.members.count(member => member.name is not none)
    and every index, member in record.members {
      if member.name is not none {
        number = record.members[..index].count(earlier => earlier.name is not none)
        layout.fields.get(number) is some(field) and is_declared_by(field, member, platform)
      }
    }
}

// The field has the member's name, sign and width. Unless it's a bit field that may straddle, it
// lies in one word, which is aligned as the platform asks.
spec fn is_declared_by(field: Field, member: Member, platform: Platform) -> Bool {
  shape = member.shape_on(platform)
  field.name == member.name
    and field.format.is_signed == platform.is_signed(shape)
    and has_shape(field.places, shape, platform)
}

spec fn has_shape(places: [Place], shape: Shape, platform: Platform) -> Bool {
  type_bits = platform.type_bits(shape)
  word_bits = if shape.width is none { type_bits } else { platform.word_bits else type_bits }
  places.size == (shape.width else type_bits)
    and (places.is_empty()
      or (shape.width is not none and platform.may_straddle)
      or any end: Int { is_in_word(places, end, word_bits, platform) })
}

// The places are a rising run of bits in the word that ends just before the byte `end`.
spec fn is_in_word(places: [Place], end: Int, bits: WordBits, platform: Platform) -> Bool {
  (end - bits / 8) % min(bits / 8, platform.max_align) == 0 and every index, place in places {
    end - bits / 8 <= place.byte < end
      and significance(place, end, bits, platform)
        == significance(places[0], end, bits, platform) + index
  }
}

// Which bit of that word is at this place, counting from the least significant.
spec fn significance(place: Place, end: Int, bits: WordBits, platform: Platform) -> Int {
  match platform.byte_order {
    :little => bits - 8 * (end - place.byte) + place.bit
    :big => 8 * (end - 1 - place.byte) + place.bit
  }
}

pub fn lay_out(record: Record, platform: Platform) -> Layout {
  claim fails == any member in record.members { is_too_wide(member.shape_on(platform), platform) }
  claim if succeeds { is_sound(result) and is_layout_of(result, record, platform) }

  var packer = Packer { platform }, fields = List<Field>()
  for member in record.members {
    invariant every field in fields {
      every place in field.places { is_used(packer, place) }
    }

    places = packer.add(member)
    if member.name is some(name) {
      is_signed = platform.is_signed(member.shape_on(platform))
      fields.push(Field { name, format: Format { width: places.size, is_signed }, places })
    }
  }

  alignment = packer.alignment
  Layout { platform, size: packer.size.round_up(alignment), alignment, fields }
}

pub fn read_value(field: Field, record: [u8]) -> i128 {
  claim result == value_of(field, record)

  var bits: u64 = 0
  for bit, place in field.places {
    // The word has the field's bits so far, and nothing above them.
    invariant every k in 0..bit { has_bit(bits, k) == is_set(record, field.places[k]) }
    invariant i128(bits) < i128(1) << bit

    bits |= u64((record[place.byte] >> place.bit) & 1) << bit
  }

  proof meaning.a_word_of_the_digits_has_the_value(field, record, bits, 0)
  field.format.value(bits)
}

// Returns the padding bits of each byte.
pub fn Layout.padding(self) -> List<u8> {
  claim result.size == @size
  claim every place: Place {
    if place.byte < @size { is_set(result, place) == is_padding(self, place) }
  }

  var masks = List.filled(@size, u8(0xff))
  for index, field in @fields {
    invariant every other: Place {
      if other.byte < @size {
        is_set(masks, other) == every done in @fields[..index] { not done.places.has(other) }
      }
    }

    spec before = masks
    for bit, place in field.places {
      invariant every other: Place {
        is_set(masks, other) == (is_set(before, other) and not field.places[..bit].has(other))
      }

      masks[place.byte] &= ~(u8(1) << place.bit)
    }
  }

  masks
}

// Returns the layout of `count` records, end to end.
pub fn Layout.repeat(self, count: Size) -> Layout {
  claim is_repeat(result, self, count)

  var fields = List<Field>()
  for index in 0..count {
    invariant fields.size == index * @fields.size and are_copies(fields, self)

    for field in @fields {
      places = field.places.map(place => Place { ..place, byte: index * @size + place.byte })
      fields.push(Field { name: field.name, format: field.format, places })
    }
  }

  Layout { platform: @platform, size: count * @size, alignment: @alignment, fields }
}

// A record is a series of words, of which only the last can take more bits. If the platform shares
// words, these are single bytes, whatever the members' types.
type Packer {
  platform: Platform,
  size: Size = 0,
  alignment: Alignment = 1,
  word_bits: WordBits = 8,
  free_bits: Size = 0,
  is_after_bit_field: Bool = false,  // The last member was a bit field of nonzero width.
}

fn Packer.add(edit self, member: Member) -> List<Place> {
  proved require is_tidy(self)
  claim fails == is_too_wide(member.shape_on(old @platform), old @platform)
  claim if succeeds { has_taken(old self, self, result) }
  claim if succeeds { has_shape(result, member.shape_on(@platform), @platform) }

  shape = member.shape_on(@platform)
  type_bits = @platform.type_bits(shape)
  if shape.width is some(width) {
    if width > type_bits { @refuse(member, "its type has only {type_bits} bits") }
    if @platform.word_bits is some(word_bits) and width > word_bits and not @platform.may_straddle {
      @refuse(member, "it can't straddle words of {word_bits} bits")
    }
  }

  if @platform.shares_words {
    @add_shared(shape, is_named: member.name is not none)
  } else {
    @add_unshared(shape)
  }
}

fn Packer.add_shared(edit self, shape: Shape, is_named: Bool) -> List<Place> {
  proved require is_tidy(self), @platform.shares_words, not is_too_wide(shape, @platform)
  claim has_taken(old self, self, result) and has_shape(result, shape, @platform)

  type_bits = @platform.type_bits(shape)
  alignment = min(type_bits / 8, @platform.max_align)
  if is_named { @alignment = max(@alignment, alignment) }

  // Of the aligned stretches that have the next free bit, the last has the most room after it.
  room = type_bits - (8 * @size - @free_bits) % (8 * alignment)
  width = shape.width else type_bits
  if shape.width is none or width == 0 or (width > room and not @platform.may_straddle) {
    @skip_to(alignment)
  }

  if width == 0 { return [] }
  spec first = 8 * @size - @free_bits
  places = @take_bits(width)

  // The word that holds the member is the last aligned stretch that has its first bit.
  prove if shape.width is none or not @platform.may_straddle {
    is_in_word(places, first / (8 * alignment) * alignment + type_bits / 8, type_bits, @platform)
  }

  places
}

fn Packer.add_unshared(edit self, shape: Shape) -> List<Place> {
  proved require is_tidy(self), not @platform.shares_words, not is_too_wide(shape, @platform)
  claim has_taken(old self, self, result) and has_shape(result, shape, @platform)

  type_bits = @platform.type_bits(shape)
  width = shape.width else {
    // An ordinary member has a word to itself.
    @is_after_bit_field = false
    @start_word(type_bits)
    return @take_bits(type_bits)
  }

  word_bits = @platform.word_bits else type_bits
  if width == 0 {
    if @is_after_bit_field { @align_for(word_bits) }
    @is_after_bit_field = false
    return []
  }

  @is_after_bit_field = true
  has_room = @free_bits >= width or (@free_bits > 0 and @platform.may_straddle)
  if word_bits != @word_bits or not has_room { @start_word(word_bits) }
  @take_bits(width)
}

fn Packer.refuse(self, member: Member, reason: Str) -> never {
  name = member.name else "the padding"
  fail BadMember { line: member.line, problem: "{name} is too wide on {@platform.name}: {reason}" }
}

fn Packer.start_word(edit self, bits: WordBits) {
  proved require is_tidy(self), bits == 8 or not @platform.shares_words
  claim has_taken(old self, self, []) and @word_bits == bits and @free_bits == bits
  claim if bits == 8 { @size == old @size + 1 }

  @align_for(bits)
  @size += bits / 8
  @word_bits = bits
  @free_bits = bits
}

// Moves on to where a word of this size would start, and aligns the record for it.
fn Packer.align_for(edit self, bits: WordBits) {
  alignment = min(bits / 8, @platform.max_align)
  @alignment = max(@alignment, alignment)
  @skip_to(alignment)
}

// Ends the last word, and pads the record to a multiple of this many bytes.
fn Packer.skip_to(edit self, alignment: Alignment) {
  @size = @size.round_up(alignment)
  @free_bits = 0
}

// Takes the next free bits, going on to new words as needed.
fn Packer.take_bits(edit self, count: Width) -> List<Place> {
  proved require is_tidy(self)
  claim has_taken(old self, self, result) and result.size == count
  claim if count <= old @free_bits { is_in_word(result, @size, old @word_bits, @platform) }
  claim if @platform.shares_words { is_run_from(result, old (8 * @size - @free_bits), @platform) }

  var places = List<Place>()
  for taken in 0..count {
    invariant has_taken(old self, self, places) and places.size == taken
    invariant if count <= old @free_bits {
      @size == old @size and @free_bits == old @free_bits - taken and every index, place in places {
        @size - @word_bits / 8 <= place.byte < @size
          and turn_of(self, place) == @word_bits - old @free_bits + index
      }
    }

    invariant if @platform.shares_words {
      8 * @size - @free_bits == old (8 * @size - @free_bits) + taken
        and every index, place in places {
          turn_in_record(place, @platform) == old (8 * @size - @free_bits) + index
        }
    }

    if @free_bits == 0 { @start_word(@word_bits) }
    places.push(@next_place())
    @free_bits -= 1
  }

  if @platform.bit_order is :high_first { places.reverse() }
  places
}

fn Packer.next_place(self) -> Place {
  proved require is_tidy(self), @free_bits > 0
  claim @size - @word_bits / 8 <= result.byte < @size
  claim turn_of(self, result) == @word_bits - @free_bits

  bit_in_word = match @platform.bit_order {
    :low_first => @word_bits - @free_bits
    :high_first => @free_bits - 1
  }

  byte = match @platform.byte_order {
    :little => @size - @word_bits / 8 + bit_in_word / 8
    :big => @size - 1 - bit_in_word / 8
  }

  Place { byte, bit: bit_in_word % 8 }
}
