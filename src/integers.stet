// What the bits of a field mean, and how a value gets from one width and sign to another.
import ./meaning { fits }

pub type Width = Int where 1 <= it <= 64

// A two's complement or an unsigned integer.
pub data Format { width: Width, is_signed: Bool }

Format is Shown {
  fn text(self) -> Text { "{if @is_signed { "signed" } else { "unsigned" }} {@width}" }
}

pub fn Format.lowest(self) -> i128 {
  claim fits(result, self) and not fits(result - 1, self)

  if @is_signed { -(i128(1) << (@width - 1)) } else { 0 }
}

pub fn Format.highest(self) -> i128 {
  claim fits(result, self) and not fits(result + 1, self)

  (i128(1) << (@width - Int(@is_signed))) - 1
}

pub fn Format.holds(self, value: i128) -> Bool {
  claim result == fits(value, self)

  @lowest() <= value <= @highest()
}

// Whether every value of this format is also one of the other's.
pub fn Format.fits_in(self, other: Format) -> Bool {
  claim if result {
    every value: i128 {
      if fits(value, self) { fits(value, other) }
    }
  }

  other.holds(@lowest()) and other.holds(@highest())
}

// Returns the number that a field's bits stand for.
pub fn Format.value(self, bits: u64) -> i128 {
  require bits <= low_bits(@width)
  claim fits(result, self) and (result == bits or result == bits - (1 << @width))

  if i128(bits) > @highest() { i128(bits) - (i128(1) << @width) } else { i128(bits) }
}

pub fn low_bits(count: Int) -> u64 {
  require 0 <= count <= 64

  if count == 64 { u64.max_value() } else { (u64(1) << count) - 1 }
}

// What happens to each bit of a field on its way to another format. Each mask counts from the
// field's own lowest bit. The value fits if it passes both `must_` masks.
pub data Carry {
  copied: u64,           // bits that have the same place in the old field and the new
  filled_by_sign: u64,   // bits of the new field that repeat the old sign bit
  must_be_zero: u64,     // bits of the old field
  must_match_sign: u64,  // bits of the old field
}

// These say which bits are in each of those masks.
pub spec fn is_copied(from: Format, to: Format, bit: Int) -> Bool {
  0 <= bit < min(from.width, to.width)
}

pub spec fn is_filled(from: Format, to: Format, bit: Int) -> Bool {
  from.is_signed and to.is_signed and from.width <= bit < to.width
}

pub spec fn must_be_zero(from: Format, to: Format, bit: Int) -> Bool {
  not (from.is_signed and to.is_signed)
    and min(from.width - Int(from.is_signed), to.width - Int(to.is_signed)) <= bit < from.width
}

pub spec fn must_match_sign(from: Format, to: Format, bit: Int) -> Bool {
  from.is_signed and to.is_signed and to.width - 1 <= bit < from.width - 1
}

pub fn carry(from: Format, to: Format) -> Carry {
  claim every bit in 0..64 { has_bit(result.copied, bit) == is_copied(from, to, bit) } by bits
  claim every bit in 0..64 {
    has_bit(result.filled_by_sign, bit) == is_filled(from, to, bit)
  } by bits

  claim every bit in 0..64 {
    has_bit(result.must_be_zero, bit) == must_be_zero(from, to, bit)
  } by bits

  claim every bit in 0..64 {
    has_bit(result.must_match_sign, bit) == must_match_sign(from, to, bit)
  } by bits

  old_bits = low_bits(from.width)
  new_bits = low_bits(to.width)
  old_magnitude = low_bits(from.width - Int(from.is_signed))
  new_magnitude = low_bits(to.width - Int(to.is_signed))
  copied = old_bits & new_bits
  if from.is_signed and to.is_signed {
    Carry {
      copied,
      filled_by_sign: new_bits & ~old_bits,
      must_be_zero: 0,
      must_match_sign: old_magnitude & ~new_magnitude,
    }
  } else {
    Carry {
      copied,
      filled_by_sign: 0,
      must_be_zero: old_bits & ~(old_magnitude & new_magnitude),
      must_match_sign: 0,
    }
  }
}
