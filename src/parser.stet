// Reads a description file. README.md has the syntax.
import scan { Scanner }
import ./description {
  Alignment, BitOrder, ByteOrder, Count, Description, Member, Part, Platform, Record, Records,
  Shape, Sign, Term, TypeSize, WordBits, can_share_words, max_sector_bytes, too_many,
}

const word_chars = ascii_set_where(c => c is 'a'..='z' | 'A'..='Z' | '0'..='9' | '_')
const spaces_after_continuation = ascii_set(" \t\u{c}\u{b}\0")
const byte_order_mark = "\u{feff}"

// These can't be names, so that `long double;` isn't read as a field that's called double, or the
// padding `unsigned const : 3;` as one that's called const.
const keywords: List<Text> = [
  "_Atomic", "_Bool", "__int8", "__int16", "__int32", "__int64", "__int128", "char", "const",
  "double", "float", "int", "long", "short", "signed", "struct", "unsigned", "volatile",
]

type Parser { scanner: Scanner, lines: scan.LineIndex }

pub fn parse(file_text: Str) -> Description {
  // As in C, a line may end in CR alone, but a Scanner only knows LF.
  text = file_text.trim_prefix(byte_order_mark).replace("\r\n", "\n").replace("\r", "\n")
  refuse_continued_comments(text)
  scanner = scan.new(text, scan.Comments { line: "//", open: "/*", close: "*/" })
  var parser = Parser { scanner, lines: scan.LineIndex.new(text) }
  var platforms = Map<Text, Platform>(), records = Map<Text, Record>()
  var files = Map<Text, List<Part>>()
  while parser.scanner.skip_to_token() is not none {
    if parser.eat("platform") {
      name = parser.new_name(taken => platforms.has(taken))
      platforms[name] = parser.platform(name)
    } else if parser.eat("struct") {
      name = parser.new_name(taken => records.has(taken))
      records[name] = parser.record(name, platforms)
    } else if parser.eat("file") {
      name = parser.new_name(taken => files.has(taken))
      files[name] = parser.parts(name, records)
    } else {
      fail parser.scanner.error("expected platform, struct or file")
    }

    _ = parser.scanner.eat_token(";")
  }

  Description { platforms, records, files }
}

// C joins a continued line to the next before it looks for comments. But a backslash may be half of
// a Shift JIS character, and only some compilers read `??/` as one. So where joining would change
// what's in a comment, we can't tell what the compiler saw.
fn refuse_continued_comments(text: Str) {
  var scanner = scan.new(text)
  while scanner.skip_to_token() is not none {
    at = scanner.offset()
    if scanner.eat("/*") {
      if join_continued_lines(scanner.eat_until_text("*/")).contains("*/") {
        fail scanner.error_at(
          at,
          "a backslash or ??/ splits this comment's */ over lines, which C would join",
        )
      }

      _ = scanner.eat("*/")
    } else if not scanner.eat("//") {
      _ = scanner.next()
    } else if strip_continuation(scanner.eat_until('\n')) is not none {
      next_line = (scanner.rest.split('\n').get(1) else "").trim()
      if next_line.is_empty() or next_line.starts_with("//") { continue }
      fail scanner.error_at(
        at,
        "this comment ends in a backslash or ??/, so C would take the next line as part of it",
      )
    }
  }
}

// Returns none unless the line is continued.
fn strip_continuation(line: Str) -> Str? {
  trimmed = line.trim_end_chars(spaces_after_continuation)
  trimmed.strip_suffix("\\") else trimmed.strip_suffix("??/")
}

fn join_continued_lines(text: Str) -> Text {
  var joined = ""
  for line in text.split('\n') {
    if strip_continuation(line) is some(start) { joined.add(start) } else { joined.add("{line}\n") }
  }

  joined
}

// What a platform's rule may be set to.
type Values = one_of(words: Str) | number(Quantity)

// A rule with no default has to be given.
table Rule         | values: Values                  | default: Str? {
  byte_order       | :one_of("little big")           | none
  bit_order        | :one_of("low_first high_first") | none
  word_bits        | :one_of("8 16 32 64 declared")  | none
  straddle         | :one_of("yes no")               | none
  max_align        | :one_of("1 2 4 8")              | none
  int_bits         | :one_of("16 32 64")             | "32"
  long_bits        | :one_of("32 64")                | "32"
  plain_char       | :one_of("signed unsigned")      | "signed"
  plain_bit_fields | :one_of("signed unsigned")      | "signed"
  share_words      | :one_of("yes no")               | "no"
  sector_bytes     | :number(:size)                  | "1"
}

fn Parser.platform(edit self, name: Str) -> Platform {
  at = @scanner.offset()
  choices = @rule_choices()
  byte_order: ByteOrder = if choice(choices, :byte_order) == "big" { :big } else { :little }
  bit_order: BitOrder = if choice(choices, :bit_order) == "high_first" {
    :high_first
  } else {
    :low_first
  }

  word_bits: WordBits? = if choice(choices, :word_bits) == "declared" {
    none
  } else {
    number(choices, :word_bits)
  }

  shares_words = choice(choices, :share_words) == "yes"
  if shares_words and not can_share_words(byte_order, bit_order, word_bits) {
    fail @scanner.error_at(
      at,
      "share_words = yes needs word_bits = declared, and either little with low_first or big with high_first",
    )
  }

  Platform {
    name,
    byte_order,
    bit_order,
    word_bits,
    may_straddle: choice(choices, :straddle) == "yes",
    max_align: number(choices, :max_align),
    int_bits: number(choices, :int_bits),
    long_bits: number(choices, :long_bits),
    is_plain_char_signed: choice(choices, :plain_char) == "signed",
    is_plain_bit_field_signed: choice(choices, :plain_bit_fields) == "signed",
    shares_words,
    sector_bytes: number(choices, :sector_bytes),
  }
}

fn choice(choices: Map<Rule, Text>, rule: Rule) -> Text {
  choices.get(rule) else panic("every rule has a choice")
}

fn number(choices: Map<Rule, Text>, rule: Rule) -> Int {
  choice(choices, rule).to_int() else panic("the rule's choices are numbers")
}

// Reads a platform's block, and returns one of its choices for every rule.
fn Parser.rule_choices(edit self) -> Map<Rule, Text> {
  var choices = Map<Rule, Text>()
  @scanner.expect_token("\{")
  while @scanner.skip_to_token() != '}' {
    (name, name_at) = @word()
    rule = Rule.from_name(name) else fail @scanner.error_at(
      name_at,
      "expected one of: {Rule.all.map(known => known.name).join(" ")}",
    )

    if choices.has(rule) { fail @scanner.error_at(name_at, "{name} is given twice") }
    @scanner.expect_token("=")
    choices[rule] = @rule_value(rule.values)
    @scanner.expect_token(";")
  }

  for rule in Rule.all {
    if choices.has(rule) { continue }
    choices[rule] = rule.default else fail @scanner.error("the platform needs {rule.name}")
  }

  @scanner.expect_token("}")
  choices
}

fn Parser.rule_value(edit self, values: Values) -> Text {
  match values {
    :number(kind) => "{@quantity(kind).0}"
    :one_of(words) => {
      (word, at) = @word()
      if not words.words().has(word) { fail @scanner.error_at(at, "expected one of: {words}") }
      word
    }
  }
}

fn Parser.record(edit self, name: Str, platforms: Map<Text, Platform>) -> Record {
  var members = List<Member>(), names = Set<Text>()
  @scanner.expect_token("\{")
  while @scanner.skip_to_token() != '}' {
    (member, length) = @member(names, platforms)
    if member.name is some(field_name) { names.add(field_name) }
    if member.name is some(array) and length is some(count) {
      for index in 0..count { members.push(Member { ..member, name: "{array}[{index}]" }) }
    } else {
      members.push(member)
    }
  }

  if names.is_empty() { fail @scanner.error("{name} has no named fields") }
  @scanner.expect_token("}")
  Record { name, members }
}

// Reads `TYPE [NAME] [: WIDTH]`, any number of `on PLATFORM TYPE [: WIDTH]`, and a semicolon. If
// the name is followed by an array's length, that's returned too.
fn Parser.member(edit self, names: Set<Text>, platforms: Map<Text, Platform>) -> (Member, Size?) {
  line = @lines.line_at(@scanner.offset())
  (sign, size) = @integer_type()
  is_named = @scanner.skip_to_token() != ':'
  name: Text? = if is_named { @new_name(taken => names.has(taken)) } else { none }
  length = @array_length()
  is_array = length is not none
  var member = Member { name, line, shape: Shape { sign, size, width: @width(is_named, is_array) } }
  while @eat("on") {
    (platform, at) = @word()
    if not platforms.has(platform) {
      fail @scanner.error_at(at, "expected a platform that's described above")
    }

    if member.shape_by_platform.has(platform) {
      fail @scanner.error_at(at, "{platform} is given twice")
    }

    (own_sign, own_size) = @integer_type()
    member.shape_by_platform[platform] = Shape {
      sign: own_sign,
      size: own_size,
      width: @width(is_named, is_array),
    }
  }

  @scanner.expect_token(";")
  (member, length)
}

fn Parser.array_length(edit self) -> Size? {
  if not @scanner.eat_token("[") { return none }
  (length, _) = @quantity(:length)
  @scanner.expect_token("]")
  length
}

fn Parser.integer_type(edit self) -> (Sign, TypeSize) {
  for bits in [8, 16, 32, 64] {
    if @eat("u{bits}") { return (:unsigned, :fixed(bits)) }
    if @eat("s{bits}") { return (:signed, :fixed(bits)) }
  }

  sign: Sign = if @eat("signed") { :signed } else if @eat("unsigned") { :unsigned } else { :plain }
  if @eat("char") { return (sign, :fixed(8)) }
  size: TypeSize = if @eat("short") {
    :fixed(16)
  } else if @eat("long") {
    if @eat("long") { :fixed(64) } else { :long }
  } else {
    :int
  }

  has_int = @eat("int")
  if sign is :plain and size is :int and not has_int {
    fail @scanner.error("expected an integer type, such as u8, s16 or unsigned long")
  }

  (sign, size)
}

fn Parser.width(edit self, is_named: Bool, is_array: Bool) -> Size? {
  if not @scanner.eat_token(":") {
    if is_named { return none }
    fail @scanner.error("padding needs a width")
  }

  if is_array { fail @scanner.error("an array can't have a width") }

  (width, at) = @quantity(:width)
  if width == 0 and is_named {
    fail @scanner.error_at(at, "only padding can have a width of 0")
  }

  width
}

// Reads a file's block, in which each part is `STRUCT NAME [COUNT] [aligned];`.
fn Parser.parts(edit self, file_name: Str, records: Map<Text, Record>) -> List<Part> {
  var parts = List<Part>()
  @scanner.expect_token("\{")
  while @scanner.skip_to_token() != '}' {
    (record_name, at) = @word()
    if not records.has(record_name) {
      fail @scanner.error_at(at, "expected a struct that's described above")
    }

    name = @new_name(taken => parts.any(earlier => earlier.name == taken))
    count = @count(parts, records)
    parts.push(Part { name, record_name, count, is_aligned: @eat("aligned") })
    @scanner.expect_token(";")
    if count is :rest and @scanner.skip_to_token() is some(next) and next != '}' {
      fail @scanner.error_at(at, "only the last part may have empty brackets")
    }
  }

  if parts.is_empty() { fail @scanner.error("{file_name} has no parts") }
  @scanner.expect_token("}")
  parts
}

fn Parser.count(edit self, earlier: [Part], records: Map<Text, Record>) -> Count {
  if not @scanner.eat_token("[") { return :one }
  if @scanner.eat_token("]") { return :rest }
  var terms: List<Term> = [@term(earlier, records)]
  while @scanner.eat_token("*") { terms.push(@term(earlier, records)) }
  @scanner.expect_token("]")
  :product(terms)
}

fn Parser.term(edit self, earlier: [Part], records: Map<Text, Record>) -> Term {
  (word, at) = @word()
  if decimal(word) is some(value) { return :number(value) }
  part_index = earlier.find_where(each => each.name == word and each.count is :one)
    else fail @scanner.error_at(at, "expected a decimal number, or an earlier part of one record")

  @scanner.expect_token(".")
  (name, name_at) = @word()
  record = records.get(earlier[part_index].record_name) else panic("a part's struct is described")

  // An array's members all have brackets in their names, so no word can name one.
  field_index = record.members.filter_map(member => member.name).find(name)
    else fail @scanner.error_at(name_at, "expected a field of {record.name} that isn't an array")

  :field(part_index, field_index)
}

// The numbers that have a range. A message calls each by its name here.
table Quantity | least: Size | most: Size {
  width        | 0           | 64
  length       | 1           | 65536
  size         | 1           | max_sector_bytes
}

// Returns the next number, and its offset.
fn Parser.quantity(edit self, kind: Quantity) -> (Size, Size) {
  (word, at) = @word()
  if decimal(word) is some(value) and kind.least <= value <= kind.most { return (value, at) }
  fail @scanner.error_at(at, "expected a {kind.name} from {kind.least} to {kind.most}, in decimal")
}

// It can't have a leading zero, which C would read as octal. `too_many` stands for any larger
// number.
fn decimal(word: Str) -> Records? {
  is_digits = not word.is_empty() and word.bytes.all(c => c.is_digit())
  if not is_digits or (word.starts_with("0") and word != "0") { return none }
  word.parse_digits_max(10, too_many) else too_many
}

fn Parser.new_name(edit self, is_taken: fn(Str) -> Bool) -> Text {
  (name, at) = @word()
  if name.is_empty() or name[0].is_digit() or keywords.has(name) {
    fail @scanner.error_at(at, "expected a name")
  }

  if is_taken(name) { fail @scanner.error_at(at, "{name} is declared twice") }
  name
}

// Returns the next word, which may be empty, and its offset.
fn Parser.word(edit self) -> (Text, Size) {
  _ = @scanner.skip_to_token()
  at = @scanner.offset()
  (@scanner.eat_word(word_chars), at)
}

fn Parser.eat(edit self, keyword: Str) -> Bool { @scanner.eat_keyword(keyword, word_chars) }
