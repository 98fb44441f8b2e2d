// Reads the rule language, which README.md describes.

part parse_condition, parse_arithmetic, parse_message

import scan { ParseError, Scanner }
import ./condition { Condition, Membership, both, comparison, constant, either, join }
import ./fraction { Fraction, Positive, divide_exactly, lcm, one }
import ./linear { Inequality, Linear, weighted_sum }
import ./message { Message, Messages, Slot }
import ./point { Field, FieldId, Fields, Kind, Options, Visibility }
import ./rule { Derived, Rule }
import ./shallow { readable_depth, shallow }
import ./tables { Row, has_long_table, room_to_spread, spread_out, table_of }

pub const word_bytes = ascii_set_where(c => c is 'a'..='z' | 'A'..='Z' | '0'..='9' | '_')

const reserved_words: List<Text> = [
  "if", "then", "else", "and", "or", "not", "is", "in", "true", "false",
]

// Public fields are numbered from 0, and the others from here. So a client, which is only told of
// the public ones, gives them the same ids as the server does.
const first_hidden_id = 1 << 32

type Parser {
  input: Scanner,
  fields: Fields = Map(),
  field_ids: Map<Text, FieldId> = Map(),
  public_count: Size = 0,
  // Rules and fields share their names. A rule's name reaches the client, so it mustn't also be
  // that of a private field.
  names: Set<Text> = Set(),
}

fn Parser.new(text: Str) -> Parser {
  Parser { input: scan.new(text, scan.Comments { line: "#" }) }
}

type Place = code | comment | quotes

// The scanner only ends a comment or a line at LF, so this puts one in place of each lone CR that's
// outside quotes. Everything keeps its offset.
fn with_line_feeds(text: Str) -> Text {
  var bytes = copy text.bytes, place = Place.code
  for at, byte in text.bytes {
    place = match (place, byte) {
      (:code, '#') => :comment
      (:code, '"') => :quotes
      (:comment, '\r' | '\n') | (:quotes, '"') => :code
      else => place
    }

    if place == :code and byte == '\r' and text.get(at + 1) != '\n' { bytes[at] = '\n' }
  }

  bytes.into_text() else panic("only ASCII was replaced")
}

pub fn parse_rules(text: Str) -> (Fields, List<Rule>, Messages) fails ParseError {
  source = with_line_feeds(text)
  var parser = Parser.new(source), rules = List<Rule>(), messages = Messages()
  while parser.input.skip_to_token() is not none {
    start = parser.input.offset()
    word = parser.input.eat_word(word_bytes)
    if Visibility.from_name(word) is some(visibility) {
      parser.declare_field(visibility)
    } else if word == "rule" {
      name = parser.new_name()
      rules.push(Rule { name, condition: parser.rule_body() })
      if parser.eat_keyword("message") { messages[name] = parser.message() }
    } else if word == "message" {
      fail parser.input.error_at(start, "a message ends a rule, and a rule has only one")
    } else {
      fail parser.input.error_at(start, "expected public, known, private or rule")
    }
  }

  (parser.fields, rules, messages)
}

// Reads what `printer.client_text` writes. It refuses a server's full rules, so that a client which
// is sent those by mistake doesn't seem to work.
pub fn parse_client(text: Str) -> (Fields, List<Derived>, Messages) fails ParseError {
  source = with_line_feeds(text)
  var parser = Parser.new(source), rules = List<Derived>(), messages = Messages()
  while parser.input.skip_to_token() is not none {
    if parser.eat_keyword("public") {
      parser.declare_field(:public)
    } else if parser.eat_keyword("from") {
      var sources = Set.of([parser.name()])
      while parser.input.eat_token(",") { sources.add(parser.name()) }
      rules.push(Derived { condition: fit_to_pass_on(parser.rule_body()), sources })
    } else if parser.eat_keyword("message") {
      start = parser.token_start()
      name = parser.name()
      if messages.has(name) {
        fail parser.input.error_at(start, "{name} already has a message")
      }

      parser.input.expect_token(":")
      messages[name] = parser.message()
    } else {
      fail parser.input.error("expected public, from or message")
    }
  }

  (parser.fields, rules, messages)
}

// A client may write its rules out again, even if their text was written by hand and not by a
// split. So they can't keep a long table's marks, or be too deep to read back.
fn fit_to_pass_on(take condition: Condition) -> Condition {
  if has_long_table(condition) {
    // Nothing will tidy these rows, as nothing does in a split with a limit of 0.
    var room = room_to_spread(condition, limit: 0)
    condition = spread_out(edit room, condition)
  }

  shallow(condition, readable_depth)
}

fn Parser.declare_field(edit self, visibility: Visibility) {
  name = @new_name()
  @input.expect_token(":")
  kind: Kind = if @eat_keyword("number") {
    :number
  } else if @input.skip_to_token() == '[' {
    :category(@new_options())
  } else {
    fail @input.error("expected number, or a list of options")
  }

  id = if visibility == :public { @public_count } else { first_hidden_id + @fields.size }
  if visibility == :public { @public_count += 1 }
  @field_ids[name] = id
  @fields[id] = Field { name, visibility, kind }
}

fn Parser.new_options(edit self) -> Options {
  var options = Set<Text>()
  @input.expect_token("[")
  loop {
    start = @token_start()
    if not options.add(@option()) { fail @input.error_at(start, "this option is listed twice") }
    if not @input.eat_token(",") { break }
  }

  @input.expect_token("]")
  options.into_list()
}

// An option is a word, or any text in double quotes, where two quotes stand for one.
fn Parser.option(edit self) -> Text {
  start = @token_start()
  word = @input.eat_word(word_bytes)
  if not word.is_empty() { return word }

  var pieces = List<Text>()
  while @input.eat("\"") {
    pieces.push(@input.eat_until('"'))
    if not @input.eat("\"") { fail @input.error_at(start, "this quote isn't closed") }
  }

  if pieces.is_empty() { fail @input.error("expected an option") }
  pieces.join("\"")
}

fn Parser.rule_body(edit self) -> Condition {
  @input.expect_token(":")
  @condition() catch TooDeep {} { fail @input.error("this rule is nested too deeply") }
}

fn Parser.new_name(edit self) -> Text {
  start = @token_start()
  name = @name()
  if not @names.add(name) {
    fail @input.error_at(start, "the name {name} is already in use")
  }

  name
}

fn Parser.name(edit self) -> Text {
  start = @token_start()
  word = @input.eat_word(word_bytes)
  if word.is_empty() or word[0].is_digit() { fail @input.error_at(start, "expected a name") }
  if reserved_words.has(word) {
    fail @input.error_at(start, "{word} can't be used as a name")
  }

  word
}

fn Parser.eat_keyword(edit self, keyword: Str) -> Bool { @input.eat_keyword(keyword, word_bytes) }

fn Parser.token_start(edit self) -> Size {
  _ = @input.skip_to_token()
  @input.offset()
}
