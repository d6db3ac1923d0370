// The words, quotations and symbols that both rules and findings are written in.
import scan
import unicode

pub type Kind = word | quoted | symbol
pub data Token { kind: Kind, text: Text, line: Int }

// Something that's wrong with what the surveyor wrote.
pub data Mistake { line: Int, message: Text }

const word_ends = ascii_set(" \t\",=<>")
const quote_stops = ascii_set("\"\\")
const blanks = ascii_set(" \t")
const symbols: List<Text> = ["<=", ">=", "<", ">", "=", ","]
const line_endings: List<Text> = ["\r\n", "\r", "\u{b}", "\u{c}", "\u{85}", "\u{2028}", "\u{2029}"]

fn with_plain_spaces(text: Str) -> Text {
  unicode.split_where(text, c => unicode.category(c) is :space_separator).join(" ")
}

// Whatever an editor may show as a line break ends a line. Otherwise a comment could swallow the
// findings after it. Every kind of space becomes a plain one, so no later code meets another.
pub fn split_lines(text: Str) -> List<Text> {
  var plain = with_plain_spaces(text)
  for ending in line_endings { plain = plain.replace(ending, "\n") }
  plain.lines().map(line => copy line)
}

// A comment's # needs a space after it, so that a finding labeled #12 isn't taken for one.
pub fn is_blank_or_comment(text: Str) -> Bool {
  rest = text.trim()
  rest.is_empty() or rest == "#" or rest.starts_with("# ") or rest.starts_with("#\t")
}

// Reads the rest of a quotation, after its opening mark.
fn read_quoted(edit input: scan.Scanner, line: Int) -> Text {
  var text = ""
  loop {
    text.add(input.eat_until_one_of(quote_stops))
    if input.eat("\"") { return text }
    if input.eat("\\\"") {
      text.add("\"")
    } else if input.eat("\\\\") or input.eat("\\") {
      text.add("\\")
    } else {
      fail Mistake { line, message: "a quotation isn't closed" }
    }
  }
}

pub fn split(text: Str, line: Int) -> List<Token> {
  var input = scan.new(text), tokens = List<Token>()
  while not is_blank_or_comment(input.rest) {
    input.skip_while(blanks)
    if input.eat("\"") {
      tokens.push(Token { kind: :quoted, text: read_quoted(edit input, line), line })
    } else if symbols.first_where(each => input.rest.starts_with(each)) is some(symbol) {
      _ = input.eat(symbol)
      tokens.push(Token { kind: :symbol, text: symbol, line })
    } else {
      tokens.push(Token { kind: :word, text: input.eat_until_one_of(word_ends), line })
    }
  }

  tokens
}

// A position in the tokens of one rule or one finding.
pub type Cursor { tokens: List<Token>, at: Size = 0, pub readonly line: Int }

pub fn Cursor.new(take tokens: List<Token>, line: Int) -> Cursor { Cursor { tokens, line } }

pub fn Cursor.is_at_end(self) -> Bool { @at >= @tokens.size }

fn Cursor.is_at(self, kind: Kind) -> Bool { @tokens.get(@at)?.kind == kind }

// Returns whether the token after the next one is this symbol.
pub fn Cursor.is_followed_by(self, symbol: Str) -> Bool {
  @tokens.get(@at + 1) is some(token) and token.kind == :symbol and token.text == symbol
}

fn Cursor.advance(edit self) -> Text {
  token = @tokens[@at]
  @line = token.line
  @at += 1
  token.text
}

// Consumes this keyword or symbol if it comes next.
pub fn Cursor.eat(edit self, text: Str) -> Bool {
  token = @tokens.get(@at) else return false
  if token.kind == :quoted or token.text != text { return false }
  _ = @advance()
  true
}

// A mistake in the token that was read last.
pub fn Cursor.mistake(self, message: Str) -> Mistake { Mistake { line: @line, message } }

// A mistake in the token that comes next.
pub fn Cursor.expected(self, what: Str) -> Mistake {
  token = @tokens.get(@at) else return @mistake("expected {what}")
  Mistake { line: token.line, message: "expected {what}, but found \"{token.text}\"" }
}

pub fn Cursor.keyword(edit self, text: Str) {
  if not @eat(text) { fail @expected("\"{text}\"") }
}

pub fn Cursor.word(edit self, what: Str) -> Text {
  if not @is_at(:word) { fail @expected(what) }
  @advance()
}

pub fn Cursor.quoted(edit self, what: Str) -> Text {
  if not @is_at(:quoted) { fail @expected("{what} in quotes") }
  text = @advance()
  if text.is_blank() { fail @mistake("expected {what}, but the quotes are empty") }
  text
}

// `names_part` is true of an unquoted value such as @exhaust, whose text is then the part's id.
pub data Value { text: Text, names_part: Bool }

// Reads a word or a quotation, as the value of a detail or in a test.
pub fn Cursor.value(edit self) -> Value {
  if @is_at(:quoted) { return Value { text: @quoted("a value"), names_part: false } }
  word = @word("a value")
  Value { text: word.trim_prefix("@"), names_part: word.starts_with("@") }
}

// Reads one or more words, with commas between them.
pub fn Cursor.word_list(edit self, what: Str) -> List<Text> {
  @word_tokens(what).map(token => token.text)
}

// The same, for a caller that needs each word's own line.
pub fn Cursor.word_tokens(edit self, what: Str) -> List<Token> {
  var words = List<Token>()
  while words.is_empty() or @eat(",") {
    text = @word(what)
    words.push(Token { kind: :word, text, line: @line })
  }

  words
}

pub fn Cursor.end(self) {
  if not @is_at_end() { fail @expected("nothing more") }
}
