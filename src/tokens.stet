// Reads the words, numbers and punctuation of one line of a script.
import scan
import ./script { Mistake }

const digits = ascii_set("0123456789")
const special_in_quotes = ascii_set(`"{\`)
const special_after_bar = ascii_set(`"{}\`)
const word_bytes = ascii_set_where(c => c is 'a'..='z' | 'A'..='Z' | '0'..='9' | '_')

const keywords: List<Text> = [
  "all", "and", "answered", "any", "ask", "count", "each", "end", "for", "goto", "if", "member",
  "next", "not", "or", "say", "stop", "sum", "where",
]

pub type Tokens { scanner: scan.Scanner, pub readonly line: Int }

pub fn Tokens.new(text: Str, line: Int) -> Tokens {
  Tokens { scanner: scan.new(text, scan.Comments { line: "#" }), line }
}

pub fn Tokens.mistake(self, message: Str) -> Mistake { Mistake { line: @line, message } }

// Returns a mistake that names what was wanted, and what came instead.
pub fn Tokens.expected(self, wanted: Str) -> Mistake {
  var ahead = copy @scanner
  _ = ahead.skip_to_token()
  found = ahead.rest.words().first() else return @mistake("expected {wanted}, but the line ends")
  @mistake("expected {wanted}, but found `{found}`")
}

pub fn Tokens.is_at_end(edit self) -> Bool { @scanner.skip_to_token() is none }

pub fn Tokens.expect_end(edit self) {
  if not @is_at_end() { fail @expected("the end of the line") }
}

pub fn Tokens.eat(edit self, symbol: Str) -> Bool { @scanner.eat_token(symbol) }

pub fn Tokens.expect_symbol(edit self, symbol: Str) {
  if not @eat(symbol) { fail @expected("`{symbol}`") }
}

pub fn Tokens.eat_word(edit self, word: Str) -> Bool { @scanner.eat_keyword(word, word_bytes) }

pub fn Tokens.expect_word(edit self, word: Str) {
  if not @eat_word(word) { fail @expected("`{word}`") }
}

// Reads a word only if a `(` follows it, so that the word can still be a name.
pub fn Tokens.eat_function_name(edit self, word: Str) -> Bool {
  var ahead = copy self
  ahead.eat_word(word) and ahead.eat("(") and @eat_word(word)
}

// Reads a word that begins with a letter, which may be a keyword.
pub fn Tokens.word(edit self, wanted: Str) -> Text {
  if not (@scanner.skip_to_token() is some(first) and first.is_letter()) { fail @expected(wanted) }
  @scanner.eat_while(word_bytes)
}

// Reads a word that isn't a keyword.
pub fn Tokens.name(edit self, wanted: Str) -> Text {
  word = @word(wanted)
  if keywords.has(word) {
    fail @mistake("expected {wanted}, but `{word}` is a keyword")
  }

  word
}

// Reads `name:`, if that comes next.
pub fn Tokens.eat_label(edit self) -> Text? {
  var ahead = copy @scanner
  if ahead.eat_word(word_bytes).is_empty() or not ahead.eat_token(":") { return none }
  name = @name("a name for the label")
  @scanner = ahead
  name
}

// Reads a whole number, which may have a minus sign.
pub fn Tokens.number(edit self) -> Int {
  sign = if @eat("-") { "-" } else { "" }
  written = @scanner.eat_word(digits)
  if written.is_empty() { fail @expected("a number") }
  "{sign}{written}".to_int() else fail @mistake("{sign}{written} is too large a number")
}

pub fn Tokens.is_at_digit(edit self) -> Bool {
  @scanner.skip_to_token() is some(first) and first.is_digit()
}

// Reads on inside quotes, up to and including the next `{` or the closing quote. Returns the text
// before that, and whether it was the closing quote.
pub fn Tokens.quoted_part(edit self) -> (Text, Bool) {
  var text = ""
  loop {
    text.add(@scanner.eat_until_one_of(special_in_quotes))
    if @scanner.eat("\"") { return (text, true) }
    if @scanner.eat("\{") { return (text, false) }
    if not @scanner.eat("\\") { fail @mistake("this text has no closing quote") }
    text.push_char(@escaped_char())
  }
}

// Reads the words after a `|`, and the closing brace.
pub fn Tokens.fallback(edit self) -> Text {
  var text = ""
  loop {
    text.add(@scanner.eat_until_one_of(special_after_bar))
    if @scanner.eat("}") { return text }
    if @scanner.eat("\{") { fail @mistake("the words after a `|` can't quote anything") }
    if not @scanner.eat("\\") {
      fail @mistake("the words after this `|` have no closing brace")
    }

    text.push_char(@escaped_char())
  }
}

// Reads what follows a backslash.
fn Tokens.escaped_char(edit self) -> Char {
  if @scanner.next() is some(escaped) and escaped is '"' | '{' | '}' | '\\' { return escaped }
  fail @mistake("a backslash has to come before a quote, a brace or another backslash")
}
