// Splits a file into tokens, and gives the parsers a cursor over them.
import printf
import scan
import ./source { Location, Name }

// A literal is a number or a string. The checker never looks at their values.
pub type Kind = word | literal | symbol | end

pub data Token { kind: Kind, text: Text, at: Location }

// The last token is always an `end`, and the cursor never moves past it.
pub type Tokens { items: List<Token>, position: Int = 0 }

const blanks = ascii_set(" \t")
const symbols = ascii_set(`{}(),.:;=|?`)
const word_bytes = ascii_set_where(c => c is 'a'..='z' | 'A'..='Z' | '0'..='9' | '_')

pub fn read(file: Int, text: Str) -> Tokens {
  var items = List<Token>(), at = Location { file, line: 1, column: 1 }
  unix_text = text.replace("\r\n", "\n").replace("\r", "\n")
  for index, line in unix_text.lines() {
    at = Location { file, line: index + 1, column: 1 }
    var input = scan.new(line)
    loop {
      at.column += input.eat_while(blanks).size
      if input.is_at_end() or input.eat("//") { break }
      start = input.offset()
      kind = skip_token(edit input, at)
      spelling = input.text_since(start)
      items.push(Token { kind, text: spelling, at })
      at.column += spelling.char_count()
    }
  }

  items.push(Token { kind: :end, text: "", at })
  Tokens { items }
}

fn skip_token(edit input: scan.Scanner, at: Location) -> Kind {
  if input.eat("->") { return :symbol }
  word = input.eat_while(word_bytes)
  if word.get(0) is some(first) {
    if not first.is_digit() { return :word }
    if word.bytes.all(byte => byte.is_digit()) { return :literal }
    fail source.error(at, "a number may only have digits")
  }

  if input.eat("\"") {
    while not input.eat("\"") {
      _ = input.eat("\\")
      if input.next() is none {
        fail source.error(at, "this string isn't closed on its line")
      }
    }

    return :literal
  }

  is_symbol = input.peek_byte() is some(byte) and symbols.has(byte)
  character = input.next() else panic("the caller saw that the line has more")
  if is_symbol { return :symbol }
  fail source.error(at, "unexpected character `{printf.replace_control_chars("{character}")}`")
}

pub fn Tokens.peek(self) -> read Token { @items[@position] }

pub fn Tokens.location(self) -> Location { @peek().at }

pub fn Tokens.is_at_end(self) -> Bool { @peek().kind == :end }

// Returns whether the next token is this word or symbol.
pub fn Tokens.is_at(self, text: Str) -> Bool { @peek().text == text }

pub fn Tokens.skip(edit self) {
  if not @is_at_end() { @position += 1 }
}

pub fn Tokens.eat(edit self, text: Str) -> Bool {
  is_there = @is_at(text)
  if is_there { @skip() }
  is_there
}

pub fn Tokens.demand(edit self, text: Str) {
  if not @eat(text) { fail @expected("`{text}`") }
}

// Reads a word. `what` describes it, for the error if there isn't one.
pub fn Tokens.name(edit self, what: Str) -> Name {
  if @peek().kind != :word { fail @expected(what) }
  name = Name { text: @peek().text, at: @location() }
  @skip()
  name
}

pub fn Tokens.expected(self, what: Str) -> source.InputError {
  found = match @peek().kind {
    :end => "the end of the file"
    :literal => "a number or a string"
    :word | :symbol => "`{@peek().text}`"
  }

  source.error(@location(), "expected {what}, but found {found}")
}
