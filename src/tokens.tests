import random
import ./random_programs { Style }

fn spellings(text: Str) -> Text {
  read(0, text).items.map(token => "{token.text}@{token.at.line}:{token.at.column}").join(" ")
}

fn problem(text: Str) -> Text {
  _ = read(0, text) catch e { return "{e.at.line}:{e.at.column}: {e.message}" }
  "none"
}

test spellings {
  ""                      => "@1:1"
  "a->b2"                 => "a@1:1 ->@1:2 b2@1:4 @1:6"
  "f.go(12) // no\r\n  ?" => "f@1:1 .@1:2 go@1:3 (@1:5 12@1:6 )@1:8 ?@2:3 @2:4"
  `"é\" //" x`            => `"é\" //"@1:1 x@1:10 @1:11`
  "\u{FEFF}a"             => "a@1:1 @1:2"
}

test problem {
  "a\n \"b"  => "2:2: this string isn't closed on its line"
  `"b\`      => "1:1: this string isn't closed on its line"
  "a - b"    => "1:3: unexpected character `-`"
  "a \u{1B}" => "1:3: unexpected character `\u{FFFD}`"
}

test "comments and the way that lines end change no token, and move none" (
  seed: Int,
  style: Style,
) {
  var rng = random.new(seed)
  for text in random_programs.generate(seed, style).texts {
    var dressed = ""
    for line in text.lines() {
      comment = if rng.chance(0.5) { ` // f.close() "` } else { "" }
      dressed.add(line + comment + ["\n", "\r\n", "\r"][rng.below(3)])
    }

    expect spellings(dressed + "end") == spellings(text + "end")
  }
}

test "a token that begins with a digit has nothing else in it" {
  text = "{each("0", "79")}{Char(u8(each(0..128)))}{each("", "1", "a")}"
  input = read(0, text) catch _ {
    expect not text.bytes.all(byte => byte.is_digit())
    return
  }

  expect input.peek().text.bytes.all(byte => byte.is_digit())
}
