import kana { Conversion, Converter, Progress, convert, to_kana }
import ./helpers { answers, spelled }

const alphabet: List<Char> = `nnNmktTschyxaioŌ'-\ 東んンっーきキゃうおはゝゞｶﾊｳﾝﾞﾟ.?。3`.char_list()

test "it makes no difference how the text is cut up" (
  conversion: Conversion,
  pieces: List<List<u8>>,
) {
  var converter = Converter.new(conversion), whole = "", settled = ""
  for picks in pieces {
    piece = spelled(alphabet, picks)
    progress = converter.feed(piece)
    whole += piece
    settled += progress.settled
    expect progress == Progress { settled: progress.settled, pending: converter.pending() }
    expect progress.pending.char_count() <= 4
    expect settled + converter.preview() == convert(conversion, whole)
  }

  expect settled + converter.finish().settled == convert(conversion, whole)
}

test "what's pending in typing is the last letters that were typed" (picks: List<u8>) {
  text = spelled(alphabet, picks)
  var converter = Converter.new()
  expect text.ends_with(converter.feed(text).pending)
}

test "consonants that spell nothing come out as they were typed" {
  consonants = "bcdfghjklpqrstvwxyz".char_list()
  for first in consonants {
    for second in consonants {
      for third in consonants {
        text = "{first}{second}{third}"
        if first == second or second == third or text.contains("tc") { continue }
        expect to_kana(text) == text
      }
    }
  }
}

test "backspace takes back pending letters, and then leaves it to the caller" {
  var converter = Converter.new()
  expect converter.feed("aky").pending == "ky"
  expect converter.backspace() == Progress { settled: "", pending: "k" }
  expect converter.feed("ot").settled == "こ"
  expect converter.backspace() == Progress { settled: "", pending: "" }
  expect converter.backspace() is none
}

test "an n is still ん when the y after it is taken back" {
  var converter = Converter.new()
  expect converter.feed("hony").pending == "ny"
  expect converter.backspace()?.pending == "n"
  expect converter.finish().settled == "ん"
}

test "backspace in and after a double n" {
  var converter = Converter.new()
  expect converter.feed("nny").settled == "ん"
  expect converter.backspace()?.pending == "n"
  expect converter.preview() == ""
  expect converter.backspace()?.pending == ""
  expect converter.feed("nk").settled == "ん"
}

test "a preview leaves the n pending" {
  var converter = Converter.new()
  expect converter.feed("hon").settled == "ほ"
  expect converter.preview() == "ん"
  expect converter.feed("e").settled == "ね"
}

// Feeds in the characters, in which < is a backspace, and finishes. A backspace that returns none
// is left in the text.
fn with_backspaces(conversion: Conversion, chars: Str) -> Text {
  var converter = Converter.new(conversion), text = ""
  for char in chars.chars {
    if char != '<' {
      text += converter.feed("{char}").settled
    } else if converter.backspace() is none {
      text += "<"
    }
  }

  text + converter.finish().settled
}

fn typed_with_backspaces(keys: Str) -> Text { with_backspaces(:to_kana(:by_case), keys) }

test typed_with_backspaces {
  "ks<a"     => "か"
  "sj<hi"    => "し"
  "tsh<u"    => "つ"
  "kn<a"     => "か"
  "xtsh<u"   => "っ"
  "KS<A"     => "カ"
  "ks<j<a"   => "か"
  "3ks<<.5"  => "3.5"

  // Only the latest slip can be mended.
  "ksj<a"    => "kさ"
  "ksj<<a"   => "kあ"
  "ksh<<a"   => "kあ"

  // What made a っ or a ん stays settled, and so does what began with an n.
  "kk<a"     => "っあ"
  "mb<a"     => "んあ"
  "nk<a"     => "んあ"
  "nyk<a"    => "んyあ"

  // What's taken back doesn't come between a digit and the next key, but what's settled does.
  "3<.5"     => "3<.5"
  "3ky<<<.5" => "3<.5"
  "3ks<<<-5" => "3<-5"
  `3\<<,5`   => "3<,5"
  "3nn<<.5"  => "3ん<。5"
  "3kk<<.5"  => "3っ<。5"
}

test "in the lossless style, a kana that's taken back doesn't come between a digit and a mark" {
  expect with_backspaces(:romanize(:lossless), "3んき<<<。") == "3<。"
  expect with_backspaces(:romanize(:lossless), "3き<<.5") == "3<.5"
  expect with_backspaces(:romanize(:lossless), "3ん<<ー") == "3<ー"
  expect with_backspaces(:romanize(:lossless), "3きき<<。") == "3ki<."
}

test "consonants stay pending in front of one that can't continue them" {
  var converter = Converter.new()
  expect converter.feed("k") == Progress { settled: "", pending: "k" }
  expect converter.feed("s") == Progress { settled: "", pending: "ks" }
  expect converter.preview() == "ks"
  expect converter.backspace() == Progress { settled: "", pending: "k" }
  expect converter.feed("a") == Progress { settled: "か", pending: "" }
  expect converter.feed("xtsh") == Progress { settled: "", pending: "xtsh" }
}

test "any key but a backspace settles the consonants before a slip as Latin letters" {
  (slipped, key, settled, pending) = each(
    ("ks", "a", "kさ", ""),
    ("ks", "s", "kっ", "s"),
    ("ks", "j", "k", "sj"),
    ("ks", "h", "k", "sh"),
    ("ks", ".", "ks。", ""),
    ("kn", "y", "k", "ny"),
    ("kn", "t", "kん", "t"),
    ("xtsh", "j", "xts", "hj"),
  )

  var converter = Converter.new()
  expect converter.feed(slipped).settled == ""
  expect converter.feed(key) == Progress { settled, pending }
}

test "in romanizing, a backspace takes back one kana of those that are pending" {
  var converter = Converter.new(:romanize(:hepburn))
  expect converter.feed("とう").settled == ""
  expect converter.backspace() == Progress { settled: "", pending: "と" }
  expect converter.preview() == "to"
}

test "in romanizing, what follows a backspace joins what's pending, and not what's settled" {
  expect with_backspaces(:romanize(:hepburn), "きょ<ゃ") == "kya"
  expect with_backspaces(:romanize(:hepburn), "とか<う") == "tou"
  expect with_backspaces(:romanize(:hepburn), "きんん<えん") == "kinen"
}

test "in romanizing, one backspace takes back a kana along with its voicing mark" {
  var converter = Converter.new(:romanize(:hepburn))
  expect converter.feed("ｶ").settled == ""
  expect converter.feed("ﾞ") == Progress { settled: "", pending: "ガ" }
  expect converter.preview() == "ga"
  expect converter.backspace() == Progress { settled: "", pending: "" }
}

test "in widening, a voicing mark doesn't join a kana that was taken back" {
  var converter = Converter.new(:widen)
  expect converter.feed("ｶ").settled == ""
  expect converter.backspace() == Progress { settled: "", pending: "" }
  expect converter.feed("ﾞ") == Progress { settled: "゛", pending: "" }
}

test "changing the kana set leaves nothing to take back" {
  var converter = Converter.new(:to_katakana)
  expect converter.feed("か") == Progress { settled: "カ", pending: "" }
  expect converter.backspace() is none
}

test "an n that's a slip can be the first of a double n" {
  var converter = Converter.new()
  expect converter.feed("kn").settled == ""
  expect converter.feed("n") == Progress { settled: "kん", pending: "n" }
  expect converter.preview() == ""
  expect converter.feed("a") == Progress { settled: "な", pending: "" }
}

test "a backslash after a slip settles it, and still escapes the next key" {
  var converter = Converter.new()
  expect converter.feed("ks").settled == ""
  expect converter.feed(`\`) == Progress { settled: "ks", pending: `\` }
  expect converter.feed("a") == Progress { settled: "a", pending: "" }
}

test "a converter remembers a digit from one call to the next, until it finishes" {
  expect answers(:to_kana(:by_case), "3.1,") == "3| .| 1| ,| |"

  (key, settled) = each((".", "。"), ("-", "ー"))
  var converter = Converter.new()
  expect converter.feed("3").settled + converter.finish().settled == "3"
  expect converter.feed(key) == Progress { settled, pending: "" }
}
