import kana { Conversion, Converter, Progress, convert, to_kana }

// Generated text would seldom spell anything, so it's drawn from characters that interact.
const alphabet: List<Char> = `nnNmktTschyxaioŌ'-\ 東んンっーきキゃうおはゝゞｶﾊｳﾝﾞﾟ.?。3`.char_list()

fn spelled(picks: [u8]) -> Text {
  Text.from_chars(picks.map(pick => alphabet[Int(pick) % alphabet.size]))
}

test "it makes no difference how the text is cut up" (
  conversion: Conversion,
  pieces: List<List<u8>>,
) {
  var converter = Converter.new(conversion), whole = "", settled = ""
  for picks in pieces {
    piece = spelled(picks)
    progress = converter.feed(piece)
    whole += piece
    settled += progress.settled
    expect progress == Progress { settled: progress.settled, pending: converter.pending() }
    expect progress.pending.char_count() <= 4
    expect settled + converter.preview() == convert(conversion, whole)
  }

  expect settled + converter.finish().settled == convert(conversion, whole)
}

test "what's pending in typing is the last letters that were typed" (picks: List<u8>) {
  text = spelled(picks)
  var converter = Converter.new()
  expect text.ends_with(converter.feed(text).pending)
}

test "consonants that spell nothing come out as they were typed" {
  consonants = "bcdfghjklpqrstvwxyz".char_list()
  for first in consonants {
    for second in consonants {
      for third in consonants {
        text = "{first}{second}{third}"
        if first == second or second == third or text.contains("tc") { continue }
        expect to_kana(text) == text
      }
    }
  }
}

test "backspace takes back pending letters, and then leaves it to the caller" {
  var converter = Converter.new()
  expect converter.feed("aky").pending == "ky"
  expect converter.backspace() == Progress { settled: "", pending: "k" }
  expect converter.feed("ot").settled == "こ"
  expect converter.backspace() == Progress { settled: "", pending: "" }
  expect converter.backspace() is none
}

test "an n is still ん when the y after it is taken back" {
  var converter = Converter.new()
  expect converter.feed("hony").pending == "ny"
  expect converter.backspace()?.pending == "n"
  expect converter.finish().settled == "ん"
}

test "backspace in and after a double n" {
  var converter = Converter.new()
  expect converter.feed("nny").settled == "ん"
  expect converter.backspace()?.pending == "n"
  expect converter.preview() == ""
  expect converter.backspace()?.pending == ""
  expect converter.feed("nk").settled == "ん"
}

test "a preview leaves the n pending" {
  var converter = Converter.new()
  expect converter.feed("hon").settled == "ほ"
  expect converter.preview() == "ん"
  expect converter.feed("e").settled == "ね"
}
