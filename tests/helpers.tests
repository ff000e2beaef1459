import kana { Conversion, Converter, Strictness, Style }

pub const reading_styles: List<Style> = [:hepburn, :passport, :kunrei, :nihon]

// Every character from the first to the last.
pub fn between(first: Char, last: Char) -> List<Char> {
  List.filled_by(Int(last) - Int(first) + 1, at => Char(u32(first) + u32(at)))
}

// Generated text would seldom spell anything, so tests draw theirs from characters that interact.
pub fn spelled(alphabet: [Char], picks: [u8]) -> Text {
  Text.from_chars(picks.map(pick => alphabet[Int(pick) % alphabet.size]))
}

// Feeds in one character at a time, and then finishes. Each call's answer is written as
// "settled|pending".
pub fn answers(conversion: Conversion, text: Str) -> Text {
  var converter = Converter.new(conversion), calls = List<kana.Progress>()
  for char in text.chars { calls.push(converter.feed("{char}")) }
  calls.push(converter.finish())
  calls.map(call => "{call.settled}|{call.pending}").join(" ")
}

// A search's parts as "before|found|after", or "nothing".
pub fn barred(letters: Str, text: Str, strictness: Strictness) -> Text {
  parts = kana.search(letters, text, strictness) else return "nothing"
  "{parts.before}|{parts.found}|{parts.after}"
}
