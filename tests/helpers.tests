import kana { Conversion, Converter, Strictness }

// Feeds in one character at a time, and then finishes. Each call's answer is written as
// "settled|pending".
pub fn answers(conversion: Conversion, text: Str) -> Text {
  var converter = Converter.new(conversion), calls = List<kana.Progress>()
  for char in text.chars { calls.push(converter.feed("{char}")) }
  calls.push(converter.finish())
  calls.map(call => "{call.settled}|{call.pending}").join(" ")
}

// A search's parts as "before|found|after", or "nothing".
pub fn barred(letters: Str, text: Str, strictness: Strictness) -> Text {
  parts = kana.search(letters, text, strictness) else return "nothing"
  "{parts.before}|{parts.found}|{parts.after}"
}
