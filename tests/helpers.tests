import kana { Conversion, Converter }

// Feeds in one character at a time, and then finishes. Each call's answer is written as
// "settled|pending".
pub fn answers(conversion: Conversion, text: Str) -> Text {
  var converter = Converter.new(conversion), calls = List<kana.Progress>()
  for char in text.chars { calls.push(converter.feed("{char}")) }
  calls.push(converter.finish())
  calls.map(call => "{call.settled}|{call.pending}").join(" ")
}
