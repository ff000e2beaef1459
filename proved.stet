// The package's laws. Each makes the calls that a user would, and is only here for its proof.
// They belong here because `stet add` gives users this file and all that it imports.

import ./kana { Conversion, Converter, code_points, convert, held_after, settled_by }
import ./round_trip { typing_undoes_spelling }
import ./runs { runs_join }
import ./step { Held }

// Feeding in one character at a time and then finishing gives the same text as converting the
// whole string.
pub fn one_at_a_time(conversion: Conversion, text: Str) -> Bool {
  claim result

  chars = text.char_list()
  var converter = Converter.new(conversion), settled = ""
  for at, char in chars {
    invariant converter.conversion == conversion
    invariant converter.held == held_after(conversion, Held {}, chars[..at])
    invariant utf8_chars(settled) == code_points(settled_by(conversion, Held {}, chars[..at]))

    piece = Text.from_chars([char])
    prove piece.char_list() == [char]
    proof runs_join(conversion, Held {}, chars[..at], [char])
    progress = converter.feed(piece)
    proof utf8_chars_join(settled, progress.settled)
    settled += progress.settled
  }

  last = converter.finish().settled
  proof utf8_chars_join(settled, last)
  settled += last
  at_once = convert(conversion, text)
  proof utf8_back(settled, at_once)
  settled == at_once
}

// Cutting a text in two changes neither what's settled nor what's pending afterward, whatever the
// converter has been fed before. So it can be cut any number of times.
pub fn cut_in_two(converter: Converter, first: Str, second: Str) -> Bool {
  claim result

  var whole = copy converter, cut = copy converter
  both = first + second
  at_once = whole.feed(both)
  early = cut.feed(first)
  late = cut.feed(second)
  proof runs_join(converter.conversion, converter.held, first.char_list(), second.char_list())
  settled = early.settled + late.settled
  proof utf8_back(at_once.settled, settled)
  at_once.settled == settled and at_once.pending == late.pending and whole == cut
}

// In the lossless style, any text converts back to itself.
pub fn converts_back(text: Str) -> Bool {
  claim result

  letters = kana.romanize(text, :lossless)
  back = kana.to_kana(letters)
  proof typing_undoes_spelling(text.char_list())
  proof utf8_back(back, text)
  back == text
}
