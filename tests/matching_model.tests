// Compares `check` and `search` with a model that's written from README.md and NOTES.md. It lists
// every spelling of a short text, and tries the letters against each in turn. It takes its keys and
// syllables from the tests' own lists, and asks `romanize` which vowels Kunrei writes long.

import kana { Strictness, Style, Verdict, check, romanize, to_hiragana }
import random
import unicode
import ./helpers { barred }
import ./keyboard
import ./styles

// The letters for one of the text's syllables. If it's `lengthened`, the next can make it long.
data Piece { letters: Text, lengthened: Bool = false }

// A piece for each syllable, from some point to the end of the text.
type Spelling = List<Piece>

const keys: Map<Text, List<Text>> = list_keys()

fn list_keys() -> Map<Text, List<Text>> {
  var found = Map<Text, List<Text>>()
  for letters, kana in keyboard.syllables { found.get_or_insert(kana, []).push(letters) }
  found
}

fn keys_or_itself(kana: Str) -> List<Text> { (copy (keys.get(kana) else return [kana])) + [kana] }

// The ways to write a syllable, whatever its neighbors are.
fn own_letters(written: Str, strictness: Strictness) -> List<Text> {
  syllable = to_hiragana(written)
  var found = keys_or_itself(syllable)
  for style in Style.all {
    if styles.spelling(style, syllable) is some(letters) { found.push_unique(letters) }
  }

  if syllable.char_list() is [first, second] {
    for start in keys_or_itself("{first}") {
      for end in keys_or_itself("{second}") { found.push_unique(start + end) }
    }
  }

  match syllable {
    "ん" => found + ["nn", "n'"]
    "ー" => found + ["-"]
    "。" => found + if strictness == :loose { [".", ""] } else { ["."] }
    "t" | "a" => found + ["\\{syllable}"]
    "-" => found + if strictness == :loose { ["\\-", ""] } else { ["\\-"] }
    " " => [""]
    else => found
  }
}

// The vowel of the first syllable, if Kunrei writes it long.
fn long_vowel(syllables: [Text]) -> Text? {
  short = try styles.spelling(:kunrei, to_hiragana(syllables[0]))
  is_long = romanize(syllables.join(""), :kunrei).starts_with(unicode.nfc(short + "\u{302}"))
  if is_long { short.last_bytes(1) } else { none }
}

fn spellings(syllables: [Text], strictness: Strictness) -> List<Spelling> {
  [first, ..] = syllables else return [[]]
  var own = own_letters(first, strictness), found = List<Spelling>()
  if first == "は" { own.push("wa") }
  if first == "へ" { own.push("e") }

  // Any syllable can be spelled by itself, and then the text may as well begin after it.
  long = long_vowel(syllables)
  for rest in spellings(syllables[1..], strictness) {
    for letters in own + by_what_follows(syllables, rest, strictness) {
      found.push([Piece { letters, lengthened: long is not none }] + rest)
    }
  }

  if long is some(vowel) {
    var ends = own_letters(syllables[1], strictness) + [vowel]
    if strictness == :loose {
      ends += if vowel == "o" { ["", "u", "h"] } else { [""] }
    }

    var pairs = own.flat_map(start => ends.map(end => (start, end)))
    for start in own.filter(letters => letters.ends_with(vowel)) {
      for mark in ["\u{304}", "\u{302}"] { pairs.push((unicode.nfc(start + mark), "")) }
    }

    for rest in spellings(syllables[2..], strictness) {
      for (start, end) in pairs {
        found.push([Piece { letters: start, lengthened: true }, Piece { letters: end }] + rest)
      }
    }
  }

  found
}

// The other ways to write a ん or a っ, when the rest of the text is spelled as given.
fn by_what_follows(syllables: [Text], rest: Spelling, strictness: Strictness) -> List<Text> {
  next = rest.first_where(piece => piece.letters != "")?.letters.first_bytes(1) else ""
  var found = List<Text>()
  if syllables[0] == "ん" {
    needs_space = strictness == :strict and would_join_n(syllables[1..], rest)
    found.push(if needs_space { "n " } else { "n" })
    if next is "b" | "m" | "p" { found.push("m") }
  }

  if syllables[0] == "っ" {
    if is_consonant(next) { found.push(next) }
    if next == "c" { found.push("t") }
    hepburn = styles.spelling(:hepburn, to_hiragana(syllables.get(1) else "")) else ""
    if not is_consonant(hepburn.first_bytes(1)) { found += ["'", ""] }
  }

  found
}

// Whether the first letter is a vowel or a y that starts the spelling of a kana other than っ.
fn would_join_n(syllables: [Text], spelling: Spelling) -> Bool {
  at = spelling.find_where(piece => piece.letters != "") else return false
  "aiueoāīūēōâîûêôy".chars.has(spelling[at].letters.char_list()[0])
    and styles.spelling(:hepburn, to_hiragana(syllables[at])) is not none
}

fn is_consonant(letter: Str) -> Bool { letter != "" and "bcdfghjklmnpqrstvwxyz".contains(letter) }

// The spellings whose first letters aren't a particle's.
fn from_the_start(syllables: [Text], strictness: Strictness) -> List<Spelling> {
  spellings(syllables, strictness).filter(spelling => {
    at = spelling.find_where(piece => piece.letters != "") else return true
    not (syllables[at] == "は" and spelling[at].letters.starts_with("w"))
      and not (syllables[at] == "へ" and spelling[at].letters is "e" | "ē" | "ê")
  })
}

fn skip_one(letters: Str, strictness: Strictness) -> Str? {
  letters.strip_prefix(" ") else if strictness == :loose { letters.strip_prefix("-") } else { none }
}

fn are_ignored(letters: Str, strictness: Strictness) -> Bool {
  letters.chars.all(letter => letter == ' ' or (letter == '-' and strictness == :loose))
}

fn spell_all(letters: Str, spelling: [Piece], strictness: Strictness) -> Bool {
  [piece, ..] = spelling else return are_ignored(letters, strictness)
  (letters.strip_prefix(piece.letters) is some(rest) and spell_all(rest, spelling[1..], strictness))
    or (skip_one(letters, strictness) is some(later) and spell_all(later, spelling, strictness))
}

// The fewest syllables that take all the letters, or none if the spelling doesn't start with them.
fn covered(letters: Str, spelling: [Piece], strictness: Strictness) -> Int? {
  [piece, ..] = spelling else return none
  rest = letters.strip_prefix(piece.letters)
  if piece.letters.starts_with(letters) or (rest is some(left) and are_ignored(left, strictness)) {
    return if piece.lengthened { 2 } else { 1 }
  }

  var sizes = List<Int>()
  if rest is some(left) and covered(left, spelling[1..], strictness) is some(size) {
    sizes.push(1 + size)
  }

  if skip_one(letters, strictness) is some(left)
      and covered(left, spelling, strictness) is some(size) {
    sizes.push(size)
  }

  sizes.min()
}

// A text's syllables, and for each, the spellings that start there.
data Model { syllables: List<Text>, from: List<List<Spelling>>, strictness: Strictness }

fn Model.new(text: Str, strictness: Strictness) -> Model {
  syllables = styles.units(text)
  from = List.filled_by(syllables.size + 1, at => from_the_start(syllables[at..], strictness))
  Model { syllables, from, strictness }
}

fn Model.check(self, letters: Str) -> Verdict {
  if @from[0].any(spelling => spell_all(letters, spelling, @strictness)) { return :match }
  if are_ignored(letters, @strictness) { return :unfinished }
  can_go_on = @from[0].any(spelling => covered(letters, spelling, @strictness) is not none)
  if can_go_on { :unfinished } else { :wrong }
}

fn Model.search(self, letters: Str) -> Text {
  if are_ignored(letters, @strictness) { return "||" + @syllables.join("") }
  for start in 0..@syllables.size {
    size = @from[start]
        .filter(spelling => spelling[0].letters != "")
        .filter_map(spelling => covered(letters, spelling, @strictness))
        .min()
      else continue
    parts = [@syllables[..start], @syllables[start..start + size], @syllables[start + size..]]
    return parts.map(part => part.join("")).join("|")
  }

  "nothing"
}

fn Model.expect_same(self, letters: Str) {
  text = @syllables.join("")
  expect (letters, text, check(letters, text, @strictness)) == (letters, text, @check(letters))
  expect (letters, barred(letters, text, @strictness)) == (letters, @search(letters))
}

// No two of these make a pair that only a keyboard has, which the model doesn't know.
const alphabet: List<Char> = "んんっっーーあいうおおオをきちてこなはへばょぉ  -t。".char_list()
const slips: List<Char> = "aiueonmbtckxhwyō'-- \\うょ.。".char_list()

// Takes a spelling of the text's end, types it a letter at a time, and makes a slip at each.
fn try_typing(text: Str, seed: Int) {
  var rng = random.new(seed)
  models = Strictness.all.map(strictness => Model.new(text, strictness))
  loose = models[Int(Strictness.loose)]
  start = if rng.below(2) == 0 { 0 } else { rng.below(loose.from.size) }
  spelling = rng.choice(loose.from[start]) else panic("a text always spells itself")
  letters = spelling.map(piece => piece.letters).join("").char_list()
  for size in 0..=letters.size {
    (typed, slip) = (letters[..size], slips[rng.below(slips.size)])
    rest = letters[min(size + rng.below(2), letters.size)..]
    for tried in [copy typed, typed + [slip], typed + [slip] + rest] {
      for model in models { model.expect_same(Text.from_chars(tried)) }
    }
  }
}

test "any two characters are checked and searched as the model says" {
  for i, first in alphabet {
    for j, second in alphabet { try_typing("{first}{second}", i * alphabet.size + j) }
  }
}

fn try_any_three(chars: Str) {
  var seed = 0
  for first in chars.chars {
    for second in chars.chars {
      for third in chars.chars {
        try_typing("{first}{second}{third}", seed)
        seed += 1
      }
    }
  }
}

test "kana that lengthen one another are checked and searched as the model says" {
  try_any_three("こおうオーぉ")
}

test "ん and what follows it are checked and searched as the model says" {
  try_any_three("んっいやへー a")
}

test "a mark between kana is checked and searched as the model says" {
  try_any_three("。んっはばおう")
}

test "longer text is checked and searched as the model says" (seed: Int) {
  var rng = random.new(seed)
  chars = List.filled_by(3 + rng.below(3), _ => alphabet[rng.below(alphabet.size)])
  try_typing(Text.from_chars(chars), seed)
}
