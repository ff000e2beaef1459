// The marks that turn か into が, and は into ば or ぱ.

const voiced_kana: Map<Char, Char> = pair_up(
  "かきくけこさしすせそたちつてとはひふへほうゝカキクケコサシスセソタチツテトハヒフヘホウヽワヰヱヲ",
  "がぎぐげござじずぜぞだぢづでどばびぶべぼゔゞガギグゲゴザジズゼゾダヂヅデドバビブベボヴヾヷヸヹヺ",
) else panic("the rows differ in length")

const unvoiced_kana: Map<Char, Char> = Map.of_pairs(voiced_kana.map((plain, kana) => (kana, plain)))

const semi_voiced_kana: Map<Char, Char> =
  pair_up("はひふへほハヒフヘホ", "ぱぴぷぺぽパピプペポ") else panic("the rows differ in length")

// Returns none if the kana has no voiced form.
pub fn voiced(kana: Char) -> Char? { try voiced_kana.get(kana) }

// Returns none if the kana isn't the voiced form of another.
pub fn unvoiced(kana: Char) -> Char? { try unvoiced_kana.get(kana) }

// Joins a kana to the mark after it, which may be combining, spacing or half-width. Returns none
// if that isn't a mark, or is one that the kana can't take.
pub fn with_mark(kana: Char, mark: Char) -> Char? {
  match mark {
    '\u{3099}' | '゛' | 'ﾞ' => voiced(kana)
    '\u{309A}' | '゜' | 'ﾟ' => try semi_voiced_kana.get(kana)
    else => none
  }
}

// Returns the combining, spacing and half-width forms of a mark.
pub table forms_of(mark: Char) -> List<Char> {
  '\u{3099}' or '゛' or 'ﾞ' => ['\u{3099}', '゛', 'ﾞ']
  '\u{309A}' or '゜' or 'ﾟ' => ['\u{309A}', '゜', 'ﾟ']
  else                      => []
}

fn pair_up(from: Str, to: Str) -> Map<Char, Char>? {
  (sources, targets) = (from.char_list(), to.char_list())
  if sources.size != targets.size { return none }

  var pairs = Map<Char, Char>()
  for at, char in sources { pairs[char] = targets[at] }
  pairs
}
