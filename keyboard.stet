// Which letters spell which kana. It takes the Hepburn, Kunrei and Nihon spellings, and those that
// Japanese keyboards add for small kana and foreign sounds.

import ./latin { is_consonant }

// Each row has some consonants, and then their kana with a, i, u, e and o. A _ stands for nothing.
const chart = """
  _     あ    い    う    え    お
  k     か    き    く    け    こ
  g     が    ぎ    ぐ    げ    ご
  s     さ    し    す    せ    そ
  z     ざ    じ    ず    ぜ    ぞ
  t     た    ち    つ    て    と
  d     だ    ぢ    づ    で    ど
  n     な    に    ぬ    ね    の
  h     は    ひ    ふ    へ    ほ
  b     ば    び    ぶ    べ    ぼ
  p     ぱ    ぴ    ぷ    ぺ    ぽ
  m     ま    み    む    め    も
  y     や    い    ゆ    いぇ  よ
  r     ら    り    る    れ    ろ
  w     わ    うぃ  う    うぇ  を
  c     か    し    く    せ    こ
  ky    きゃ  きぃ  きゅ  きぇ  きょ
  gy    ぎゃ  ぎぃ  ぎゅ  ぎぇ  ぎょ
  sy    しゃ  しぃ  しゅ  しぇ  しょ
  zy    じゃ  じぃ  じゅ  じぇ  じょ
  jy    じゃ  じぃ  じゅ  じぇ  じょ
  ty    ちゃ  ちぃ  ちゅ  ちぇ  ちょ
  cy    ちゃ  ちぃ  ちゅ  ちぇ  ちょ
  dy    ぢゃ  ぢぃ  ぢゅ  ぢぇ  ぢょ
  ny    にゃ  にぃ  にゅ  にぇ  にょ
  hy    ひゃ  ひぃ  ひゅ  ひぇ  ひょ
  by    びゃ  びぃ  びゅ  びぇ  びょ
  py    ぴゃ  ぴぃ  ぴゅ  ぴぇ  ぴょ
  my    みゃ  みぃ  みゅ  みぇ  みょ
  ry    りゃ  りぃ  りゅ  りぇ  りょ
  fy    ふゃ  ふぃ  ふゅ  ふぇ  ふょ
  vy    ゔゃ  ゔぃ  ゔゅ  ゔぇ  ゔょ
  th    てゃ  てぃ  てゅ  てぇ  てょ
  dh    でゃ  でぃ  でゅ  でぇ  でょ
  sh    しゃ  し    しゅ  しぇ  しょ
  j     じゃ  じ    じゅ  じぇ  じょ
  ch    ちゃ  ち    ちゅ  ちぇ  ちょ
  ts    つぁ  つぃ  つ    つぇ  つぉ
  f     ふぁ  ふぃ  ふ    ふぇ  ふぉ
  v     ゔぁ  ゔぃ  ゔ    ゔぇ  ゔぉ
  q     くぁ  くぃ  く    くぇ  くぉ
  wh    うぁ  うぃ  う    うぇ  うぉ
  kw    くぁ  くぃ  くぅ  くぇ  くぉ
  gw    ぐぁ  ぐぃ  ぐぅ  ぐぇ  ぐぉ
  sw    すぁ  すぃ  すぅ  すぇ  すぉ
  zw    ずぁ  ずぃ  ずぅ  ずぇ  ずぉ
  tw    とぁ  とぃ  とぅ  とぇ  とぉ
  dw    どぁ  どぃ  どぅ  どぇ  どぉ
  dz    _     _     づ    _     _
  wy    _     ゐ    _     ゑ    _
  x     ぁ    ぃ    ぅ    ぇ    ぉ
  xy    ゃ    ぃ    ゅ    ぇ    ょ
  xk    ゕ    _     _     ゖ    _
  xt    _     _     っ    _     _
  xts   _     _     っ    _     _
  xw    ゎ    _     _     _     _
  l     ぁ    ぃ    ぅ    ぇ    ぉ
  ly    ゃ    ぃ    ゅ    ぇ    ょ
  lk    ゕ    _     _     ゖ    _
  lt    _     _     っ    _     _
  lts   _     _     っ    _     _
  lw    ゎ    _     _     _     _
  """

pub type Kana = List<Char> where 1 <= it.size <= 2 and every char in it { char is 'ぁ'..='ゖ' }

// A proof can't read the chart, so these types say what the proofs need of it, and the build
// checks.
type Syllables = Map<List<Char>, Kana>
  where has_n_row(it, 'a', 'な')
    and has_n_row(it, 'i', 'に')
    and has_n_row(it, 'u', 'ぬ')
    and has_n_row(it, 'e', 'ね')
    and has_n_row(it, 'o', 'の')

type Beginnings = Set<List<Char>>
  where it.has(['n', 'y']) and every letters in it { is_beginning(letters) }

const syllables: Syllables = read_chart() else panic("the chart has a bad row")

const beginnings: Beginnings = Beginnings.of(Set.of(syllables.keys().flat_map(prefixes)))
  else panic("the chart has odd consonants")

const all_keys: Map<List<Char>, List<List<Char>>> = keys_by_kana()

// Returns the hiragana that some lower-case letters spell.
pub fn kana_for(letters: [Char]) -> Kana? { copy try syllables.get(letters) }

// Returns all the lower-case keys that type one or two hiragana as a syllable.
pub fn all_keys_for(kana: [Char]) -> List<List<Char>> { copy (all_keys.get(kana) else return []) }

// Whether more letters could make these lower-case ones into a syllable.
pub fn begins_syllable(letters: [Char]) -> Bool {
  claim if result { is_beginning(letters) }

  beginnings.has(letters)
}

// The shape of every run of consonants in the chart, in either case. An n only ever comes first,
// and only y can follow it.
pub fn is_beginning(letters: [Char]) -> Bool {
  match letters {
    [first] => is_consonant(first)
    ['n' | 'N', second] => second is 'y' | 'Y'
    [first, second] => is_plain(first) and is_plain(second)
    [first, second, third] => is_plain(first) and is_plain(second) and is_plain(third)
    else => false
  }
}

fn is_plain(letter: Char) -> Bool { is_consonant(letter) and letter is not ('n' | 'N') }

fn has_n_row(found: Map<List<Char>, Kana>, vowel: Char, kana: Char) -> Bool {
  found.get(['n', vowel]) is some([only])
    and only == kana
    and found.get(['n', 'y', vowel]) is some(['に', _])
}

fn read_chart() -> Syllables? {
  var found = Map<List<Char>, Kana>()
  for row in chart.lines() {
    cells = row.words().list()
    consonants = (try cells.first()).trim_prefix("_").char_list()
    for column, vowel in "aiueo".char_list() {
      kana = try cells.get(column + 1)
      if kana != "_" {
        found[(copy consonants) + [vowel]] = try Kana.of(kana.char_list())
      }
    }
  }

  Syllables.of(found)
}

fn keys_by_kana() -> Map<List<Char>, List<List<Char>>> {
  var found = Map<List<Char>, List<List<Char>>>()
  for letters, kana in syllables { found.get_or_insert(kana, []).push(letters) }
  found[['ー']] = [['-']]
  found
}

fn prefixes(letters: [Char]) -> List<List<Char>> {
  var found = List<List<Char>>()
  for size in 1..letters.size { found.push(copy letters[..size]) }
  found
}
