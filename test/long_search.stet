// Checks and searches about a megabyte of text, some of which can be read in a great many ways.
// Trying those one at a time, or starting afresh at each syllable, wouldn't finish in time.
import kana

data WrongAnswer { name: Text }
data TooSlow { name: Text, took: Duration }

fn timed(name: Str, limit: Duration, is_right: fn() -> Bool) {
  started = Clock.monotonic()
  if not is_right() { fail WrongAnswer { name } }
  took = Clock.monotonic() - started
  if took > limit { fail TooSlow { name, took } }
}

fn finds_at_end(letters: Str, before: Str, found: Str) -> Bool {
  kana.search(letters, before + found, :loose) == kana.Parts { before, found, after: "" }
}

fn main() {
  (many_n, many_kana) = ("n".repeat(300) + "q", "ん".repeat(200))
  timed("checking a run of n", 1s, () => kana.check(many_n, many_kana, :loose) == :wrong)
  timed("searching a run of n", 1s, () => kana.search(many_n, many_kana, :loose) is none)
  timed("tokyo", 5s, () => finds_at_end("tokyo", "おう".repeat(175_000), "とうきょう"))

  timed("a run of お", 20s, () => kana.search("ooooooq", "お".repeat(350_000), :loose) is none)
  timed("a run of っ", 20s, () => finds_at_end("ttaq", "っ".repeat(350_000) + "あ", "ったq"))
  timed("a run of spaces", 20s, () => finds_at_end("ai", "", "あ" + " ".repeat(1_000_000) + "い"))

  text = "きんようにラーメン ".repeat(35_000)
  timed("long letters", 20s, () => kana.check(kana.romanize(text), text, :strict) == :match)

  marked = "はい、そうです。".repeat(45_000)
  timed("marks", 20s, () => kana.check(kana.romanize(marked), marked, :strict) == :match)

  unmarked = "hai sou desu ".repeat(45_000)
  timed("marks left out", 20s, () => kana.check(unmarked, marked, :loose) == :match)
  timed("a run of marks", 20s, () => finds_at_end("ai", "", "あ" + "、".repeat(350_000) + "い"))

  titles = "ほしのおうじ".repeat(60_000)
  timed(
    "long vowels",
    20s,
    () => kana.check("hoshi no ōji ".repeat(60_000), titles, :strict) == :match,
  )
}
