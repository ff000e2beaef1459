// The quiz and the search box that README.md shows.

import kana

fn feedback(answer: Str, word: Str) -> Str {
  match kana.check(answer, word, :strict) {
    :match => "Right!"
    :unfinished => "Keep going"
    :wrong => "Try again"
  }
}

expect feedback("Tōkyō", "とうきょう") == "Right!"
expect feedback("touky", "とうきょう") == "Keep going"
expect feedback("tokyo", "とうきょう") == "Try again"

fn highlighted(query: Str, entries: [Str]) -> List<Text> {
  entries.filter_map(entry => {
    parts = try kana.search(query, entry, :loose)
    "{parts.before}[{parts.found}]{parts.after}"
  })
}

expect highlighted("ky", ["とうきょうタワー", "おおさか", "キョート"])
  == ["とう[きょう]タワー", "[キョー]ト"]
