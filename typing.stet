// Turns Roman letters into kana, one key at a time.

import ./kana_sets
import ./keyboard
import ./step { Held, Step, hold, settle }

// Which kana set typing writes. With `by_case`, a syllable that's all in capitals is katakana, and
// any other is hiragana.
pub type Script = by_case | hiragana | katakana

pub fn press(script: Script, held: Held, key: Char) -> Step {
  if held.chars.is_empty() { return begin(script, key) }
  extend(script, held.chars + [key]) else begin(script, key).after(release(held))
}

// Returns what the held letters come to when nothing completes them.
pub fn release(held: Held) -> List<Char> { held.chars }

// Handles a key that has nothing held before it.
fn begin(script: Script, key: Char) -> Step { extend(script, [key]) else settle([key]) }

// Settles the letters if they're a syllable, and holds them if they're the start of one.
fn extend(script: Script, letters: [Char]) -> Step? {
  spelling = letters.map(letter => letter.lower_ascii())
  if keyboard.kana_for(spelling) is some(kana) { return settle(in_script(script, letters, kana)) }
  if keyboard.begins_syllable(spelling) { hold(copy letters) } else { none }
}

fn in_script(script: Script, letters: [Char], hiragana: [Char]) -> List<Char> {
  if is_for_katakana(script, letters) { hiragana.map(kana_sets.katakana) } else { copy hiragana }
}

fn is_for_katakana(script: Script, letters: [Char]) -> Bool {
  match script {
    :by_case => letters.all(letter => letter is 'A'..='Z')
    :hiragana => false
    :katakana => true
  }
}
