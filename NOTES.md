# Notes

## Open questions about the spec
None.

## Rules that must always hold
1. Typing one letter at a time and then finishing gives the same kana as converting the whole
   string. The same goes for any other way of cutting the text up, and for every conversion.
2. An "n" stays pending until what follows settles it.
3. In the lossless style, romanized kana always converts back to the same kana, even if `backspace`
   took some back along the way.
4. Nothing that I type vanishes. What spells neither kana nor one of the four marks 。、？！ comes out
   as I typed it.
5. Changing the kana set or widening leaves the rest of my text alone. The one exception is a voicing
   mark that joins a half-width kana.
6. No text crashes a conversion, and only a few characters are ever pending.
7. In the styles for readers, a full-size vowel never merges into a kana of the other set.
8. Whatever any of the five styles writes for a text matches it loosely. Except for passport style,
   it matches strictly too.
9. While letters that match are typed one at a time, `check` never says `:wrong`, and `search` never
   finds nothing.
10. A search's three parts join into exactly the text that it was given.
11. Typing never changes a full stop, a comma or a hyphen that's between two digits.
12. A long vowel that matches at the start of a word also matches when another word comes before it.
    Strictly, a ん that ends that word has to be kept apart from it, as in "kin'ō" or "kin ō".

## Other rules
These are the ones that neither SPEC.md nor README.md gives.

### Typing
- Before a vowel or y, "nn" is ん and the start of the next syllable. So "konnya" is こんにゃ, and こんや is
  typed "kon'ya".
- In `:by_case`, ん and っ go by the case of their own letter.
- Letters that can't be completed come out together, and the key that broke them off starts afresh.
  So "tsha" is "tsは". An n among them is still ん, so "ny" is "んy", and the preview of "kn" is kん.
- The key after a slip settles the letters before the slip even if it continues the slip. So "ksh"
  settles k and leaves "sh" pending.
- The t of "tc" is settled as っ at once, with no wait for an h, so "tca" is っか.
- A character that `backspace` took back doesn't come between a digit and the next one, in typing or
  in the lossless style. So "3k", a backspace and ".5" type 3.5.
- A backslash that isn't before a letter, a hyphen, one of . , ? and ! or another backslash is typed
  as itself.

### Widening
- It covers katakana and their punctuation, and not ASCII, Hangul or arrows.
- A voicing mark joins only a half-width kana, and does so even if the mark itself is full-width or
  combining. A ﾞ or ﾟ that joins none becomes ゛ or ゜. So ｶ゛ is ガ, and カﾞ is カ゛.

### The lossless style
- It writes "n'" before another n, as in "on'na", so that keyboards which read "nn" as ん agree with
  it.
- It spells ん and っ by the one kana that follows, so っいぇ is "xtsuye".

### The styles for readers
- Half-width forms are widened first, and count as katakana. A voicing mark joins the kana before it,
  so one `backspace` takes back both.
- An iteration mark is read as the kana before it, in that kana's own set, and stays as it is if
  there's none. So in `:passport`, おゝ is "oo", as おお is.
- A っ with no consonant to double is an apostrophe (nothing in `:passport`). A ー with no vowel to
  lengthen is a hyphen, and so is one after another length mark, as in ねぇー, "nē-".
- A small vowel lengthens a syllable only if it repeats that syllable's vowel.
- A vowel that has its own length mark doesn't lengthen the one before it, so メリノウール is
  "merinoūru". を is nearly always a word by itself, so it doesn't join the vowel on either side.
- If a syllable mixes the sets, a full-size vowel goes by the set of its last kana. ん and っ go
  by what follows in either set.
- For the last お of `:passport`, a kana is one that the package romanizes, or ー or an iteration
  mark, and not a rare one such as ㇰ.
- A pair of kana is one syllable just if spellings.stet has it, as it has ギェ, ビェ, ピェ, ミェ, リェ, テャ, テョ,
  デャ and デョ. Kunrei and Nihon have no spellings for foreign sounds such as ファ and ティ, and use
  Hepburn's.

### `check` and `search`
- The syllables are those of the styles for readers. ん, っ, ー and a kana that lengthens a vowel each
  count as one, so a space may go on either side, and a found part may start or end there. "kit"
  finds きっ in きって. A search never starts inside one, so "xyo" finds nothing in きょう.
- A pair that only a keyboard has, such as すぁ, is two syllables, but its keys, "swa", spell both.
- A kana at a time means by its keys or as itself, so "kiyo" is wrong for きょ.
- The consonant that っ doubles, or that makes ん an m, is the next one in the letters. So "waffuru"
  and "wahhuru" match ワッフル, and "wahfuru" doesn't. A っ has none to double unless a syllable comes
  straight after it that starts with one in every style. So "a te" and "atte" both match あっ て.
- A space in the text keeps a vowel from being long, as it does in Kunrei. But only a space or ・ in
  the letters keeps a single n apart from a vowel, so "kinen" is strictly wrong for きん えん.
- A ー that lengthens no vowel has to be typed, even loosely. So ねぇー is "nē-" or "neē", and not "nē".
- Loosely, a vowel may be short even if its syllable is typed in kana, so ビル matches ビール.
- は and へ are first if nothing before them took a letter, as after an opening space.
- The apostrophe that spells ん or っ may be ' or ’, so "a’" matches あっ. One that's in the text
  matches only itself, so "let’s go" is wrong for "Let's Go".
- Case is ignored by Unicode's simple case folding, which goes letter for letter and has no rules
  for one language. So "МОСКВА" matches Москва, but "STRASSE" is wrong for straße, and "istanbul"
  for İstanbul.
- A hyphen is the ASCII one. Loosely, it may still stand for ー or for itself, so "-men" finds ーメン in
  ラーメン. ･ is ignored as ・ is.
- Voicing and iteration marks are read in the text, and not in the letters. But "ｶﾞ" matches が, as its
  counterpart, so a search for ｶ finds が. "ka" finds neither of those.
- A voicing mark that's separate in the text matches any form of that mark, so は゜ matches はﾟ.
- A found part takes in the kana that could lengthen its last syllable, unless the letters can be
  read with that syllable lengthening the one before. So "no" and "noo" both find のお in のおう.
- One of the four keys matches its mark even after a digit, so "3." matches 3。. A mark in the letters
  doesn't match its key in the text.
