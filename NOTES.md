# Notes

## Open questions about the spec
None.

## Rules that must always hold
1. Typing one letter at a time and then finishing gives the same kana as converting the whole
   string. The same goes for any other way of cutting the text up, and for every conversion.
2. An "n" stays pending until what follows settles it.
3. In the lossless style, romanized kana always converts back to the same kana, even if `backspace`
   took some back along the way.
4. Nothing that I type vanishes. What spells neither kana nor one of the four marks 。、？！ comes out
   as I typed it.
5. Changing the kana set or widening leaves the rest of my text alone. The one exception is a voicing
   mark that joins a half-width kana.
6. No text crashes a conversion, and only a few characters are ever pending.
7. In the styles for readers, a full-size vowel never merges into a kana of the other set.
8. Whatever any of the five styles writes for a text matches it loosely. Except for passport style,
   it matches strictly too.
9. While letters that match are typed one at a time, `check` never says `:wrong`, and `search` never
   finds nothing.
10. A search's three parts join into exactly the text that it was given.
11. Typing never changes a full stop, a comma or a hyphen that's between two digits.
12. A long vowel that matches at the start of a word also matches when another word comes before it.
    Strictly, a ん that ends that word has to be kept apart from it, as in "kin'ō" or "kin ō".

## Other rules
- A `Converter` runs any of the conversions. The functions that convert a whole string leave nothing
  pending, and return just the text.
- There are five styles: Hepburn, passport, Kunrei and Nihon, which are for readers, and lossless.
- The lossless style keeps everything: which set each kana is from, by writing katakana in capitals,
  and any Latin letters among the kana, by putting a backslash before them.
- Before a vowel or y, "nn" is ん and the start of the next syllable. Elsewhere it's just ん. So
  "onna", "onnna" and "honn" all work, and こんや is typed "kon'ya", since "konnya" is こんにゃ.
- A lone capital vowel is katakana by default, so "Ōsaka" is オーさか, while "Kyōto" is きょうと.
- The t of "tc" is っ at once, with no wait for an h. So "etc." is えっc。 and "tca" is っか.
- Only ASCII letters, and vowels that have their macron or circumflex built in, are typed as kana.
  Full-width letters and combining accents come out as they are.
- Letters that can't be completed come out together, and the key that broke them off starts afresh,
  so "tsha" is "tsは". An n at their start is still ん, so "ny" is "んy".
- In `:by_case`, ん and っ go by the case of their own letter.
- Widening covers katakana and their punctuation, and not ASCII, Hangul or arrows. A voicing mark
  joins only a half-width kana, and does so even if the mark itself is full-width or combining. So
  ｶ゛ is ガ, and カﾞ is カ゛.
- Widening turns a ﾞ or ﾟ that joins no kana into ゛ or ゜.
- `backspace` doesn't reopen what's settled. So "nk", a backspace and "a" type んあ.
- The key after a slip settles the letters before the slip even if it continues the slip. So "ksh"
  settles k and leaves "sh" pending. An n that's a slip is still ん, so the preview of "kn" is kん.
- The keys . , ? and ! type 。、？ and ！ in every script, and every style writes those marks as their
  keys. The styles for readers do so for ｡ and ､ too.
- A full stop, a comma or a hyphen that's typed straight after a digit stays as it is. A letter that
  `backspace` took back doesn't come between them, so "3k", a backspace and ".5" type 3.5. A
  `backspace` that returns none changes nothing, so the converter still goes by the last key settled.
- The lossless style puts a backslash before a hyphen or a . , ? or ! in the text, except for a full
  stop, a comma or a hyphen straight after a digit, which needs none. So 3.14? is `3.14\?`.
- Outside the lossless style:
  - A っ with no consonant to double is an apostrophe (nothing in `:passport`). A ー with no
    vowel to lengthen is a hyphen, and so is one after another length mark, as in ねぇー, "nē-".
  - A small vowel that repeats the one before it makes that long, as ー does.
  - A vowel that has its own length mark doesn't lengthen the one before it, so メリノウール is
    "merinoūru".
  - A full-size vowel doesn't lengthen a syllable if it and the kana just before it are from different
    sets, and nothing is put between the two vowels. Half-width kana count as katakana. ー and a small
    vowel lengthen a syllable of either set, and ん and っ go by what follows in either set.
  - In `:passport` alone, a full-size お or オ that no kana follows is its own "o". Kana here are those
    that the package romanizes, with ー and the iteration marks, and not rare ones such as ㇰ. An お
    that an iteration mark stands for is like any other, so おゝ is "oo", as おお is.
  - を is nearly always a word by itself, so it doesn't join the vowel on either side.
  - ギェ, ビェ, ピェ, ミェ and リェ are gye, bye, pye, mye and rye, and テャ, テョ, デャ and デョ are tya, tyo,
    dya and dyo. Each is one syllable. A pair that has no spelling in spellings.stet is read as two.
  - Kunrei and Nihon have no spellings for foreign sounds such as ファ and ティ, and use Hepburn's.
  - Half-width forms are widened first. An iteration mark repeats the kana before it, in that kana's
    own set, and stays as it is if there's none.
- The lossless style writes "n'" before another n, as in "on'na", so that keyboards which read "nn"
  as ん agree with it. It spells ん and っ by the one kana that follows, so っいぇ is "xtsuye".
- A backslash that isn't before a letter, a hyphen, one of . , ? and ! or another backslash is typed
  as itself.
- In `check` and `search`:
  - The syllables are those of the styles for readers. ん, っ, ー and a kana that lengthens a vowel
    each count as one, so a space may go on either side, and a found part may start or end there.
    "kit" finds きっ in きって. A search never starts inside one, so "xyo" finds nothing in きょう.
  - A pair that only a keyboard has, such as すぁ, is two syllables, but its keys, "swa", spell both.
  - A kana at a time means by its keys or as itself, so "kiyo" is wrong for きょ.
  - The consonant that っ doubles, or that makes ん an m, is the next one in the letters. So "waffuru"
    and "wahhuru" match ワッフル, and "wahfuru" doesn't.
  - A っ has no consonant to double unless a syllable comes straight after it that starts with one in
    every style. So "a te" and "atte" both match あっ て.
  - A space in the text keeps a vowel from being long, as it does in Kunrei. A ー that lengthens no
    vowel has to be typed, even loosely. So ねぇー is "nē-" or "neē", and not "nē".
  - Strictly, only a space or ・ in the letters keeps a single n apart from a vowel, and not one in the
    text. So "kinen" is wrong for きん えん.
  - は and へ are first if nothing before them took a letter, as after an opening space.
  - The apostrophe that spells ん or っ may be ' or ’, so "a’" matches あっ. One that's in the text
    matches only itself, so "let’s go" is wrong for "Let's Go".
  - A hyphen is the ASCII one, and ･ is ignored as ・ is. A macron or a circumflex has to be built
    into its vowel, as in typing.
  - A voicing mark that's separate in the text matches any form of that mark, so は゜ matches はﾟ.
  - Voicing and iteration marks are read in the text, and not in the letters, so "か゛" is wrong for
    が. "ｶﾞ" does match が, as its counterpart, so a search for ｶ finds が.
  - "ka" finds a が that's written as a full-width か and a separate mark, but not ｶﾞ or が.
  - A found part takes in the kana that could lengthen its last syllable, unless the letters can be
    read with that syllable lengthening the one before. So "no" and "noo" both find のお in のおう.
  - One of the four keys matches its mark in either width, even after a digit, so "3." matches 3。.
    A mark in the letters doesn't match its key in the text, and is never ignored.
  - Loosely, a vowel may be short even if its syllable is typed in kana, so ビル matches ビール.
  - Case is ignored where a letter's other case is one letter, so "МОСКВА" matches Москва, but
    "STRASSE" is wrong for straße and "istanbul" for İstanbul. A full-width letter doesn't match an
    ASCII one.
  - Loosely, a hyphen may still stand for ー or for itself, so "-men" finds ーメン in ラーメン.
  - Whatever matches strictly matches loosely.
