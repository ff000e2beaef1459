# Notes

## Open questions about the spec
- **What is "nn"?** Keyboards read it as ん, and Hepburn as ん and the start of な. Here it's
  Hepburn's before a vowel or y, and the keyboard's elsewhere, so "onna", "onnna" and "honn" all
  work. The cost is that こんや has to be typed "kon'ya", since "konnya" is こんにゃ.
- **Does "each call returns the settled text and whatever remains pending" cover more than
  typing?** It's taken to, so a `Converter` can run any of the conversions. The functions that
  convert a whole string leave nothing pending, and return just the text.
- **How much does the lossless style have to keep?** It's taken to keep everything: which set each
  kana is from, by writing katakana in capitals, and any Latin letters among the kana, by putting a
  backslash before them. So typing reads capitals and backslashes in that way too.
- **Which styles?** The spec names only the lossless one. The others are Hepburn, passport Hepburn,
  Kunrei and Nihon. `:passport` is Hepburn with no marks, and wasn't checked against the passport
  office's rules. Foreign sounds that have no spelling here are read as two syllables, so ミェ is
  "mie", though ニェ is "nye".
- **Should a capitalized word start in katakana?** A lone capital vowel is a syllable in capitals, so
  by default "Ōsaka" is オーさか, while "Kyōto" is きょうと. A search box should pass `:hiragana`. That
  could be the default, but then the lossless style would need `:by_case` to convert back.
- **Does a change of kana set end a long vowel?** It doesn't, so このオレンジ is "konōrenji". Taking
  it for the start of a word would give "konoorenji", and split a word that mixes the sets.
- **Is the t of "tc" っ before an h has come?** It is, as the first letter of "cc" is, so "etc." is
  えっc. and "tca" is っか. It could be held until the h instead.
- **Which half-width forms are widened?** Just katakana and their punctuation, and not ASCII, Hangul
  or arrows. A voicing mark joins only a half-width kana, and does so even if the mark itself is
  full-width or combining, which is the one exception to rule 5. So ｶ゛ is ガ, and カﾞ is カ゛. The
  mark could be joined in both, or in neither.
- **Which forms of a letter can be typed?** ASCII, and vowels that have their macron or circumflex
  built in. Full-width letters and combining accents come out as they are. Reading those too would
  let pasted text that's decomposed convert, but a vowel's accent would come after it has settled.

## Rules that must always hold
1. Typing one letter at a time and then finishing gives the same kana as converting the whole
   string. The same goes for any other way of cutting the text up, and for every conversion.
2. An "n" stays pending until what follows settles it.
3. In the lossless style, romanized kana always converts back to the same kana, even if `backspace`
   took some back along the way.
4. Nothing that I type vanishes. What doesn't spell kana comes out as I typed it.
5. Changing the kana set or widening leaves the rest of my text alone.
6. No text crashes a conversion, and only a few characters are ever pending.

## Other rules
- Letters that can't be completed come out together, and the key that broke them off starts afresh,
  so "tsha" is "tsは". An n at their start is still ん, so "ny" is "んy".
- In `:by_case`, ん and っ go by the case of their own letter.
- Widening turns a ﾞ or ﾟ that joins no kana into ゛ or ゜.
- `backspace` doesn't reopen what's settled. So "nk", a backspace and "a" type んあ.
- Outside the lossless style:
  - A っ with no consonant to double is an apostrophe (nothing in `:passport`). A ー with no
    vowel to lengthen is a hyphen, and so is one after another length mark, as in ねぇー, "nē-".
  - A small vowel that repeats the one before it makes that long, as ー does.
  - A vowel that has its own length mark doesn't lengthen the one before it, so メリノウール is
    "merinoūru".
  - を is nearly always a word by itself, so it doesn't join the vowel on either side.
  - Kunrei and Nihon have no spellings for foreign sounds such as ファ and ティ, and use Hepburn's.
  - Half-width forms are widened first. ゝ and ゞ repeat the kana before them, and stay as they are
    if there's none.
- The lossless style writes "n'" before another n, as in "on'na", so that keyboards which read "nn"
  as ん agree with it. It spells ん and っ by the one kana that follows, so っいぇ is "xtsuye".
- A backslash that isn't before a letter, a hyphen or another backslash is typed as itself.
