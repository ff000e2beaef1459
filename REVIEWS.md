# Reviews

## 2027-01-07, of 56c425b
**No bug found.**

### What I tried
All of it went through a caller that isn't committed.
- About 200 awkward words and key sequences by hand, in every style: runs of n, mixed case, vowels in
  a row, small kana, voicing and iteration marks, digits with marks, and `backspace` or `finish`
  partway through.
- 150,000 random texts of awkward characters. What each style wrote matched its text. For a sample,
  no start of the letters was `:wrong` or went unfound, and a search's parts joined up.
- Random keys against the kana that they type, and 100,000 right, cut and mistyped answers. Half-width
  text got the same answers as full-width, a strict match was a loose one, and each `:unfinished` in
  a sample could be carried on. The differences that turned up are in 1, 5 and 7 below.
- `check` and `search` on a megabyte of prose, which took under a second and 60 MB. The slowest input
  was 4,000 o's against 4,000 お's, at 1.6 s, which grows as README.md says.
- `stet add` into an empty program, and then `stet prove deps`, which passed.

### For the owner to decide
Each of these follows the rules as they're written, but could hurt a user. The likeliest is first.
1. **A right answer is wrong when a long vowel starts a word after the same vowel.** For ほしのおうじさま,
   "Hoshi no Ōjisama" and "hoshi no ojisama" are `:wrong` even loosely, and `search` finds nothing.
   So is "kono ōkina" for このおおきな. Kunrei takes のお as the long vowel, and only that one counts.
   Should any two kana that could be a long vowel count, at least loosely or after a typed space?
2. **Mending a typo in a number spoils it.** Feed "3,", delete the comma from your own text, and feed
   ".14": the text is 3。14. "3a", a delete and ".5" gives 3。5. Should an app be able to tell a
   converter what's before the cursor?
3. **Lossless text may not convert back across a `finish`.** Feed ほん, finish, feed や and finish:
   "honya" types ほにゃ. The same with 3 and 。 gives "3.", which types 3. with no mark. An app that
   finishes whenever its box loses focus would meet this. README.md's proved rule didn't give this limit.
4. **Other numbers change as they're typed.** "090-1234" is 090ー1234, and "３.１４" is ３。１４
   (question 2 in NOTES.md). The other way, 3、4。 is "3,4." for readers, which reads as one number.
5. **Text with combining marks, as in some file names, is matched differently.** "ka" finds the が of
   がか if that's か and U+3099, and not the real か. Letters written that way are `:wrong` for a
   composed が. "tōkyō" with combining macrons is `:wrong` for とうきょう, and types と and きょ with a
   loose macron on each.
6. **A search has to have the text's punctuation.** "hai so" finds nothing in はい、そうです。, even loosely,
   and "jon sumisu" is `:wrong` for ジョン＝スミス.
7. **Some keys that type a word don't match it.** "konn'ya" types こんや and "wō" types をう, but each is
   `:wrong` for it.
8. **A backslash before a letter is dropped,** so `C:\data` types C:dあた.

## 2027-01-07, of 9c2cc9b
**No bug found.** The code is the same as in the review above, so I looked where that one didn't.

### What I tried
All of it went through callers that aren't committed.
- Real prose: 32,000 Japanese messages from common programs. In every style, what was written matched
  its message, the lossless style converted back, and `search` found each of 79,000 runs of kana from
  its letters, no later than where it came from.
- Outside references. ICU's romanization of 19,000 runs of kana matched strictly, once its macrons
  were composed (5 above) and its ~ was typed as x. The one exception was its "dji" for ヂ. Vim's kana
  keymap differs, in lower case, only in its symbols, "wi", "we", "kwa", "gwa" and "mm".
- Every Unicode character through the five styles, typing, widening, the kana sets and `check`, and
  each against its other case.
- 150,000 random texts with voicing marks, iteration marks and half-width forms, which the tests' model
  leaves out, against the same text spelled out. The styles for readers agreed. `check` differed only
  where a voicing mark is separate, as in 5 above.
- `backspace` while romanizing, with 200,000 lossless sessions that all converted back, and 8 MB fed a
  character at a time, which took under a second.
- The package built into JavaScript and WebAssembly. Each gave the native answers to 100,000 calls.

### For the owner to decide
These carry on from the list above, and the likeliest is first.

9. **Mending a mistyped letter leaves Latin in the word.** Feed "ks", `backspace`, and feed "a": the
   text is kあ, and not か, though the user saw just "k" before the a. "sj", `backspace` and "hi" give
   sひ. NOTES.md says that `backspace` doesn't reopen what's settled. Should letters that spelled
   nothing be an exception?
10. **Common names are misspelled, in passport style too.** いのうえ is "inoe" and まつうら is "matsura",
    for Inoue and Matsuura, and a caller has no way to mark the break without its being written. In
    Hepburn, ではありません is "dehārimasen". README.md says that there's no dictionary.
11. **A strict quiz accepts another word.** "kinen" matches きんえん, "tani" たんい and "konnyaku" こんやく,
    though they type きねん, たに and こんにゃく. Should strict need the apostrophe before a vowel or y?
12. **A search misses ordinary variations, even loosely.** It finds nothing for:
    - "tshatsu" in Ｔシャツ, or "3ji" in ３じ
    - "neko inu" where a line break is between ねこ and いぬ, or "neko" pasted with a line break after it
    - "sugoi" in すご〜い, "kasumigaseki" in かすみヶせき, or "konpyuutaa" in コンピュータ
    - こうひい in コーヒー, though "kouhii" finds it
13. **Two lines of NOTES.md promise a little more than `check` does.** It says that an apostrophe is '
    or ’, but that's only for ん and っ, so "let’s go" from a phone is `:wrong` for "Let's Go". It says
    that case is ignored in every alphabet, but "istanbul" is `:wrong` for İstanbul, and "STRASSE" for
    straße.
14. **A backspace while romanizing can change the word.** In Hepburn, きんん, `backspace` and えん give
    "kinen" for きんえん, and とか, `backspace` and う give "tou". When `backspace` returns none, the caller
    isn't told how many letters the last kana took. So lossless ほんだ, deleting one character and や give
    "hondya", which types ほんぢゃ.
