# Reviews

## 2027-01-07, of 56c425b
**No bug found.**

### What I tried
All of it went through a caller that isn't committed.
- About 200 awkward words and key sequences by hand, in every style: runs of n, mixed case, vowels in
  a row, small kana, voicing and iteration marks, digits with marks, and `backspace` or `finish`
  partway through.
- 150,000 random texts of awkward characters. What each style wrote matched its text. For a sample,
  no start of the letters was `:wrong` or went unfound, and a search's parts joined up.
- Random keys against the kana that they type, and 100,000 right, cut and mistyped answers. Half-width
  text got the same answers as full-width, a strict match was a loose one, and each `:unfinished` in
  a sample could be carried on. The differences that turned up are in 1, 5 and 7 below.
- `check` and `search` on a megabyte of prose, which took under a second and 60 MB. The slowest input
  was 4,000 o's against 4,000 お's, at 1.6 s, which grows as README.md says.
- `stet add` into an empty program, and then `stet prove deps`, which passed.

### For the owner to decide
Each of these follows the rules as they're written, but could hurt a user. The likeliest is first.
1. **A right answer is wrong when a long vowel starts a word after the same vowel.** For ほしのおうじさま,
   "Hoshi no Ōjisama" and "hoshi no ojisama" are `:wrong` even loosely, and `search` finds nothing.
   So is "kono ōkina" for このおおきな. Kunrei takes のお as the long vowel, and only that one counts.
   Should any two kana that could be a long vowel count, at least loosely or after a typed space?
2. **Mending a typo in a number spoils it.** Feed "3,", delete the comma from your own text, and feed
   ".14": the text is 3。14. "3a", a delete and ".5" gives 3。5. Should an app be able to tell a
   converter what's before the cursor?
3. **Lossless text may not convert back across a `finish`.** Feed ほん, finish, feed や and finish:
   "honya" types ほにゃ. The same with 3 and 。 gives "3.", which types 3. with no mark. An app that
   finishes whenever its box loses focus would meet this. README.md's proved rule didn't give this limit.
4. **Other numbers change as they're typed.** "090-1234" is 090ー1234, and "３.１４" is ３。１４
   (question 2 in NOTES.md). The other way, 3、4。 is "3,4." for readers, which reads as one number.
5. **Text with combining marks, as in some file names, is matched differently.** "ka" finds the が of
   がか if that's か and U+3099, and not the real か. Letters written that way are `:wrong` for a
   composed が. "tōkyō" with combining macrons is `:wrong` for とうきょう, and types と and きょ with a
   loose macron on each.
6. **A search has to have the text's punctuation.** "hai so" finds nothing in はい、そうです。, even loosely,
   and "jon sumisu" is `:wrong` for ジョン＝スミス.
7. **Some keys that type a word don't match it.** "konn'ya" types こんや and "wō" types をう, but each is
   `:wrong` for it.
8. **A backslash before a letter is dropped,** so `C:\data` types C:dあた.
