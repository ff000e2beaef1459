import kana { Converter, romanize, to_kana }
import ./helpers { answers }

fn lossless(text: Str) -> Text { romanize(text, :lossless) }

test lossless {
  "とうきょう おおさか"                     => "toukyou oosaka"
  "ラーメンをたべる"                        => "RA-MENwotaberu"
  "このオレンジ"                            => "konoORENJI"
  "じぢずづおをいゐえゑ"                    => "jidizuduowoiwyiewye"
  "しんぶん きんえん こんや おんな ほん"    => "shinbun kin'en kon'ya on'na hon"
  "きって まっちゃ ベッド あっ っま っっか" => "kitte matcha BEDDO axtsu xtsuma xtsukka"
  "パーティー ふぁ ねぇ きャ"               => "PA-THI- fa nexe kiXYA"
  "っいぇ"                                  => "xtsuye"
  "ミェ デャ"                               => "MIXE DEXYA"
  "Tシャツ 3-2"                             => `\TSHATSU 3-2`
  "a-2"                                     => `\a\-2`
  "東京、いすゞ ｶﾅ ヷ"                      => "東京,isuゞ ｶﾅ ヷ"

  // A mark is written as its key.
  "はい、そうです。"                        => "hai,soudesu."
  "ホント！？"                              => "HONTO!?"

  // It's kept apart from that key in the text, and from its half-width form.
  "ほん. あっ,?!"                           => `hon\. axtsu\,\?\!`
  `\。｡､`                                   => `\\.｡､`

  // After a digit, a full stop or a comma types itself, so it can't stand for a mark.
  "3.14。え?"                               => `3.14。e\?`
  "3、4。。"                                => "3、4。."
  "3！ 3？ 3じ。"                           => "3! 3? 3ji."
  "1,000.5..? 3!"                           => `1,000.5.\.\? 3\!`

  // So does a hyphen, which can't stand for ー there.
  "090-1234"                                => "090-1234"
  "3ー"                                     => "3ー"
  "3ーー 3--"                               => `3ー- 3-\-`
}

test "a kana is pending only if its spelling depends on what may come next" {
  expect answers(:romanize(:lossless), "かんきょっ") == "ka| |ん |んき nkyo| |っ xtsu|"
  expect answers(:romanize(:lossless), "っかんんっき") == "|っ kka| |ん n'|ん n'|っ |っき kki|"
}

test "every kana of either set is spelled in ASCII" {
  for code in 0x3041..=0x3096 {
    text = "{Char(u32(code))}{Char(u32(code + 0x60))}"
    expect lossless(text).is_ascii()
  }
}

test "any three of the awkward characters convert back" {
  awkward = `んンっッーあイやなマちうきゃャぇnNa-'’\ō ｶﾞ。？.!3`.char_list()
  for first in awkward {
    for second in awkward {
      for third in awkward {
        text = "{first}{second}{third}"
        expect to_kana(lossless(text)) == text
      }
    }
  }
}

test "any two characters of the kana blocks convert back, alone and after ん or っ" {
  lead = each("", "ん", "ッ")
  for first in 0x3040..=0x30ff {
    for second in 0x3040..=0x30ff {
      text = "{lead}{Char(u32(first))}{Char(u32(second))}"
      expect to_kana(lossless(text)) == text
    }
  }
}

test "a backslash in the text is escaped, and converts back" {
  expect lossless(`C:\data`) == `\C:\\\d\a\t\a`
  expect to_kana(`\C:\\\d\a\t\a`) == `C:\data`
}

test "any text converts back" (text: Text) { expect to_kana(lossless(text)) == text }

test "text converts back when the kana after ん or っ is taken back and replaced" {
  (start, replacement) = (each("ほん", "あっ"), each("あ", "た", ""))
  var converter = Converter.new(:romanize(:lossless))
  var letters = converter.feed("{start}き").settled
  expect converter.backspace() is not none
  letters += converter.feed(replacement).settled + converter.finish().settled
  expect to_kana(letters) == start + replacement
}

type Edit = enter(u8) | backspace

test "what's shown converts back after any run of characters and backspaces" (edits: List<Edit>) {
  chars = `んンっッきキちいうゃぇあなまー n'\。、！.,?09`.char_list()
  var converter = Converter.new(:romanize(:lossless)), text = "", letters = ""
  for change in edits {
    match change {
      :enter(pick) => {
        char = chars[Int(pick) % chars.size]
        text.push_char(char)
        letters += converter.feed("{char}").settled
      }
      :backspace => if converter.backspace() is not none { _ = text.pop() }
    }

    expect to_kana(letters + converter.preview()) == text
  }
}

test "a hyphen or ー after a digit converts back from the lossless style" {
  text = each("090-1234", "3ー")
  expect to_kana(lossless(text)) == text
}
