// Runs about a megabyte through each conversion. One that took quadratic time wouldn't finish.
import kana

const repeats = 50_000

data WrongAnswer { conversion: Text }

fn check(name: Str, conversion: kana.Conversion, piece: Str, expected: Str) {
  if kana.convert(conversion, piece.repeat(repeats)) != expected.repeat(repeats) {
    fail WrongAnswer { conversion: name }
  }
}

fn main() {
  check(
    "typing",
    :to_kana(:by_case),
    "kin'youni RA-MEN to matcha ",
    "きんように ラーメン と まっちゃ ",
  )
  check("a run of n", :to_kana(:by_case), "nnnnnnnnnnnnnnnnnnnn", "んんんんんんんんんん")
  check("marks", :to_kana(:by_case), "hai,1,000.5en desu.e?", "はい、1,000.5えん です。え？")
  check("slips", :to_kana(:by_case), "ksjxtshknb 090-1234 ", "ksjxtshkんb 090-1234 ")
  check("marks for readers", :romanize(:hepburn), "はい、3。ｿｳ｡え？", "hai,3.sō.e?")
  check("lossless marks", :romanize(:lossless), "はい、3。3.5!え？", `hai,3。3.5\!e?`)
  check("hepburn", :romanize(:hepburn), "きんようにラーメン ", "kin'yōnirāmen ")
  check("passport", :romanize(:passport), "このオレンジ ミェ よこお ", "konoorenji mye yokoo ")
  check("a run of っ", :romanize(:hepburn), "っっっっっっっ", "'''''''")
  check("lossless", :romanize(:lossless), "きんようにラーメン ", "kin'youniRA-MEN ")
  check("hiragana", :to_hiragana, "ラーメンと抹茶", "らーめんと抹茶")
  check("katakana", :to_katakana, "らーめんと抹茶", "ラーメント抹茶")
  check("widening", :widen, "ｶﾞｲﾄﾞﾌﾞｯｸ", "ガイドブック")
}
