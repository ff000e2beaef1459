# kana

A Stet package that converts romanized Japanese to kana as it's typed, and romanizes kana.
