// The four keys that stand for Japanese punctuation marks.

// Returns none for any key but the four.
pub table mark_for(key: Char) -> Char? {
  '.'  => '。'
  ','  => '、'
  '?'  => '？'
  '!'  => '！'
  else => none
}

// Returns none for any character but the four marks. Their half-width forms aren't among them.
pub table key_for(mark: Char) -> Char? {
  '。' => '.'
  '、' => ','
  '？' => '?'
  '！' => '!'
  else => none
}
