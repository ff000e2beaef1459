// Types its arguments one letter at a time, as a text box would, and then romanizes the kana in
// each style.
import kana { Converter, Style }

fn main() {
  words = Env.args().map(word => "{word}")
  letters = if words.is_empty() { "matchatoRA-MEN" } else { words.join(" ") }

  var converter = Converter.new(), text = ""
  for letter in letters.chars {
    progress = converter.feed("{letter}")
    text += progress.settled
    Console.print("{letter}  {text}[{progress.pending}]")
  }

  text += converter.finish().settled
  Console.print("\n{text}")
  for style in Style.all {
    Console.print("{style.name.pad_end(9)} {kana.romanize(text, style)}")
  }
}
