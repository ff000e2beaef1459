// Lemmas about a run of many characters through any conversion.

import ../kana { Conversion, advance, code_points, converted, held_after, settled_by }
import ../step { Held }

pub proof fn runs_join(conversion: Conversion, held: Held, first: [Char], second: [Char]) {
  spec between = held_after(conversion, held, first)

  claim held_after(conversion, held, first + second) == held_after(conversion, between, second)
  claim settled_by(conversion, held, first + second)
    == settled_by(conversion, held, first) + settled_by(conversion, between, second)

  if second.size > 0 {
    runs_join(conversion, held, first, second[..second.size - 1])
  }
}

pub proof fn one_step(conversion: Conversion, held: Held, char: Char) {
  claim held_after(conversion, held, [char]) == advance(conversion, held, char).held
  claim settled_by(conversion, held, [char]) == advance(conversion, held, char).settled
}

pub proof fn first_step(conversion: Conversion, held: Held, char: Char, rest: [Char]) {
  spec next = advance(conversion, held, char)

  claim converted(conversion, held, [char] + rest)
    == next.settled + converted(conversion, next.held, rest)

  runs_join(conversion, held, [char], rest)
}

pub proof fn same_code_points(a: [Char], b: [Char]) {
  require code_points(a) == code_points(b)

  claim a == b
}
