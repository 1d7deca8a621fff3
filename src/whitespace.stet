// Removes the whitespace around an id, a time, a label or a column's name.
//
// Whitespace is what `Str.is_blank` says it is, so it includes byte-order marks and zero-width
// spaces. Nobody can see those, and they'd make one entity into two.

pub fn trim(text: Str) -> Str {
  claim utf8_chars(result) == without_blank_end(without_blank_start(utf8_chars(text)))
  claim result.size <= text.size

  trim_end(trim_start(text))
}

fn trim_start(text: Str) -> Str {
  claim utf8_chars(result) == without_blank_start(utf8_chars(text))

  var kept = text, rest = text
  while rest.next_char() is some(char) and is_whitespace(char) {
    invariant rest == kept
      and without_blank_start(utf8_chars(kept)) == without_blank_start(utf8_chars(text))

    kept = rest
  }

  kept
}

fn trim_end(text: Str) -> Str {
  claim utf8_chars(result) == without_blank_end(utf8_chars(text))

  var kept = text, rest = text
  while rest.next_back() is some(char) and is_whitespace(char) {
    invariant rest == kept
      and without_blank_end(utf8_chars(kept)) == without_blank_end(utf8_chars(text))

    proof utf8_chars_cut(kept, rest.size)
    kept = rest
  }

  proof utf8_chars_cut(kept, rest.size)
  kept
}

fn is_whitespace(char: Char) -> Bool {
  claim result == is_blank_char(Int(char))

  char.is_space() or char is '\u{200b}'..='\u{200d}' | '\u{2060}' | '\u{feff}'
}

// The rest defines the terms that the claims use. They see a text as its code points.

spec fn without_blank_start(chars: [Int]) -> [Int] {
  if chars.first() is some(n) and is_blank_char(n) {
    without_blank_start(chars[1..])
  } else {
    chars
  }
}

spec fn without_blank_end(chars: [Int]) -> [Int] {
  if chars.last() is some(n) and is_blank_char(n) {
    without_blank_end(chars[..chars.size - 1])
  } else {
    chars
  }
}
