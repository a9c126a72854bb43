// Text that may run from right to left. A message's words go in an element of their own that has
// `dir="auto"`. A sender or a call sign is set apart, so that it can't reorder the words around it.
import unicode

pub view Name(name: Str) {
  <bdi>{without_isolates(name)}</bdi>
}

// This is for a name in plain text, which can't hold a Name.
pub fn isolated(name: Str) -> Text {
  // Nothing before Hebrew runs from the right, or changes the direction.
  if name.chars.all(c => c < '\u{590}') { return name }
  "\u{2068}{without_isolates(name)}\u{2069}"
}

// A pasted name may have half of a pair of isolates, which would undo the pair around it. Each
// becomes a word joiner, which is as invisible, so the count of words stays the same.
fn without_isolates(name: Str) -> Text {
  var text = ""
  for c in name.chars {
    text.push_char(if c is '\u{2066}'..='\u{2069}' { '\u{2060}' } else { c })
  }

  text
}

// Whether its first letter is in one of the blocks that Unicode keeps for such scripts.
pub fn runs_from_right(text: Str) -> Bool {
  for c in text.chars {
    if not unicode.is_letter(c) { continue }
    return c is '\u{590}'..='\u{8ff}' | '\u{fb1d}'..='\u{fdff}' | '\u{fe70}'..='\u{feff}'
      | '\u{10800}'..='\u{10fff}' | '\u{1e800}'..='\u{1efff}'
  }

  false
}

expect runs_from_right("20 \"שקים\" Ashby")
  and not runs_from_right("Ashby שקים")
  and not runs_from_right("20")
