// What a new statement or title has to have in it.
import unicode

// Whether the text has a letter, number, punctuation mark or symbol that isn't meant to be
// invisible.
pub fn shows_something(text: Str) -> Bool {
  text.chars.any(c => {
    unicode.category(c).label[0] is 'L' | 'N' | 'P' | 'S' and not unicode.is_default_ignorable(c)
  })
}
