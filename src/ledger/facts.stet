// The things that the coordinator records.
pub module

import unicode

// One line that's safe to print.
pub type Label = Text where is_label(it), "has to be one line of text, and can't be blank"

fn is_label(text: Str) -> Bool {
  not unicode.trim(text).is_empty() and not text.chars.any(char => char.is_unsafe_to_print())
}

// A laboratory's name.
pub type Lab = Label
