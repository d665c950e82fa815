// The texts that a user gives, each of which is printed as one field of a line.
import unicode

pub type Field = Text
  where is_field(it), "can't be empty, begin or end with a space, or hold a control character"

pub type Label = Field  // what a parcel is known by
pub type Name = Field   // an inspector's or a supervisor's
pub type Note = Field

// Only `add` is this strict, since a saved queue may have other labels that have to be taken out.
pub type NewLabel = Label where not it.chars.any(c => is_hidden(c))

// A tab or a line break would forge output, and a stray space would make one parcel look like two.
fn is_field(text: Str) -> Bool {
  not text.is_empty()
    and unicode.trim(text) == text
    and not text.chars.any(c => c.is_unsafe_to_print())
}

// With one of these, a label looks the same as another.
pub fn is_hidden(c: Char) -> Bool {
  unicode.is_default_ignorable(c) or (c.is_space() and c != ' ')
}
