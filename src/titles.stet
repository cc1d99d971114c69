// What a series or a meeting can be called.
import system
import unicode

pub type Title = Text where is_title(it), "has to be one line that isn't blank"

pub fn is_title(text: Str) -> Bool {
  not text.is_blank() and not text.char_list().any(char => is_unacceptable(char))
}

// Control characters, line breaks and marks of direction would garble what's printed.
fn is_unacceptable(char: Char) -> Bool { char.is_unsafe_to_print() }

// Names the first character that a title can't have. An argument has a stand-in for each byte that
// isn't UTF-8, so this names what was really typed.
pub fn first_unacceptable(title: Str) -> Text? {
  (at, _) = try unicode.char_indices(title).first_where(((_, char)) => is_unacceptable(char))
  typed = system.raw_name_bytes(title[at..])
  match typed.decode_char(0) {
    some((char, _)) => "U+{Int(char).hex(4).upper_ascii()}"
    none => "the byte 0x{typed[0].hex(2).upper_ascii()}, which isn't UTF-8"
  }
}
