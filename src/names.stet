// The names of files and folders.
import unicode

pub const max_bytes = 255

pub type Name = Text
  where is_name(it),
    "must be 1 to 255 bytes, with no slash, control character or space at an end, and not . or .."

fn is_name(text: Str) -> Bool {
  1 <= text.size <= max_bytes
    and text != "."
    and text != ".."
    and unicode.trim(text).size == text.size
    and text.chars.all(char => char != '/' and char != '\\' and not char.is_unsafe_to_print())
}

// Two names clash if they have the same key, as "Café" and "CAFÉ" do, however the accent was typed.
pub fn key(name: Str) -> Text { unicode.name_key(name) }
