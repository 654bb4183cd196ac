// The names of files and folders.
import unicode

pub const max_bytes = 255

pub type Name = Text
  where is_name(it),
    "must be 1 to 255 bytes, with no slash, control character or space at an end, and not . or .."

fn is_name(text: Str) -> Bool {
  1 <= text.size <= max_bytes
    and text != "."
    and text != ".."
    and unicode.trim(text).size == text.size
    and text.chars.all(char => char != '/' and char != '\\' and not char.is_unsafe_to_print())
}

// Two names clash if they have the same key, as "Café" and "CAFÉ" do, however the accent was typed.
pub fn key(name: Str) -> Text { unicode.name_key(name) }

// What the key of a name that contains `text` would contain. A key has no space at either end, so
// the slashes are there to keep the text's.
pub fn search_key(text: Str) -> Text { key("/{text}/").trim_prefix("/").trim_suffix("/") }

// A longer ending than this, with its dot, is part of the name and not a file type.
const max_extension_bytes = 32

// What to call a restored item whose name is taken: "a (restored).txt", "a (restored 2).txt" and
// so on. A long name is cut short to make room.
pub fn alternative(name: Name, attempt: Int, keeps_extension: Bool) -> Name {
  (stem, extension) = if keeps_extension { split_extension(name) } else { (name[..], "") }
  ending = if attempt == 1 { " (restored){extension}" } else { " (restored {attempt}){extension}" }
  Name.of("{stem.first_bytes(max_bytes - ending.size)}{ending}")
    else panic("the start of a name can take any such ending")
}

fn split_extension(name: Str) -> (Str, Str) {
  if name.find_last('.') is some(dot) and dot > 0 and name.size - dot <= max_extension_bytes {
    return (name[..dot], name[dot..])
  }

  (name, "")
}
