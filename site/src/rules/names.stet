// How names are compared today. Pasted text has odd spaces and invisible characters, and a name is
// saved with them, but they don't make it another name. flaws.stet keeps an older rule too.
import unicode

// Case counts in an object's name, since the group SO(3) isn't the algebra so(3).
pub fn object_key(name: Str) -> Text { unicode.nfc(as_read(name)) }

pub fn property_key(name: Str) -> Text { unicode.name_key(as_read(name)) }

pub fn has_nothing_to_see(name: Str) -> Bool { as_read(name).is_empty() }

// The invisible characters go first, so that the spaces on both sides of one make a single run.
fn as_read(name: Str) -> Text {
  visible = unicode.split_where(name, is_invisible).join("")
  unicode.words(visible).join(" ")
}

fn is_invisible(c: Char) -> Bool {
  unicode.is_default_ignorable(c) or (unicode.category(c) is :control and not c.is_space())
}
