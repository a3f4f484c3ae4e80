// Reads the text of a file, which a member may have written by hand.
import json
import ./notebook { Notebook }

pub type Unreadable = not_a_catalog | unknown_field(Text)

pub fn read_notebook(text: Str) -> Notebook fails Unreadable {
  json.decode<Notebook>(text) catch _ { fail Unreadable.not_a_catalog }
}
