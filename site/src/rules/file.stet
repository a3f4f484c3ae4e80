// Reads the text of a file, which a member may have written by hand.
import json
import ./notebook { Notebook }

pub type Unreadable = not_a_catalog | unknown_field(Text)

// `json.decode` skips a field that it doesn't know, and `decode_strict` refuses more than that,
// such as a null for an empty note. So the fields are checked first.
pub fn read_notebook(text: Str) -> Notebook fails Unreadable {
  document = json.parse(text) catch _ { fail Unreadable.not_a_catalog }
  top = document.root()

  // Some other program's file has no one field to correct.
  if ["properties", "theorems", "objects"].all(name => top.get(name) is none) {
    fail Unreadable.not_a_catalog
  }

  if find_unknown_field(top, "") is some(name) { fail Unreadable.unknown_field(name) }
  json.decode<Notebook>(text) catch _ { fail Unreadable.not_a_catalog }
}

// `holder` is the field that the value is in, or "" at the top of the file.
fn find_unknown_field(value: json.Node, holder: Str) -> Text? {
  for item in value.as_list() else json.no_items {
    if find_unknown_field(item, holder) is some(name) { return name }
  }

  for member in value.as_object() else json.no_members {
    if not is_known(holder, member.name) { return member.name }
    if find_unknown_field(member.value, member.name) is some(name) { return name }
  }

  none
}

table is_known(holder: Str, field: Str) -> Bool {
  ""           | "title" or "properties" or "theorems" or "objects" or "pinned" => true
  ""           | "last_property" or "last_theorem" or "last_object" => true
  "properties" | "name" or "description"              => true
  "theorems"   | "premises" or "conclusion" or "note" => true
  "objects"    | "name" or "description" or "entries" => true
  "entries"    | "fact" or "note"                     => true
  "fact"       | "property" or "holds"                => true
  "pinned"     | "has" or "lacks"                     => true
  _            | _                                    => false
}
