// Comparing names as people read them. A page shows a run of spaces as one, so a clerk can't see
// what tells "Ward 1" from "Ward  1". package.stet has every other file compare names through this.
import unicode

// Names have the same key if they differ only in case, in spacing or in invisible marks.
pub fn key_of(name: Str) -> Text {
  var visible = ""
  for char in name.chars {
    if not unicode.is_default_ignorable(char) { visible.push_char(char) }
  }

  unicode.name_key(on_one_line(visible))
}

pub fn on_one_line(name: Str) -> Text { unicode.words(name).join(" ") }
