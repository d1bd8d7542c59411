// Splitting what's pasted from a spreadsheet into rows and cells.
import unicode
import extra/data_table/clipboard_text

pub fn rows_of(text: Str) -> List<List<Text>> {
  var rows = List<List<Text>>(), row = List<Text>(), rest = text
  loop {
    size = quoted_size(rest) else plain_size(rest)
    row.push(unquoted(rest[..size]))
    rest = rest[size..]
    if rest.strip_prefix("\t") is some(next_cell) {
      rest = next_cell
    } else {
      rows.push(replace(edit row, []))
      rest = rest.cut('\n').1 else return rows
    }
  }
}

// clipboard_text is given one cell at a time, because a quotation mark that's out of place makes it
// ignore the quoting of all that it's given.
fn unquoted(cell: Str) -> Text {
  inside = copy clipboard_text.read(cell)[0][0]

  // A spreadsheet doesn't quote a blank of one line, so "" is a ditto mark.
  if unicode.trim(inside).is_empty() and not cell.has('\n') { cell } else { inside }
}

const quote_or_tab = ascii_set("\"\t")

// The size of the first cell, if it's in quotation marks and those inside it are doubled. It can't
// have a tab, or two ditto marks would run the cells between them together.
fn quoted_size(text: Str) -> Int? {
  var rest = try text.strip_prefix("\"")
  loop {
    rest = try rest[try rest.find_in(quote_or_tab)..].strip_prefix("\"")
    rest = rest.strip_prefix("\"") else break
  }

  if plain_size(rest) == 0 { text.size - rest.size } else { none }
}

const tab_or_newline = ascii_set("\t\n")

fn plain_size(text: Str) -> Int {
  end = text.find_in(tab_or_newline) else return text.size
  if text[..end + 1].ends_with("\r\n") { end - 1 } else { end }
}

expect rows_of("a\t\r\n\nb") == [["a", ""], [""], ["b"]]
expect rows_of("\"a\n\"\"b\"\"\"\r\n\"c\" d") == [["a\n\"b\""], ["\"c\" d"]]
expect rows_of("\"\ta\t\"") == [["\"", "a", "\""]]
expect rows_of("\"\"\t\" \"\t\"\n\"") == [["\"\"", "\" \"", "\n"]]
