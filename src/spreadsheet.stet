// Splitting what's pasted from a spreadsheet into rows and cells. All that's done about quotation
// marks is here.
import unicode
import extra/data_table/clipboard_text

pub data Cell { text: Text, flaw: Flaw? }

// Why a cell may not mean what it says. One with a stray quotation mark may be what's left of a
// quoted cell that has been cut in half. One of only marks may be a ditto mark, or a dash for
// "none".
pub type Flaw = stray_quote | only_marks

pub fn rows_of(text: Str) -> List<List<Cell>> {
  var rows = List<List<Cell>>(), row = List<Cell>(), rest = text
  loop {
    size = quoted_size(rest) else plain_size(rest)
    row.push(read_cell(rest[..size]))
    rest = rest[size..]
    if rest.strip_prefix("\t") is some(next_cell) {
      rest = next_cell
    } else {
      rows.push(replace(edit row, []))
      rest = rest.cut('\n').1 else return rows
    }
  }
}

// ## Where a cell ends

const quote_or_tab = ascii_set("\"\t")

// The size of the first cell, if it's in quotation marks and those inside it are doubled. It can't
// have a tab, or two ditto marks would run the cells between them together.
fn quoted_size(text: Str) -> Int? {
  var rest = try text.strip_prefix("\"")
  loop {
    rest = try rest[try rest.find_in(quote_or_tab)..].strip_prefix("\"")
    rest = rest.strip_prefix("\"") else break
  }

  if plain_size(rest) == 0 { text.size - rest.size } else { none }
}

const tab_or_newline = ascii_set("\t\n")

fn plain_size(text: Str) -> Int {
  end = text.find_in(tab_or_newline) else return text.size
  if text[..end + 1].ends_with("\r\n") { end - 1 } else { end }
}

// ## What a cell says

fn read_cell(pasted: Str) -> Cell {
  // clipboard_text is given one cell at a time, because a quotation mark that's out of place makes
  // it ignore the quoting of all that it's given.
  inside = copy clipboard_text.read(pasted)[0][0]

  // A spreadsheet doesn't quote a blank of one line, so the marks in "" are the cell's own text.
  text: Text = if unicode.trim(inside).is_empty() and not pasted.has('\n') {
    pasted
  } else {
    inside
  }

  Cell { flaw: flaw_in(text), text }
}

fn flaw_in(text: Str) -> Flaw? {
  if text.starts_with("\"") and text.count("\"") % 2 == 1 { return :stray_quote }
  if unicode.trim(text).is_empty() or text.chars.any(char => is_letter_or_digit(char)) {
    return none
  }

  :only_marks
}

// Unicode's letters include some that look like a ditto mark, and some that can't be seen.
fn is_letter_or_digit(char: Char) -> Bool {
  match unicode.category(char) {
    :modifier_letter => false
    :decimal_number | :letter_number | :other_number => true
    else => unicode.is_letter(char) and not unicode.is_default_ignorable(char)
  }
}
