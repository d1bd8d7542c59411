table Piece | text: Str {
  letter    | "é"
  formula   | "'="
  quote     | "\""
  tab       | "\t"
  newline   | "\n"
  carriage  | "\r"
}

fn text_of(pieces: [Piece]) -> Text { pieces.map(it => Text(it.text)).join("") }

test "quoted cells come back as they were, unless one has a tab" (cells: [[List<Piece>; 2]; 2]) {
  rows = cells.map(row => row.map(cell => "a" + text_of(cell.filter(it => it is not :tab))))
  expect rows_of(clipboard_text.write(rows)) == rows + [[""]]
}

test "whatever quotation marks there are, each tab starts a cell" (pieces: List<Piece>) {
  expect rows_of(text_of(pieces)).sum(row => row.size - 1) == pieces.count(it => it is :tab)
}
