fn texts_in(pasted: Str) -> List<List<Text>> {
  rows_of(pasted).map(row => row.map(cell => copy cell.text))
}

expect texts_in("a\t\r\n\nb") == [["a", ""], [""], ["b"]]
expect texts_in("\"a\n\"\"b\"\"\"\r\n\"c\" d") == [["a\n\"b\""], ["\"c\" d"]]
expect texts_in("\"\ta\t\"") == [["\"", "a", "\""]]
expect texts_in("\"\"\t\" \"\t\"\n\"") == [["\"\"", "\" \"", "\n"]]

expect rows_of("\"a\t\"\"\t-\t\"a\"\t ")[0].map(it => it.flaw)
  == [some(:stray_quote), some(:only_marks), some(:only_marks), none, none]

table Piece | text: Str {
  letter    | "é"
  formula   | "'="
  quote     | "\""
  tab       | "\t"
  newline   | "\n"
  carriage  | "\r"
}

fn text_of(pieces: [Piece]) -> Text { pieces.map(it => Text(it.text)).join("") }

test "quoted cells come back as they were, unless one has a tab" (cells: [[List<Piece>; 2]; 2]) {
  rows = cells.map(row => row.map(cell => "a" + text_of(cell.filter(it => it is not :tab))))
  expect texts_in(clipboard_text.write(rows)) == rows + [[""]]
}

test "whatever quotation marks there are, each tab starts a cell" (pieces: List<Piece>) {
  expect rows_of(text_of(pieces)).sum(row => row.size - 1) == pieces.count(it => it is :tab)
}
