import csv

fn line_of(cells: [Text]) -> Text {
  encode(cells.map(cell => copy cell.bytes)).into_text() else panic("the cells were text")
}

expect line_of(["", "a", ""]) == ",a,\n"
expect line_of(["a,b", "\"", "c\nd", "\r"]) == "\"a,b\",\"\"\"\",\"c\nd\",\"\r\"\n"

test "no other cell is quoted or changed" {
  cell = each(" a ", "\t", "a;b", "'a'", "=1+1", "-20", "#", "\\.", "25 °C", "\u{feff}a")
  expect line_of([cell, cell]) == "{cell},{cell}\n"
}

table Piece | text: Str {
  letter    | "é"
  space     | " "
  comma     | ","
  quote     | "\""
  line_feed | "\n"
  carriage  | "\r"
}

test "another reader gets the same cells from appended lines" (pieces: [List<Piece>; 6]) {
  cells = pieces.map(cell => cell.map(piece => piece.text).join(""))
  expect csv.rows(line_of(cells).repeat(2), ',') == [cells, cells]
}
