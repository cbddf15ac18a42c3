// Writes one line of CSV. The csv library won't do, since it takes only UTF-8, and also quotes a
// cell that starts with a byte-order mark.

pub fn encode(cells: [List<u8>]) -> List<u8> {
  require not cells.is_empty()

  // Whatever the cells hold, a reader gets them back, and the row ends just where the line does.
  claim scan(result).cells == cells and scan(result).place == :ended

  var line = List<u8>()
  for i, cell in cells {
    invariant scan(line).cells == cells[..i] and scan(line).cell.is_empty()
    invariant scan(line).place == if i < cells.size { :start } else { :ended }

    add_cell(edit line, cell)
    line.push(if i + 1 < cells.size { ',' } else { '\n' })
  }

  line
}

fn add_cell(edit line: List<u8>, cell: [u8]) {
  proved require scan(line).place == :start and scan(line).cell.is_empty()

  claim scan(line).cells == scan(old line).cells and scan(line).cell == cell
  claim scan(line).place is :start | :plain | :after_quote

  is_quoted = cell.any(byte => byte is ',' | '"' | '\n' | '\r')
  if is_quoted { line.push('"') }
  for i, byte in cell {
    invariant scan(line).cells == scan(old line).cells and scan(line).cell == cell[..i]
    invariant if is_quoted {
      scan(line).place == :quoted
    } else {
      scan(line).place is :start | :plain
    }

    if byte == '"' { line.push('"') }
    line.push(byte)
  }

  if is_quoted { line.push('"') }
}

// The terms of the claims: a strict reader of one row of RFC 4180, which ends in a line feed.

pub type Place = start | plain | quoted | after_quote | ended | broken

// The cells that have ended, and what's been read of the next.
pub spec data Scan { cells: List<List<u8>>, cell: List<u8>, place: Place }

pub spec fn scan(line: [u8]) -> Scan {
  byte = line.last() else return Scan { cells: [], cell: [], place: :start }
  before = scan(line[..line.size - 1])
  match (before.place, byte) {
    (:ended | :broken, _) => Scan { ..before, place: :broken }
    (:quoted, '"') => Scan { ..before, place: :after_quote }
    (:quoted, _) | (:after_quote, '"') => Scan {
      ..before,
      cell: before.cell + [byte],
      place: :quoted,
    }
    (_, ',') => Scan { cells: before.cells + [before.cell], cell: [], place: :start }
    (_, '\n') => Scan { cells: before.cells + [before.cell], cell: [], place: :ended }
    (:start, '"') => Scan { ..before, place: :quoted }
    (:after_quote, _) | (_, '"' | '\r') => Scan { ..before, place: :broken }
    (:start | :plain, _) => Scan { ..before, cell: before.cell + [byte], place: :plain }
  }
}
