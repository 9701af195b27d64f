// Notices rows that two stray quotes have joined into one long cell, which is still valid CSV.
import csv
import time
import ./cleaning { tidy }
import ./stages { Event }

// Returns the line on which a cell of the reader's row starts, if that cell seems to hold rows.
pub fn suspect_line(reader: csv.Reader, separator: csv.Separator) -> Int? {
  var line = Int(reader.line)
  for cell in reader.row {
    if not cell.has('\n') and not cell.has('\r') { continue }
    pieces = cell.split_in(ascii_set(['\n', '\r', separator])).map(piece => tidy(piece))
    if pieces.any(piece => time.Date.read(piece) is not none)
        and pieces.any(piece => Event.read(piece) is not none) {
      return line
    }

    line += cell.count("\n")
  }

  none
}
