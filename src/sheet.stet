// Reads the department's CSV files.
import csv
import unicode
import ./wording { shown }

// What's wrong with a file. The caller adds the file's name.
pub data Mistake { message: Text }

pub fn mistake(line: Int, message: Str) -> Mistake { Mistake { message: "line {line}: {message}" } }

// Returns each row with its line number. Other columns are ignored.
pub fn rows<T: csv.Csv + Owned>(text: Str) -> List<(Int, T)> {
  {
    var reader = read_header<T>(text), found = List<(Int, T)>()
    while reader.next() {
      if reader.row.all(cell => cell.is_empty()) { continue }
      found.push((reader.line, reader.decode<T>()))
    }

    found
  } catch e {
    fail match e {
      Mistake(known) => known
      csv.ParseError(cause) => Mistake { message: "{cause}" }
      csv.RecordError(cause) => Mistake { message: "{cause}" }
    }
  }
}

// Refuses what `rows` would ignore, though it looks like part of a row: a cell with no heading, or
// a heading that shows that a row has been run on to the header.
pub fn check_no_slips<T: csv.Csv>(text: Str, belongs_in_row: fn(Str) -> Bool) {
  {
    var reader = read_header<T>(text)
    if reader.names.first_where(heading => belongs_in_row(heading)) is some(heading) {
      fail mistake(reader.line, "{shown(heading)} can't be a heading. Is a newline missing?")
    }

    while reader.next() {
      for column, cell in reader.row {
        if is_blank(reader.names[column]) and not is_blank(cell) {
          fail mistake(reader.line, "{shown(cell)} is in a column with no heading")
        }
      }
    }
  } catch csv.ParseError(cause) {
    fail Mistake { message: "{cause}" }
  }
}

fn is_blank(cell: Str) -> Bool { unicode.trim(cell).is_empty() }

// An empty or misspelled holds file mustn't pass for one with no holds.
fn read_header<T: csv.Csv>(text: Str) -> csv.Reader {
  reader = csv.named_reader(text, ',')
  for column in csv.column_names<T>() {
    if not reader.names.has(column) { fail mistake(1, "there's no column named {column}") }
  }

  reader
}
