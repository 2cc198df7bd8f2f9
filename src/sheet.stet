// Reads the department's CSV files.
import csv

// What's wrong with a file. The caller adds the file's name.
pub data Mistake { message: Text }

pub fn mistake(line: Int, message: Str) -> Mistake { Mistake { message: "line {line}: {message}" } }

// Returns each row with its line number. Other columns are ignored.
pub fn rows<T: csv.Csv + Owned>(text: Str) -> List<(Int, T)> {
  {
    var reader = csv.named_reader(text, ',')

    // An empty or misspelled holds file mustn't pass for one with no holds.
    for column in csv.column_names<T>() {
      if not reader.names.has(column) { fail mistake(1, "there's no column named {column}") }
    }

    var found = List<(Int, T)>()
    while reader.next() {
      if reader.row.all(cell => cell.is_empty()) { continue }
      found.push((reader.line, reader.decode<T>()))
    }

    found
  } catch e {
    fail match e {
      Mistake(known) => known
      csv.ParseError(cause) => Mistake { message: "{cause}" }
      csv.RecordError(cause) => Mistake { message: "{cause}" }
    }
  }
}
