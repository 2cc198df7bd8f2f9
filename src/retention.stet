// The retention schedule, which says how long each class of document has to be kept.
import csv
import time { Date }
import unicode
import ./sheet
import ./spelling { class_key }
import ./wording { shown }

pub type Period = days(Size) | months(Size) | forever

// Reads a period such as "90 days", "18 months", "7 years" or "forever".
fn parse_period(text: Str) -> Period? {
  key = unicode.name_key(text)
  match key.words().list() {
    ["forever"] => :forever
    [count, "day" | "days"] => :days(try parse_count(count))
    [count, "month" | "months"] => :months(try parse_count(count))
    [count, "year" | "years"] => :months(try Size.of(try parse_count(count) * 12))
    else => none
  }
}

fn parse_count(digits: Str) -> Size? { Size.of(try digits.parse_digits(10)) }

// Returns the last day on which a document has to be kept, or none if that day never comes.
pub fn Period.last_day(self, start: Date) -> Date? {
  match self {
    :days(count) => start.plus_days(count)
    :months(count) => start.plus_months(count)
    :forever => none
  }
}

pub fn Period.has_ended(self, start: Date, today: Date) -> Bool {
  // The whole period has gone by, and so has the day on which it ends.
  claim result == match self {
    :days(count) => today.day_number() - start.day_number() > count
    :months(count) => months_apart(start, today) > count
      or (months_apart(start, today) == count and today.day > start.day)
    :forever => false
  }

  @last_day(start) is some(last_day) and today > last_day
}

spec fn months_apart(from: Date, to: Date) -> Int {
  (to.year - from.year) * 12 + to.month - from.month
}

pub type Schedule { periods: Map<Text, Period> }
  // A hold lists names with semicolons, so it couldn't name such a class to save it.
  claim every class, _ in @periods { not class.contains(";") }

data Row { class: Text, keep: Text }
Row is csv.Csv

pub fn Schedule.parse(text: Str) -> Schedule {
  // Each class has the period of its own row, and a class with no row has none.
  claim if succeeds {
    any sheet.rows<Row>(_) returned rows {
      (every (_, row) in rows { result.period_of(row.class) == parse_period(row.keep) })
        and every class, _ in result.periods {
          any (_, row) in rows { class == unicode.name_key(row.class) }
        }
    }
  }

  var periods = Map<Text, Period>()
  rows = sheet.rows<Row>(text)
  for at, (line, row) in rows {
    invariant every (_, done) in rows[..at] {
      periods.has(unicode.name_key(done.class))
        and periods.get(unicode.name_key(done.class)) == parse_period(done.keep)
    }

    invariant every class, _ in periods {
      any (_, done) in rows { class == unicode.name_key(done.class) }
    }

    class = class_key(row.class)
    if class.is_empty() { fail sheet.mistake(line, "the class is blank") }
    if class.contains(";") { fail sheet.mistake(line, "a class can't have a semicolon") }
    if periods.has(class) {
      fail sheet.mistake(line, "class {shown(row.class)} is listed twice")
    }

    periods[class] = parse_period(row.keep)
      else fail sheet.mistake(line, "keep should be like 90 days, 18 months, 7 years or forever")
  }

  Schedule { periods }
}

pub fn Schedule.period_of(self, class: Str) -> Period? { @periods.get(class_key(class)) }
