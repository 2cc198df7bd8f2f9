fn day(text: Str) -> Date { Date.read(text) else panic("that's a date") }

fn has_ended(period: Str, start: Str, today: Str) -> Bool {
  (parse_period(period) else panic("that's a period")).has_ended(day(start), day(today))
}

test parse_period {
  "90 days"                   => :days(90)
  " 1 Month "                 => :months(1)
  "7 years"                   => :months(84)
  "Forever"                   => :forever
  "2 weeks"                   => none
  "7"                         => none
  ""                          => none
  "-1 days"                   => none
  "1.5 years"                 => none
  "7 years 6 months"          => none
  "9000000000000000000 years" => none
}

test has_ended {
  "7 years", "2020-01-06", "2027-01-06"     => false
  "7 years", "2020-01-06", "2027-01-07"     => true
  "1 year", "2024-02-29", "2025-02-28"      => false
  "1 year", "2024-02-29", "2025-03-01"      => true
  "0 days", "2027-01-06", "2027-01-06"      => false
  "30 days", "2026-12-06", "2027-01-06"     => true
  "1 day", "9999-12-31", "9999-12-31"       => false
  "99999 years", "2020-01-01", "9999-12-31" => false
  "forever", "0001-01-01", "9999-12-31"     => false
}

fn mistake_in(text: Str) -> Text {
  _ = Schedule.parse(text) catch e { return e.message }
  "none"
}

test "a class is found however it's capitalized" {
  schedule = Schedule.parse("class,keep,why\r\nMail,3 years,policy\r\n,,\r\n")
  expect schedule.period_of("mail ") == :months(36)
  expect schedule.period_of("deed") is none
}

test mistake_in {
  ""                                     => "line 1: there's no column named class"
  "class,keep\n,1 day"                   => "line 2: the class is blank"
  "class,keep\nmail,1 day\nMAIL,forever" => "line 3: class MAIL is listed twice"
  "class,keep\nmail,7"                   => "line 2: keep should be like 90 days, 18 months, 7 years or forever"
}
