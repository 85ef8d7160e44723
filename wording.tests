import zone
import ./clocks { End }
import ./days_of_month { month_days }
import ./reader
import ./samples { day, hour }
import ./search/shortest { shortest_schedule }

const plain = LineStyle { hours: :twenty_four, dates: :day_first, names: :short, shows_years: true }

test signed_offset {
  0       => "+0"
  -28_800 => "-8"
  19_800  => "+5:30"
  -2670   => "-0:44:30"
  3615    => "+1:00:15"
}

test length_phrase {
  3600 => "1 hour"
  1800 => "30 minutes"
  7261 => "2 hours 1 minute 1 second"
}

test end_day_mark {
  0  => ""
  1  => " (ends the next day)"
  3  => " (ends 3 days later)"
  -1 => " (ends the day before)"
  -2 => " (ends 2 days earlier)"
}

test "a twelve-hour clock calls midnight and noon 12" {
  times = ["00:00", "00:30", "11:59", "12:00", "13:05:09", "23:00"]
  expect times.map(text => LineStyle { ..plain, hours: :twelve }.time_of_day(hour(text)))
    == ["12:00 am", "12:30 am", "11:59 am", "12:00 pm", "1:05:09 pm", "11:00 pm"]
}

fn worded(style: LineStyle, dates: [Str]) -> Text {
  style.schedule(shortest_schedule(dates.map(text => day(text).day_number())))
}

test "a list of dates gives each year once" {
  dates = ["2027-12-21", "2027-12-26", "2028-01-03"]
  expect worded(plain, dates) == "Tue 21 Dec, Sun 26 Dec 2027 and Mon 3 Jan 2028"
  expect worded(LineStyle { ..plain, dates: :month_first, names: :full }, dates[..2])
    == "Tuesday December 21 and Sunday December 26, 2027"
  expect worded(LineStyle { ..plain, dates: :iso }, dates[..2])
    == "Tue 2027-12-21 and Sun 2027-12-26"
}

test "a run names the dates that it skips, and those that are outside it" {
  dates = ["2027-12-07", "2027-12-14", "2027-12-21", "2027-12-30", "2028-01-04"]
  expect worded(plain, dates)
    == "Tuesdays from 7 Dec 2027 to 4 Jan 2028 (but not 28 Dec 2027), plus Thu 30 Dec 2027"
}

test "the ends of a daily run have their weekdays" {
  expect worded(plain, ["2027-03-03", "2027-03-04", "2027-03-05"])
    == "daily from Wed 3 Mar to Fri 5 Mar 2027"
}

test rhythm_phrase {
  Rhythm { pattern: :weekly([2]), step: 14 }            => "every other Tuesday"
  Rhythm { pattern: :weekly([2]), step: 28 }            => "every 4 weeks on Tuesday"
  Rhythm { pattern: :weekly([6, 7]), step: 1 }          => "Saturdays and Sundays"
  Rhythm { pattern: :weekly([1, 3, 5]), step: 1 }       => "Mondays, Wednesdays and Fridays"
  Rhythm { pattern: :weekly([1, 2, 3, 4, 5]), step: 1 } => "Mondays to Fridays"
  Rhythm { pattern: :weekly([1, 2, 3, 4, 7]), step: 1 } => "Sundays to Thursdays"
}

test "a time's offset is shown in either style" {
  start = ClockTime { time: hour("01:30"), offset: -18_000 }
  slot = Slot { start, end: End { days_later: 0, clock: ClockTime { time: hour("02:30") } } }
  expect plain.slot(slot) == "01:30 UTC-5 to 02:30"
  expect LineStyle { ..plain, hours: :twelve }.slot(slot) == "1:30 am UTC-5 to 2:30 am"
}

test "every time of day is written as strftime writes it" {
  set_time_limit(120s)
  for seconds in 0..86_400 {
    moment = Moment.epoch() + 1s * seconds
    at = TimeOfDay.from_ms_since_midnight(1000 * seconds)
    rest = if seconds % 60 == 0 { "%M" } else { "%M:%S" }
    expect plain.time_of_day(at) == zone.format("%H:{rest}", moment)
    expect LineStyle { ..plain, hours: :twelve }.time_of_day(at)
      == zone.format("%-I:{rest} %P", moment)
  }
}

test "every date of a year is written as strftime writes it, with its weekday" {
  style = LineStyle { ..plain, dates: each(DateStyle.all), names: each(NameStyle.all) }
  (weekday, month) = if style.names is :short { ("%a", "%b") } else { ("%A", "%B") }
  pattern = match style.dates {
    :day_first => "{weekday} %-d {month} %Y"
    :month_first => "{weekday} {month} %-d, %Y"
    :iso => "{weekday} %F"
  }

  for year in ["0002", "0999", "1969", "2028", "9997"] {
    for date in day("{year}-01-01").through(day("{year}-12-31")) {
      expect style.date_list([date.day_number()], has_weekdays: true)
        == [zone.format(pattern, date.start_of_day())]
    }
  }
}

test "every offset and every shift of up to a day reads back" {
  set_time_limit(120s)
  for seconds in -86_400..=86_400 {
    expect reader.read_offset(signed_offset(seconds)) == 1s * seconds
    expect reader.read_remark(shift_mark(seconds)) == 1s * seconds
  }
}

test "every set of weekdays reads back from its phrase" {
  week: List<Weekday> = [1, 2, 3, 4, 5, 6, 7]
  for chosen in 1..128 {
    weekdays = week.filter(each => (chosen >> (each - 1)) % 2 == 1)
    (named, weeks) =
      reader.read_rhythm(rhythm_phrase(Rhythm { pattern: :weekly(weekdays), step: 1 }))
    expect named.sorted() == weekdays.map(each => Int(each)) and weeks == 1
  }
}

test "a rhythm of every few weeks reads back from its phrase" {
  weekday: Weekday = each(1..8)
  for weeks in 2..=60 {
    phrase = rhythm_phrase(Rhythm { pattern: :weekly([weekday]), step: 7 * weeks })
    expect reader.read_rhythm(phrase) == ([Int(weekday)], weeks)
  }
}

test months_phrase {
  1 => "monthly"
  2 => "every other month"
  3 => "every 3 months"
}

test month_day_phrase {
  :by_weekday(:on, :last, 5)               => "last Friday"
  :by_weekday(:on, :second_and_fourth, 5)  => "second and fourth Fridays"
  :by_weekday(:after, :first, 7)           => "Monday after the first Sunday"
  :by_weekday(:after, :first_and_third, 5) => "Saturdays after the first and third Fridays"
  :by_weekday(:before, :first, 1)          => "Sunday before the first Monday"
  :last_day                                => "last day"
}

test "the days of a month have their suffixes" {
  expect List.filled_by(28, at => month_day_phrase(:numbered(at + 1))).join(" ")
    == "1st 2nd 3rd 4th 5th 6th 7th 8th 9th 10th 11th 12th 13th 14th 15th 16th 17th 18th 19th "
      + "20th 21st 22nd 23rd 24th 25th 26th 27th 28th"
}

test "a run in every monthly rhythm reads back from its words" {
  set_time_limit(120s)
  dates = day("2027-01-01").through(day("2035-12-31")).map(date => date.day_number())
  for month_day in month_days {
    first = dates.first_where(each => month_day.has(each)) else panic("every month has one")
    for step in 1..=6 {
      rhythm = Rhythm { pattern: :monthly(month_day), step }
      days = rhythm.days_of(Run { first, last: dates[dates.size - 1] })
      runs: List<Run> = [Run { first, last: days[days.size - 1] }]
      text = plain.schedule(Schedule { rhythm, runs })
      expect reader.read_schedule(text).map(date => date.day_number()) == days
    }
  }
}

test "the caller's style applies to a monthly run's dates, and not to its pattern" {
  dates = ["2027-03-02", "2027-04-06", "2027-05-04"]
  expect worded(LineStyle { ..plain, dates: :month_first, names: :full }, dates)
    == "monthly on the first Tuesday from March 2 to May 4, 2027"
  expect worded(LineStyle { ..plain, dates: :iso }, ["2027-01-01", "2027-02-01", "2027-03-01"])
    == "monthly on the 1st from Fri 2027-01-01 to Mon 2027-03-01"
}
