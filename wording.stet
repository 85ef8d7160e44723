// The caller's preferences, and the words for a line's dates and times.

import time { Date, DayNumber, TimeOfDay }
import zone { OffsetSeconds }
import ./clocks { ClockTime, Slot }
import ./days_of_month { DayOfMonth, MonthDay, Weeks }
import ./days_of_week { Weekday, weekday_after }
import ./outlines { Departure, Outline }
import ./schedules { Rhythm, Run, Schedule }
import ./years

pub type HourStyle = twenty_four | twelve
pub type DateStyle = day_first | month_first | iso
pub type NameStyle = short | full
pub type ZoneStyle = abbreviations | offsets | hidden

pub data Wording {
  title: Text = "",                   // The first line, unless it's empty.
  hours: HourStyle = :twenty_four,    // 14:00 or 2:00 pm
  dates: DateStyle = :day_first,      // 2 Mar 2027, Mar 2, 2027 or 2027-03-02
  names: NameStyle = :short,          // Tue 2 Mar or Tuesday 2 March
  zones: ZoneStyle = :abbreviations,  // Tokyo (JST), Tokyo (UTC+9) or Tokyo
  current_year: Int? = none,          // 2 Mar 2027, or 2 Mar if this is 2027
}

// How one line's dates and times are written. The year is settled for the whole line, so this has
// no current year that a row could go by.
data LineStyle { hours: HourStyle, dates: DateStyle, names: NameStyle, shows_years: Bool }

const weekday_names: [Str; 7] = [
  "Monday",
  "Tuesday",
  "Wednesday",
  "Thursday",
  "Friday",
  "Saturday",
  "Sunday",
]

// Returns "a", "a and b" or "a, b and c".
pub fn join_with_and(items: [Text]) -> Text {
  if items.size < 2 { return items.join("") }
  "{items[..items.size - 1].join(", ")} and {items[items.size - 1]}"
}

// Puts the title, if there is one, above the lines.
internal fn Wording.page(self, take lines: List<Text>) -> Text {
  if not @title.is_empty() { lines.insert(0, @title) }
  lines.join("\n")
}

// Returns the row that follows a line's places, and then an indented row for each exception.
internal fn Wording.times(self, outline: Outline) -> Text {
  shows_years = years.omitted_from(outline, @current_year) is none
  LineStyle { hours: @hours, dates: @dates, names: @names, shows_years }.rows(outline)
}

fn LineStyle.rows(self, outline: Outline) -> Text {
  var text = "{@schedule(outline.headline)} at {@slot(outline.usual)}"
  for departure in outline.departures { text.add("\n  {@departure(departure)}") }
  text
}

fn LineStyle.departure(self, departure: Departure) -> Text {
  times = @slot(departure.slot)
  replaced = departure.replaced else return "Also {@schedule(departure.dates)}: {times}"

  // The dates after "Except" are always the ones to cross out. In a daily series, the dates that
  // they move to may have a usual occurrence too.
  move = if replaced.shift.days_later == 0 {
    ""
  } else {
    "moved to {@schedule(departure.dates)} at "
  }

  crossed_out = @schedule(replaced.dates)
  "Except {crossed_out}: {move}{times}{shift_mark(replaced.shift.seconds_later)}"
}

fn shift_mark(seconds_later: Int) -> Text {
  if seconds_later == 0 { return "" }
  direction = if seconds_later > 0 { "later" } else { "earlier" }
  ", starting {length_phrase(seconds_later.abs())} {direction} than usual"
}

fn length_phrase(seconds: Int) -> Text {
  parts = [(seconds / 3600, "hour"), (seconds / 60 % 60, "minute"), (seconds % 60, "second")]
  parts
    .filter(((count, _)) => count > 0)
    .map(((count, unit)) => count.with_noun(unit, "{unit}s"))
    .join(" ")
}

// Returns a schedule's dates, as in "Tuesdays from 2 Mar to 20 Apr 2027, plus Thu 22 Apr 2027".
fn LineStyle.schedule(self, schedule: Schedule) -> Text {
  others = join_with_and(@date_list(schedule.others, has_weekdays: true))
  if schedule.runs.is_empty() { return others }

  // The rhythm's phrase may have given the weekday of all the runs' dates.
  has_weekdays = match schedule.rhythm.pattern {
    :weekly(weekdays) => weekdays.size > 1
    :monthly(month_day) => month_day is not :by_weekday(_, _, _)
  }

  runs = join_with_and(schedule.runs.map(run => @run(run, has_weekdays)))
  "{rhythm_phrase(schedule.rhythm)} {runs}{if others.is_empty() { "" } else { ", plus {others}" }}"
}

fn LineStyle.run(self, run: Run, has_weekdays: Bool) -> Text {
  span = "from {@date_list([run.first, run.last], has_weekdays).join(" to ")}"
  if run.skipped.is_empty() { return span }
  "{span} (but not {join_with_and(@date_list(run.skipped, has_weekdays))})"
}

fn rhythm_phrase(rhythm: Rhythm) -> Text {
  match rhythm.pattern {
    :weekly(weekdays) => weekly_phrase(weekdays, rhythm.step)
    :monthly(month_day) => "{months_phrase(rhythm.step)} on the {month_day_phrase(month_day)}"
  }
}

fn weekly_phrase(weekdays: [Weekday], step: Size) -> Text {
  if step == 14 { return "every other {weekday_name(weekdays[0])}" }
  if step > 1 {
    return "every {step / 7} weeks on {weekday_name(weekdays[0])}"
  }

  if weekdays.size == 7 { return "daily" }

  // An unbroken stretch may go around the end of the week, as Sunday to Thursday does.
  firsts = weekdays.filter(each => not weekdays.has(weekday_after(each, -1)))
  if weekdays.size > 2 and firsts is [first] {
    return "{weekday_name(first)}s to {weekday_name(weekday_after(first, weekdays.size - 1))}s"
  }

  join_with_and(weekdays.map(each => "{weekday_name(each)}s"))
}

fn months_phrase(step: Size) -> Text {
  match step {
    1 => "monthly"
    2 => "every other month"
    else => "every {step} months"
  }
}

// Returns what follows "on the", such as "15th" or "Wednesday after the first Tuesday".
fn month_day_phrase(month_day: MonthDay) -> Text {
  match month_day {
    :by_weekday(side, weeks, named) => {
      plural = if weeks.is_pair() { "s" } else { "" }
      base = "{weeks_phrase(weeks)} {weekday_name(named)}{plural}"
      actual = "{weekday_name(weekday_after(named, side.days_later))}{plural}"
      match side {
        :on => base
        :after => "{actual} after the {base}"
        :before => "{actual} before the {base}"
      }
    }
    :numbered(number) => "{number}{ordinal_suffix(number)}"
    :last_day => "last day"
  }
}

table weeks_phrase(weeks: Weeks) -> Str {
  :last              => "last"
  :first             => "first"
  :second            => "second"
  :third             => "third"
  :fourth            => "fourth"
  :first_and_third   => "first and third"
  :second_and_fourth => "second and fourth"
}

table ordinal_suffix(number: DayOfMonth) -> Str {
  1 or 21 => "st"
  2 or 22 => "nd"
  3 or 23 => "rd"
  else    => "th"
}

fn weekday_name(weekday: Weekday) -> Str { weekday_names[weekday - 1] }

// Of the dates in one year, only the last is given the year.
fn LineStyle.date_list(self, days: [DayNumber], has_weekdays: Bool) -> List<Text> {
  dates = days.map(day => Date.from_day_number(day))
  List.filled_by(dates.size, at => {
    year = dates[at].year
    date = @date(dates[at], has_year: @shows_years and dates.get(at + 1)?.year != year)
    if has_weekdays { "{@name(weekday_name(dates[at].weekday()))} {date}" } else { date }
  })
}

fn LineStyle.date(self, date: Date, has_year: Bool) -> Text {
  month = @name(time.month_names[date.month - 1])
  year = date.year.zero_pad(4)
  match @dates {
    :day_first => if has_year { "{date.day} {month} {year}" } else { "{date.day} {month}" }
    :month_first => if has_year { "{month} {date.day}, {year}" } else { "{month} {date.day}" }
    :iso => "{date}"
  }
}

fn LineStyle.name(self, full: Str) -> Text {
  match @names {
    :short => full.first_bytes(3)
    :full => full
  }
}

// Returns a slot's times, as in "23:00–00:30 (ends the next day)".
fn LineStyle.slot(self, slot: Slot) -> Text {
  end = slot.end else return @clock(slot.start)

  // A dash after an offset would look like part of it.
  link = if slot.start.offset is none and end.clock.offset is none { "–" } else { " to " }
  "{@clock(slot.start)}{link}{@clock(end.clock)}{end_day_mark(end.days_later)}"
}

fn end_day_mark(days_later: Int) -> Text {
  match days_later {
    0 => ""
    1 => " (ends the next day)"
    -1 => " (ends the day before)"
    else => " (ends {days_later.abs()} days {if days_later > 0 { "later" } else { "earlier" }})"
  }
}

fn LineStyle.clock(self, clock: ClockTime) -> Text {
  offset = clock.offset else return @time_of_day(clock.time)
  "{@time_of_day(clock.time)} UTC{signed_offset(offset)}"
}

fn LineStyle.time_of_day(self, at: TimeOfDay) -> Text {
  rest = minutes_and_seconds(at.minute, at.second)
  match @hours {
    :twenty_four => "{at.hour.zero_pad(2)}{rest}"
    :twelve => "{(at.hour + 11) % 12 + 1}{rest} {if at.hour < 12 { "am" } else { "pm" }}"
  }
}

// Returns what follows "UTC", such as "+0", "-8" or "+5:30".
pub fn signed_offset(offset: OffsetSeconds) -> Text {
  seconds = offset.abs()
  rest = if seconds % 3600 == 0 { "" } else { minutes_and_seconds(seconds / 60 % 60, seconds % 60) }
  "{if offset < 0 { "-" } else { "+" }}{seconds / 3600}{rest}"
}

fn minutes_and_seconds(minutes: Int, seconds: Int) -> Text {
  if seconds == 0 { return ":{minutes.zero_pad(2)}" }
  ":{minutes.zero_pad(2)}:{seconds.zero_pad(2)}"
}
