import ../clocks { ClockTime, Slot }
import ../outlines { Outline }
import ../samples { day, hour }
import ../schedules { Rhythm, Run, daily }
import ../wording { Wording }

// The numbers count days from Monday 1 March 2027, which is 1.
fn march(numbers: [Int]) -> List<DayNumber> { numbers.map(number => 20_877 + number) }

fn run(first: Int, last: Int, skipped: [Int] = []) -> Run {
  Run { first: 20_877 + first, last: 20_877 + last, skipped: march(skipped) }
}

const tuesdays = Rhythm { pattern: :weekly([2]), step: 1 }

test "two dates are listed, and three make a run" {
  expect shortest_schedule(march([2, 9])).others == march([2, 9])
  expect shortest_schedule(march([2, 9, 16])) == Schedule { rhythm: tuesdays, runs: [run(2, 16)] }
}

test "a short break is skipped, and a long one ends the run" {
  expect shortest_schedule(march([2, 9, 16, 37, 44])).runs == [run(2, 44, [23, 30])]
  expect shortest_schedule(march([2, 9, 16, 44, 51, 58])).runs == [run(2, 16), run(44, 58)]
}

test "a week that's moved to another day is skipped, and that day is listed" {
  expect shortest_schedule(march([2, 9, 18, 23, 30]))
    == Schedule { rhythm: tuesdays, runs: [run(2, 30, [16])], others: march([18]) }
}

test "it finds daily, thrice-weekly and fortnightly series" {
  expect shortest_schedule(march([3, 4, 5])).rhythm == daily
  expect shortest_schedule(march([1, 3, 5, 8, 10, 12])).rhythm
    == Rhythm { pattern: :weekly([1, 3, 5]), step: 1 }
  expect shortest_schedule(march([2, 16, 30, 44])).rhythm
    == Rhythm { pattern: :weekly([2]), step: 14 }
}

test "a fortnightly series that slips a week is two runs" {
  expect shortest_schedule(march([2, 16, 30, 51, 65, 79])).runs == [run(2, 30), run(51, 79)]
}

test "a few scattered days aren't dressed up as a rhythm" {
  expect shortest_schedule(march([1, 3, 5])).runs.is_empty()
}

test "a schedule has exactly the days that it describes" (gaps: List<u8>, stride: u8) {
  var days = march([1])
  for gap in gaps {
    days.push(days[days.size - 1] + (Int(gap) % 5 + 1) * (Int(stride) % 15 + 1))
  }

  schedule = shortest_schedule(days)
  found = schedule.runs.flat_map(each => schedule.rhythm.days_of(each)) + schedule.others
  expect found.sorted() == days
}

test "a run goes on past extra dates, a skipped step and a slip" {
  fortnightly = Rhythm { pattern: :weekly([2]), step: 14 }
  expect shortest_schedule(march([2, 16, 30, 37, 58]))
    == Schedule { rhythm: fortnightly, runs: [run(2, 58, [44])], others: march([37]) }
  expect shortest_schedule(march([2, 9, 16, 30, 44, 65, 79, 86, 93, 107]))
    == Schedule { rhythm: fortnightly, runs: [run(2, 44), run(65, 107)], others: march([9, 86]) }
}

test "a weekly series that skips one week isn't a fortnightly one with an extra" {
  expect shortest_schedule(march([2, 16, 23, 30]))
    == Schedule { rhythm: tuesdays, runs: [run(2, 30, [9])] }
}

// Returns the words for the shortest schedule, since they're the plainest way to say which it is.
fn worded(dates: [Str]) -> Text {
  headline = shortest_schedule(dates.map(text => day(text).day_number()))
  usual = Slot { start: ClockTime { time: hour("10:00") }, end: none }
  Wording {}.times(Outline { headline, usual, departures: [] }).trim_suffix(" at 10:00")
}

// The dates are months and days of 2027.
fn worded_in_2027(dates: Str) -> Text {
  whole_dates = dates.words().map(text => "2027-{text}")
  worded(whole_dates.map(text => text[..]))
}

test worded_in_2027 {
  "01-15 02-15"             => "Fri 15 Jan and Mon 15 Feb 2027"
  "01-15 02-15 03-15"       => "monthly on the 15th from Fri 15 Jan to Mon 15 Mar 2027"
  "01-31 03-31 05-31"       => "every other month on the last day from Sun 31 Jan to Mon 31 May 2027"
  "03-29 04-29 05-29"       => "Mon 29 Mar, Thu 29 Apr and Sat 29 May 2027"
  "01-15 02-15 03-15 06-15" => "Fri 15 Jan, Mon 15 Feb, Mon 15 Mar and Tue 15 Jun 2027"
}

test "a monthly run skips two dates in a row, and three end it" {
  expect worded_in_2027("01-15 02-15 03-15 06-15 07-15 08-15")
    == "monthly on the 15th from Fri 15 Jan to Sun 15 Aug 2027 (but not Thu 15 Apr and Sat 15 May 2027)"
  expect worded_in_2027("01-05 02-02 03-02 04-06 08-03 09-07 10-05")
    == "monthly on the first Tuesday from 5 Jan to 6 Apr 2027 and from 3 Aug to 5 Oct 2027"
}

test "a monthly run that's no shorter only replaces a step of 4 weeks or more" {
  expect worded_in_2027("01-05 02-02 03-02")
    == "monthly on the first Tuesday from 5 Jan to 2 Mar 2027"
  expect worded_in_2027("01-07 01-21 02-04") == "every other Thursday from 7 Jan to 4 Feb 2027"
  expect worded_in_2027("01-05 02-02 03-02 03-30")
    == "every 4 weeks on Tuesday from 5 Jan to 30 Mar 2027"
}

test "a tie goes to the lower form, then the shorter step, and then the last weekday" {
  expect worded_in_2027("01-15 02-15 03-15 04-06 07-06 10-05")
    == "every 3 months on the first Tuesday from 6 Apr to 5 Oct 2027, plus Fri 15 Jan, Mon 15 Feb and Mon 15 Mar 2027"
  expect worded_in_2027("01-15 03-15 05-15 08-15 11-15")
    == "every other month on the 15th from Fri 15 Jan to Sat 15 May 2027, plus Sun 15 Aug and Mon 15 Nov 2027"
  expect worded_in_2027("02-26 05-28 08-27")
    == "every 3 months on the last Friday from 26 Feb to 27 Aug 2027"
}

test "an extra date on the pattern's day, in a month between its steps, doesn't end a run" {
  expect worded_in_2027("01-05 03-02 05-04 06-01 07-06")
    == "every other month on the first Tuesday from 5 Jan to 6 Jul 2027, plus Tue 1 Jun 2027"
  expect worded_in_2027("01-15 04-15 05-15 07-15 10-15")
    == "every 3 months on the 15th from Fri 15 Jan to Fri 15 Oct 2027, plus Sat 15 May 2027"
}

test "a series in every other month that slips a month is two runs" {
  expect worded_in_2027("01-15 03-15 05-15 08-15 10-15 12-15")
    == "every other month on the 15th from Fri 15 Jan to Sat 15 May 2027 and from Sun 15 Aug to Wed 15 Dec 2027"
}

test "months go up to six at a step" {
  expect worded(["2027-01-15", "2027-07-15", "2028-01-15"])
    == "every 6 months on the 15th from Fri 15 Jan 2027 to Sat 15 Jan 2028"
  expect worded(["2027-01-15", "2027-08-15", "2028-03-15"])
    == "Fri 15 Jan, Sun 15 Aug 2027 and Wed 15 Mar 2028"
}
