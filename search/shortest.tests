import ../schedules { Rhythm, Run, daily }

// The numbers count days from Monday 1 March 2027, which is 1.
fn march(numbers: [Int]) -> List<DayNumber> { numbers.map(number => 20_877 + number) }

fn run(first: Int, last: Int, skipped: [Int] = []) -> Run {
  Run { first: 20_877 + first, last: 20_877 + last, skipped: march(skipped) }
}

const tuesdays = Rhythm { pattern: :weekly([2]), step: 1 }

test "two dates are listed, and three make a run" {
  expect shortest_schedule(march([2, 9])).others == march([2, 9])
  expect shortest_schedule(march([2, 9, 16])) == Schedule { rhythm: tuesdays, runs: [run(2, 16)] }
}

test "a short break is skipped, and a long one ends the run" {
  expect shortest_schedule(march([2, 9, 16, 37, 44])).runs == [run(2, 44, [23, 30])]
  expect shortest_schedule(march([2, 9, 16, 44, 51, 58])).runs == [run(2, 16), run(44, 58)]
}

test "a week that's moved to another day is skipped, and that day is listed" {
  expect shortest_schedule(march([2, 9, 18, 23, 30]))
    == Schedule { rhythm: tuesdays, runs: [run(2, 30, [16])], others: march([18]) }
}

test "it finds daily, thrice-weekly and fortnightly series" {
  expect shortest_schedule(march([3, 4, 5])).rhythm == daily
  expect shortest_schedule(march([1, 3, 5, 8, 10, 12])).rhythm
    == Rhythm { pattern: :weekly([1, 3, 5]), step: 1 }
  expect shortest_schedule(march([2, 16, 30, 44])).rhythm
    == Rhythm { pattern: :weekly([2]), step: 14 }
}

test "a fortnightly series that slips a week is two runs" {
  expect shortest_schedule(march([2, 16, 30, 51, 65, 79])).runs == [run(2, 30), run(51, 79)]
}

test "a few scattered days aren't dressed up as a rhythm" {
  expect shortest_schedule(march([1, 3, 5])).runs.is_empty()
}

test "a schedule has exactly the days that it describes" (gaps: List<u8>, stride: u8) {
  var days = march([1])
  for gap in gaps {
    days.push(days[days.size - 1] + (Int(gap) % 5 + 1) * (Int(stride) % 15 + 1))
  }

  schedule = shortest_schedule(days)
  found = schedule.runs.flat_map(each => schedule.rhythm.days_of(each)) + schedule.others
  expect found.sorted() == days
}

test "a run goes on past extra dates, a skipped step and a slip" {
  fortnightly = Rhythm { pattern: :weekly([2]), step: 14 }
  expect shortest_schedule(march([2, 16, 30, 37, 58]))
    == Schedule { rhythm: fortnightly, runs: [run(2, 58, [44])], others: march([37]) }
  expect shortest_schedule(march([2, 9, 16, 30, 44, 65, 79, 86, 93, 107]))
    == Schedule { rhythm: fortnightly, runs: [run(2, 44), run(65, 107)], others: march([9, 86]) }
}

test "a weekly series that skips one week isn't a fortnightly one with an extra" {
  expect shortest_schedule(march([2, 16, 23, 30]))
    == Schedule { rhythm: tuesdays, runs: [run(2, 30, [9])] }
}
