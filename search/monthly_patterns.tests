import random

test "a tally is true of the runs that are then made" (seed: u64, month_day: MonthDay) {
  var rng = random.new(seed)
  rarity = 2 + rng.below(4)
  five_years: List<DayNumber> = List.filled_by(1826, at => 20_819 + at)
  days = five_years.filter(day => month_day.has(day) and rng.below(rarity) > 0)
  usual_days = Set.of(days.filter(_ => rng.below(2) == 0))
  near_usual_time = Set.of(days.filter(day => not usual_days.has(day) and rng.below(2) == 0))
  candidates = Candidates { days, usual_days, near_usual_time }

  for choice in choices_for(month_day) {
    rhythm = Rhythm { pattern: :monthly(month_day), step: choice.step }
    var made = fit(days, rhythm, choice.extras_between_steps(days)).trimmed_to(usual_days)
    made.others.clear()
    expect choice.tally(beats_of(month_day, candidates)) == Tally {
      printed: made.dates_printed(),
      usual_days: made.days().count(day => usual_days.has(day)),
      near_usual_time: made.days().count(day => near_usual_time.has(day)),
    }
  }
}
