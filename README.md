# manyplaces
This Stet package writes an invitation that makes sense in several time zones. You give it the times of an event or a series, and the places where its readers are. It returns a short announcement that tells each place its own dates and times, and points out the weeks in which a clock change moves the call.

## Using it
Add this folder to your program with `stet add DIR local/manyplaces`. Then pass `announce` the occurrences and the places. This program announces a weekly call at 10:00 in New York, in the weeks when America and then Europe change their clocks. To try it, make a program with `stet new . tool empty` in an empty folder, add the package, save this as src/main.stet and type `stet run`.

```stet
import local/manyplaces { Occurrence, Place, Wording, announce }
import time { Date }
import tzdata
import zone

fn city(name: Str, zone_name: Str) -> Place {
  Place { name, zone: tzdata.load(zone_name) else panic("the tz database has this zone") }
}

fn main() {
  new_york = city("New York", "America/New_York")
  tuesdays_at_ten = zone.parse_cron("0 10 * * tue")
  var start = Date { year: 2027, month: 3, day: 1 }.start_of_day(), calls = List<Occurrence>()
  for _ in 0..8 {
    start = tuesdays_at_ten.next(new_york.zone, start) else panic("there's always another Tuesday")
    calls.push(Occurrence { start, end: start + 1h })
  }

  places = [
    new_york,
    city("Toronto", "America/Toronto"),
    city("London", "Europe/London"),
    city("Lisbon", "Europe/Lisbon"),
    city("Tokyo", "Asia/Tokyo"),
  ]

  Console.print(announce(calls, places, Wording { title: "Design review" }))
}
```

It prints:

    Design review
    New York and Toronto (EST/EDT, UTC-5/-4): Tuesdays from 2 Mar to 20 Apr 2027 at 10:00–11:00
    London (GMT/BST, UTC+0/+1); Lisbon (WET/WEST, UTC+0/+1): Tuesdays from 2 Mar to 20 Apr 2027 at 15:00–16:00
      Except Tue 16 Mar and Tue 23 Mar 2027: 14:00–15:00, starting 1 hour earlier than usual
    Tokyo (JST): Tuesdays from 2 Mar to 20 Apr 2027 at 23:00–00:00 (ends the next day)
      Except Tue 2 Mar and Tue 9 Mar 2027: moved to Wed 3 Mar and Wed 10 Mar 2027 at 00:00–01:00, starting 1 hour later than usual

An occurrence's `end` can be left out. The package reads no clock and no file. To supply a place's offset changes yourself, make its zone with `Zone.from_changes`, as demo/main.stet does.

## Reading an announcement
Places whose clocks agree share a *line*, and each has a *label* that gives its zone. A line begins with a *headline*, which gives the dates and the usual time. Indented *rows* may follow. The dates after `Except` are the headline's, at another time, and those after `Also` come as well as the headline's.

Regular dates are given as a *run*, such as "Tuesdays from 2 Mar to 20 Apr". A run names any dates that it skips after "but not", and any dates outside it after "plus". It's *unbroken* if it has neither.

A time carries its offset, as in `01:30 UTC+1`, if it happens twice, or if the clocks change during the event and haven't changed back by its end.

A series on a day of the month gets a run too, in each place's own dates. This one is on the first Tuesday at 15:00 in Honolulu:

    Honolulu (HST, UTC-10): monthly on the first Tuesday from 5 Jan to 7 Dec 2027 at 15:00–16:00
    Tokyo (JST): monthly on the Wednesday after the first Tuesday from 6 Jan to 8 Dec 2027 at 10:00–11:00
    New York (EST/EDT, UTC-5/-4): monthly on the first Tuesday from 5 Jan to 7 Dec 2027 at 21:00–22:00
      Except Tue 5 Jan, Tue 2 Feb, Tue 2 Mar and Tue 7 Dec 2027: 20:00–21:00, starting 1 hour earlier than usual

Other patterns include "the last Friday", "the first and third Thursdays", "the 15th" and "the last day", from monthly to every 6 months. NOTES.md lists the forms, and says when each is used.

Other sessions can sit beside a series, and its run goes on past them:

    Tokyo (JST): daily from Mon 11 Jan to Fri 22 Jan 2027 at 10:00–11:00
      Also Mondays from 18 Jan to 29 Mar 2027: 17:00–18:00

## Choosing the wording
| `Wording` | Choices, with the default first |
|-|-|
| `title` | None, or a first line |
| `hours` | `:twenty_four` (14:00), `:twelve` (2:00 pm) |
| `dates` | `:day_first` (2 Mar 2027), `:month_first` (Mar 2, 2027), `:iso` (2027-03-02) |
| `names` | `:short` (Tue 2 Mar), `:full` (Tuesday 2 March) |
| `zones` | `:abbreviations` (JST), `:offsets` (UTC+9), `:hidden` |
| `current_year` | None (2 Mar 2027), or a year such as `2027` (2 Mar) |

With a `current_year`, a line that prints only dates in that year shows no year, unless they're ISO dates. The dates in its rows count, including one that a call has moved from. Any other line reads as if no current year were given. Given 2027, three different series read:

    Tokyo (JST): Tuesdays from 2 Mar to 20 Apr at 10:00–11:00
    Tokyo (JST): Tuesdays from 1 Dec 2026 to 26 Jan 2027 at 10:00–11:00
    Tokyo (JST): Tuesdays from 2 Mar 2027 to 25 Apr 2028 at 10:00–11:00

The words are English. For another language or layout, `summarize(occurrences, places)` returns the lines as data. Each `Line` has the positions of its `places`, its `usual` timing and its `exceptions`, and each timing has a `slot` of local times and a list of local `dates`.

## What's refused
`announce` and `summarize` fail with a `Problem`, which prints as a sentence, in these cases:
- There are no occurrences, or no places.
- An occurrence ends before it starts, has a fraction of a second, or is outside the years 2 to 9997.
- A name is blank or invisible, or a name or the title has a line break, another control character or a mark that changes the direction of text.
- Two places have the same name, and their clocks differ.

## Limits
The package isn't told which series a session belongs to, or what pattern you meant, so it has to guess. The dates and times still come out right, but they may not be described as you would describe them.

**A separate session within 6 hours of the usual time may be taken for a call that moved,** since nothing tells the two apart. Sessions that start further off, the shorter way round the clock, are first set aside. If what's left is one unbroken run, that's the headline and they come after `Also`. Otherwise a session that fills a gap in the series is told as the call that moved, however far.

**Dates that can be read two ways may get either pattern.** A weekly series with cancellations may read as one every few weeks with extras, and a call that a clock change moved can then come after `Also`. These five Mondays out of seven read that way:

    Tokyo (JST): every other Monday from 1 Mar to 12 Apr 2027, plus Mon 5 Apr 2027 at 10:00–11:00

A row has only one pattern, and so does a headline. So a series that changes its weekday may read as a run plus a list:

    Tokyo (JST): Tuesdays from 5 Jan to 2 Feb 2027, plus Thu 11 Feb, Thu 18 Feb and Thu 25 Feb 2027 at 10:00–11:00

## What's proved
The package first works out every date, time and label that it will give, and then puts them into words. Stet's prover checks the statements below for every input, but **the proofs cover what's worked out, and the words are only tested.** `stet prove` runs the proofs, and `stet test --scripts` runs the tests.

These are proved of the lines that `summarize` returns, which are also the ones that `announce` starts from:
- Each place is given the exact start and end of every occurrence, and no others.
- Each place is listed once. Two places share a line if, and only if, their clocks agree at the start and the end of every occurrence.
- A time carries its offset if, and only if, the clocks of some place on its line show that time twice, or the event ends at another offset than it starts. The offset is the right one.
- No other time has more dates than the usual one, and all the dates that have the same times are kept together.

These are proved of the headlines, rows and labels that `announce` works out:
- Someone who takes the headline's dates at the usual time, crosses out those after `Except`, and adds the dates and times that the rows give, gets every occurrence and nothing else.
- That holds when they look each run up on a calendar. For example, a "first Wednesday" has no Wednesday before it in its month, and a "last" has none after it. No list gives a date twice, and a run begins and ends on dates that it includes.
- A date after `Except` is one of the headline's, and is replaced just once. The row is right about how much earlier or later the call starts by the local clock, and about the date that it moves to.
- Such a date is replaced by the occurrence that starts nearest to the usual time, of those on that date or within 6 hours across midnight. That may be another series' session, even if the usual call was really canceled.
- Under a monthly headline, the dates after `Except` and "moved to" are listed one by one.
- Unless zones are hidden, each place's label is true of its own zone. It covers the start and the end of every occurrence, and has nothing else.
- A place's abbreviations go without their offsets if, and only if, each is on the package's short list of well-known ones, with the same meaning, and no place in the announcement uses it for another offset.
- The package decides to leave the current year off a line if, and only if, every call on the line and every date that it crosses out is in that year. It never picks another year to leave off.

It's also proved that the input that's listed under "What's refused" is refused, and no other. The reason that's given is true of the item that it names.

The proofs are about calls that return. Some indexes and sums are only checked at run time, where a failure would be a panic. The proofs also rely on Stet's `zone`, `time` and `unicode` libraries, which say what a zone's clocks show and which characters can be seen.

## What's only tested
**The words.** Printing names, labels, patterns, dates, years, weekdays, times, offsets and next-day marks is tested in these ways:
- A separate reader, which knows only the calendar and one place's clock, has to get every occurrence back from the text. It also has to find that place's own zone in its label, and a weekday for every date. That's tried on generated series and zones in generated wordings, and on every zone in the tz database.
- Given a current year, that reader only supplies it to a line that shows no year at all. On generated series around New Year, a line that has no other year has to lose just that one, unless it has ISO dates. Any other line has to stay the same, word for word.
- Every time of day, and every date of five sample years, is compared with what strftime writes. Every set of weekdays, every monthly pattern and step, and every offset of up to a day, is read back.

**Finding a monthly run.** Three or more dates in an unbroken monthly pattern get one run, with the calls that clock changes move after `Except`. Every pattern and step is tried on steady clocks, and generated ones on clocks that change by up to three hours. It isn't promised if clock changes move a call by more than 6 hours, or if the usual time falls on a day that has no form, such as the 29th.

**Keeping a run beside other sessions.** These are tried on generated series:
- A run every 2 or more weeks goes on past an extra date between its steps. If the series is short or has a break, another pattern may fit its dates too, and be used instead.
- A series that is one unbroken run by itself stays one run with no "plus", so long as three or more of its calls are at the usual time and none of the other sessions is.
- Sessions more than 6 hours from the usual time never change the headline of a series that is one unbroken run without them.

**Names and abbreviations.** Telling whether two names are the same is tested with every kind of space and invisible character. The abbreviations on the short list, which is in labels.stet, are tested to have one meaning each. Stet's copy of the tz database has no second meaning for them in any year, Git reads none of them as another offset, and none is among those that the tests know to be doubtful.

**Choices that don't change the meaning.** The tests have examples of the order of lines and rows, which time is the usual one in a tie, when dates become a run and which pattern it has, and which dates of other times the headline takes in and crosses out. They also show when a change within 6 hours of the usual time is told as a move across midnight, and which of a zone's names count as abbreviations.
