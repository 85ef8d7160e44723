# manyplaces
Announces an event or a series to people in several time zones. Places whose clocks agree share a line, each line gives its usual local time, and the weeks that differ are gathered into exceptions.

    Design review
    New York and Toronto (EST/EDT, UTC-5/-4): Tuesdays from 2 Mar to 20 Apr 2027 at 10:00–11:00
    London (GMT/BST, UTC+0/+1); Lisbon (WET/WEST, UTC+0/+1): Tuesdays from 2 Mar to 20 Apr 2027 at 15:00–16:00
      Except Tue 16 Mar and Tue 23 Mar 2027: 14:00–15:00, starting 1 hour earlier than usual
    Bengaluru (IST, UTC+5:30): Tuesdays from 2 Mar to 20 Apr 2027 at 19:30–20:30
      Except Tue 2 Mar and Tue 9 Mar 2027: 20:30–21:30, starting 1 hour later than usual
    Tokyo (JST): Tuesdays from 2 Mar to 20 Apr 2027 at 23:00–00:00 (ends the next day)
      Except Tue 2 Mar and Tue 9 Mar 2027: moved to Wed 3 Mar and Wed 10 Mar 2027 at 00:00–01:00, starting 1 hour later than usual

That's from demo/main.stet. The dates after `Except` are the headline's, at another time. Those after `Also` come as well as the headline's. A time carries its offset, as in `01:30 UTC+1`, if it happens twice, or if the clocks change during the event and haven't changed back by its end.

A series on a day of the month gets a run too, in each place's own dates. This one is on the first Tuesday at 15:00 in Honolulu:

    Honolulu (HST, UTC-10): monthly on the first Tuesday from 5 Jan to 7 Dec 2027 at 15:00–16:00
    Tokyo (JST): monthly on the Wednesday after the first Tuesday from 6 Jan to 8 Dec 2027 at 10:00–11:00
    New York (EST/EDT, UTC-5/-4): monthly on the first Tuesday from 5 Jan to 7 Dec 2027 at 21:00–22:00
      Except Tue 5 Jan, Tue 2 Feb, Tue 2 Mar and Tue 7 Dec 2027: 20:00–21:00, starting 1 hour earlier than usual

Other patterns include "the last Friday", "the first and third Thursdays", "the 15th" and "the last day", from monthly to every 6 months. NOTES.md lists the forms, and says when each is used.

Other sessions can sit beside a series, and its run goes on past them:

    Tokyo (JST): daily from Mon 11 Jan to Fri 22 Jan 2027 at 10:00–11:00
      Also Mondays from 18 Jan to 29 Mar 2027: 17:00–18:00

The package isn't told which series a session belongs to. It sets aside those that start more than 6 hours from the usual time, the shorter way round the clock. If what's left is one unbroken run, with no "but not" or "plus", that's the headline and they come after `Also`. Otherwise a session that fills a gap in the series is told as the call that moved, however far. **A separate session within 6 hours of the usual time may be taken for a call that moved,** since nothing tells the two apart.

**Dates that can be read two ways may get either pattern.** A weekly series with cancellations may read as one every few weeks with extras, and a call that a clock change moved can then come after `Also`. A row has only one pattern, so a series that changes its weekday is a run plus a list.

## Using it
Add this folder to your program with `stet add DIR local/manyplaces`. The package reads no clock and no file.

```stet
import local/manyplaces { Occurrence, Place, Wording, announce }
import time { Date }
import tzdata

fn city(name: Str, zone_name: Str) -> Place {
  Place { name, zone: tzdata.load(zone_name) else panic("the tz database has this zone") }
}

fn main() {
  start = Date { year: 2027, month: 3, day: 2 }.start_of_day() + 14h  // In UTC.
  places = [city("Paris", "Europe/Paris"), city("Rome", "Europe/Rome"), city("Tokyo", "Asia/Tokyo")]
  Console.print(announce([Occurrence { start, end: start + 90m }], places, Wording { hours: :twelve }))
}
```

    Paris and Rome (CET): Tue 2 Mar 2027 at 3:00 pm–4:30 pm
    Tokyo (JST): Tue 2 Mar 2027 at 11:00 pm–12:30 am (ends the next day)

An occurrence's `end` can be left out. To supply a place's offset changes yourself, make its zone with `Zone.from_changes`, as the demo does.

| `Wording` | Choices, with the default first |
|-|-|
| `title` | None, or a first line |
| `hours` | `:twenty_four` (14:00), `:twelve` (2:00 pm) |
| `dates` | `:day_first` (2 Mar 2027), `:month_first` (Mar 2, 2027), `:iso` (2027-03-02) |
| `names` | `:short` (Tue 2 Mar), `:full` (Tuesday 2 March) |
| `zones` | `:abbreviations` (JST), `:offsets` (UTC+9), `:hidden` |
| `current_year` | None (2 Mar 2027), or a year such as `2027` (2 Mar) |

With a `current_year`, a line that prints only dates in that year shows no year, unless they're ISO dates. A line is a headline with its rows, and a date that a call has moved from counts too. Any other line reads as if no current year were given. Given 2027, three different series read:

    Tokyo (JST): Tuesdays from 2 Mar to 20 Apr at 10:00–11:00
    Tokyo (JST): Tuesdays from 1 Dec 2026 to 26 Jan 2027 at 10:00–11:00
    Tokyo (JST): Tuesdays from 2 Mar 2027 to 25 Apr 2028 at 10:00–11:00

The words are English. For another language or layout, `summarize(occurrences, places)` returns the lines as data. Each `Line` has the positions of its `places`, its `usual` timing and its `exceptions`, and each timing has a `slot` of local times and a list of local `dates`.

Both calls fail with a `Problem`, which prints as a sentence, if:
- there are no occurrences, or no places
- an occurrence ends before it starts, has a fraction of a second, or is outside the years 2 to 9997
- a name is blank or invisible, or a name or the title has a line break, another control character or a mark that changes the direction of text
- two places have the same name, and their clocks differ

## What's proved
Of the lines that `summarize` returns:
- For each place, the usual timing and the exceptions give the start and end of every occurrence exactly, and give nothing else.
- A time carries its offset if, and only if, the clocks of some place on its line show that time twice, or the event ends at another offset than it starts. The offset is the right one.
- Each place is listed once. Two places share a line if, and only if, their clocks agree at the start and the end of every occurrence.
- No exception has more dates than the usual timing, and all the dates that have the same times are in one timing.

Before `announce` words a line, it makes a draft with every date, time and label that it will print. These are proved of the draft, and the words are only tested:
- The headline's dates, less those after `Except`, along with the dates and times of the `Except` and `Also` rows, are every occurrence and nothing else. The headline has the line's usual time.
- That holds with runs read as the calendar has them: their weekdays or days of the month, their steps, their ends and the dates that they skip. A first Wednesday has no Wednesday before it in its month, and a last has none after it. No list gives a date twice, and a run begins and ends on dates that it includes.
- Under a monthly headline, the dates after `Except` and "moved to" are listed one by one.
- A date after `Except` is in the headline, and is replaced once. The row is right about how much earlier or later it starts by the local clock, and about the date that it moves to.
- Such a date is replaced by the occurrence that starts nearest to the usual time, of those on that date or within 6 hours across midnight. That may be another series' session, since the package isn't told which call really moved.
- Unless zones are hidden, each place's label is true of its own zone. It covers the start and the end of every occurrence, and has nothing else.
- A place's abbreviations go without their offsets if, and only if, each has the meaning that the short list in labels.stet gives it, and no place in the announcement uses it for another offset.

The current year is chosen to be left off a line if, and only if, every call on the line and every date that it crosses out is in that year. No other year is ever chosen. Printing the dates that way, and keeping the year regardless in ISO dates, is only tested.

Both calls refuse the input that's listed above, and no other. The reason that they give is true of the item that it names. Telling whether two names are the same is only tested, with every kind of space and invisible character.

These proofs are about calls that return. They rely on Stet's `zone`, `time` and `unicode` libraries, which say what a zone's clocks show and which characters can be seen. Some indexes and sums are only checked at run time, where a failure would be a panic.

## What's only tested
The proofs stop where a draft is put into words. So the printing of names, labels, patterns, dates, weekdays, times, offsets and next-day marks is only tested:
- A separate reader, which knows only the calendar and one place's clock, has to get every occurrence back from the text. It also has to find that place's own zone in its label, and a weekday for every date. That's tried on generated series and zones in generated wordings, and on every zone in the tz database.
- Given a current year, that reader only supplies it to a line that shows no year at all. On generated series around New Year, a line that has no other year has to lose just that one, and any other line has to stay word for word.
- Every time of day, and every date of five sample years, is compared with what strftime writes. Every set of weekdays, every monthly pattern and step, and every offset of up to a day, is read back.

It's only tested that three or more dates in an unbroken monthly pattern get one run, with the calls that clock changes move after `Except`. Every pattern and step is tried on steady clocks, and generated ones on clocks that change by up to three hours. It isn't promised if clock changes move a call by more than 6 hours, or if the usual time falls on a day that has no form, such as the 29th.

These are only tested too, on generated series with other sessions beside them:
- A run every 2 or more weeks goes on past an extra date between its steps. If the series is short or has a break, another pattern may fit its dates too, and be used instead.
- A series that is one unbroken run by itself stays one run with no "plus", so long as three or more of its calls are at the usual time and none of the other sessions is.
- Sessions more than 6 hours from the usual time never change the headline of a series that is one unbroken run without them.

It's only tested that the abbreviations on the short list have one meaning. Stet's copy of the tz database has no second meaning for them in any year, Git reads none of them as another offset, and none is among those that the tests know to be doubtful.

So are the choices that don't change what an announcement means: the order of lines and rows, which time is the usual one in a tie, when dates become a run and which pattern it has, which dates of other times the headline takes in and crosses out, whether a change within 6 hours of the usual time is told as a move across midnight, and which of a zone's names count as abbreviations.
