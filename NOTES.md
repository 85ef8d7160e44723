# Notes

## Open questions about the spec
- **Is it an extra date between steps, or another pattern?** Some dates can be read both ways, and nothing tells them apart. Three fortnightly calls with an extra in an off week, all at one time, are also four weeks out of five. We say "Tuesdays … (but not …)" where that's no longer. And a short series with an extra at its own time can line up as an unbroken monthly one. Then rule 14 comes first, so the headline is monthly, and a call that a clock change moved can come after `Also`.

## Rules that must always hold
1. If I follow my place's line, I turn up for every occurrence at the right time, I know when it ends, and I never turn up for one that isn't there.
2. My place is on exactly one line. It shares that line with the places whose clocks agree with mine at every occurrence, and with no others.
3. If my clock shows a stated time twice that night, I'm given its offset. If a clock change would make two bare times suggest the wrong length, I'm given both offsets.
4. If a zone's abbreviation could mean two things, I'm given its offset.
5. I'm told my own weekday, and I'm told when the event ends on another day.
6. The start and end that are given as usual are the ones that I'll be told most often.
7. If my usual call is said to have moved, it's to the nearest session that day, and not to one that's further off.
8. If I work out my line's monthly pattern on a calendar, and apply its skips and exceptions, I get exactly my occurrences. A second Wednesday is never called the first.
9. If my dates are, apart from clock changes, three or more in an unbroken monthly pattern, I get one run. A call that a clock change moves comes after `Except`, and never after `Also`. That's promised only if the clock changes move a call by at most 6 hours, and the usual time's dates have a monthly form.
10. If I give no current year, every list and run of dates says its years. A year in which none of my dates falls changes nothing.
11. If every date on my line is in the current year, and they aren't ISO dates, none of them shows a year.
12. Giving the current year removes years, and changes no other word.
13. If my line prints dates in two different years, every list and run on it says its years. A line is a headline with its rows.
14. If my series is one unbroken run by itself, with three or more calls at the usual time, sessions at other times never cost it that run. An unbroken run has no "but not" or "plus". Beside them, my headline is still one run with no "plus".
15. Sessions more than 6 hours from the usual time, the shorter way round the clock, never change the headline of a series that is one unbroken run without them. They come after `Also`.

## Other rules that a user would notice
- Places agree when their clocks show the same date and time at the start and the end of every occurrence. So London and Lisbon share a line, and each keeps its own abbreviations.
- Only an abbreviation that has never had a second meaning goes without its offset, so EST and WET have theirs. A meaning in other software counts, so CAT and WAT do too. Even such a one has its offset if the announcement uses it for some other offset.
- A day shift is an exception that crosses midnight. A difference between places shows in each line's own weekdays and dates, and no place is the home of the event.
- The usual time is a start and an end together. So if five calls start at 10:00 and all end differently, and two are 13:00–14:00, the five are "3 hours earlier than usual".
- Where rule 15 doesn't apply, a session that fills a gap in the series is the call that moved, however far. It's the nearest one that day, even if it's really another series' and the usual one was canceled.
- Only a date in a run comes after `Except`. If the dates form no run, a call at another time comes after `Also`, even if a clock change moved it.
- An event during which the clocks change and change back needs no offsets.
- Lines are in the order of their first places, and places with the same label are named together.
- An occurrence is an exception if its start, its end or the offsets that it carries differ from the usual ones. A different weekday at the usual time is just another date.
- If two times are equally common, the usual one is the one that occurs first.
- If a time repeats in just one of a line's places, the whole line is given its offset.
- A place's label covers the starts and ends of the occurrences. If one of its abbreviations needs an offset they all get one, and if one isn't a word, such as "-03", it has only offsets.
- An exception is told as a move across midnight only if it's within 6 hours of the usual time.
- If two exceptions are equally near the usual time on one date, the one whose time occurs first in the series is told as the change, and the other as extra.
- "1 hour earlier than usual" compares what the local clock shows. It doesn't say whose clocks changed, or whether the organizer moved the call.
- Dates become a run ("Tuesdays from … to …") only if that's shorter than listing them. A run skips at most two dates in a row.
- A run, weekly or monthly, goes on for as long as it can. So the 15th of January, February, March and June is four listed dates, and not a run "plus" one.
- A run every 2 or more weeks goes on past an extra date between its steps. The extra comes after "plus" if it's at the usual time, and otherwise after `Also`. The dates after `Except` and "moved to" aren't searched for such a run.
- Under rule 14, the run may go on beyond the series' ends to take in other sessions as calls that moved, since a series with a break and a clock change looks just the same. To reach them it may skip two dates, or as many as it takes in.
- If the usual dates are in several unbroken runs, and the shortest headline is none of them, the one with the most calls within 6 hours of the usual time is used.
- A monthly run begins "monthly on", "every other month on" or "every N months on", for N from 3 to 6. Then comes one of five forms, whose words no preference changes:
  1. "the last Friday", or the first, second, third or fourth.
  2. "the first and third Fridays", or the second and fourth.
  3. "the 1st" to "the 28th", or "the last day". Only in this form do a run's ends and skipped dates have their weekdays.
  4. The day after form 1 or 2, as in "the Wednesday after the first Tuesday".
  5. The day before form 1 or 2, as in "the Tuesday before the first Wednesday".
- An extra date on a monthly pattern's day, in a month between its steps, comes after "plus" if that's shorter than ending the run there.
- In forms 4 and 5, months are counted by the weekday that's named second, starting with the run's first date.
- Unless rule 14 or 15 gives it a run, a headline or a row uses a monthly pattern, in its line's own dates, if that prints fewer dates than weekly runs or a list. If it prints as many, it only replaces "every 4 weeks" or a longer step.
- If two headlines take in different dates, the monthly one is used if it prints fewer, and leaves no call within 6 hours of the usual time to `Also` that the other takes in. Otherwise each is also charged for the dates that it leaves to `Also` and the other takes in. Monthly runs that lack most of the usual dates get no such credit.
- Calls on the first Tuesday at one time and the third at another are one series if the times are within 6 hours, and otherwise two.
- The commonest time is the usual one even if its dates have no monthly form, as the 29th and the eve of the last day don't. Those dates are then listed, and the rest come after `Also`.
- Among monthly patterns that tie, the lowest form wins, then the shorter step, and then "last" before "fourth". But a headline first takes the one that leaves out the fewest calls within 6 hours of the usual time, as rule 9 needs.
- Under a monthly headline, `Except` and "moved to" list their dates one by one.
- Names are compared without regard to case, invisible characters, or the kind and number of spaces around their words. Letters that look alike in different alphabets are different. A name that's given twice with the same label is listed once. If a name has a comma, slashes separate it from those beside it.
