# Notes

README.md says what a line, a headline, a row and an unbroken run are. Distances from the usual time are taken the shorter way round the clock.

## Rules that must always hold
1. If I follow my place's line, working out its pattern on a calendar and applying its skips and exceptions, I turn up for every occurrence at the right time, I know when it ends, and I never turn up for one that isn't there. A second Wednesday is never called the first.
2. My place is on exactly one line. It shares that line with the places whose clocks agree with mine at the start and the end of every occurrence, and with no others.
3. If my clock shows a stated time twice that night, I'm given its offset. If a clock change would make two bare times suggest the wrong length, I'm given both offsets.
4. If a zone's abbreviation could mean two things, I'm given its offset.
5. I'm told my own weekday, and I'm told when the event ends on another day.
6. The start and end that are given as usual are the ones that I'll be told most often.
7. If my usual call is said to have moved, it's to the nearest session that day, and not to one that's further off.
8. If my dates are, apart from clock changes, three or more in an unbroken monthly pattern, I get one run. A call that a clock change moves comes after `Except`, and never after `Also`. That's promised only if the clock changes move a call by at most 6 hours, and the usual time's dates have a monthly form.
9. Years go by the dates that my line prints, and not by the dates of my calls, so a date that a call has moved from counts too. If they're all in the current year that I gave, and they aren't ISO dates, none of them shows a year. Otherwise every list and run on the line says its years. Giving the current year changes no other word.
10. If my series is one unbroken run by itself, sessions more than 6 hours from the usual time never change its headline, and come after `Also`. If three or more of its calls are at the usual time, sessions at other times never cost it that run, however near they are: my headline is still one run with no "plus".

## Other rules that a user would notice

### Places and their labels
- Lines are in the order of their first places, and places with the same label are named together.
- Names are compared without regard to case, invisible characters, or the kind and number of spaces around their words. Letters that look alike in different alphabets are different. A name that's given twice with the same label is listed once. If a name has a comma, slashes separate it from those beside it.
- Only an abbreviation that has never had a second meaning, even in other software, goes without its offset. So EST, WET, CAT and WAT have theirs. If one of a place's abbreviations needs an offset they all get one, and if one isn't a word, such as "-03", the place has only offsets.

### The usual time and its exceptions
- The usual time is a start and an end together, with any offsets that they carry, and an occurrence that differs in one of those is an exception. So if five calls start at 10:00 and all end differently, and two are 13:00–14:00, the five are "3 hours earlier than usual". A different weekday at the usual time is just another date.
- If two times are equally common, the usual one is the one that occurs first.
- Only a date in a run comes after `Except`. If the dates form no run, a call at another time comes after `Also`, even if a clock change moved it. The commonest time is the usual one even if a rarer one would have had a run.
- If two exceptions are equally near the usual time on one date, the one whose time occurs first in the series is told as the change, and the other comes after `Also`.
- A day shift is an exception that crosses midnight, and it's told as a move only if it's within 6 hours of the usual time. A difference between places shows in each line's own weekdays and dates, and no place is the home of the event.
- "1 hour earlier than usual" compares what the local clock shows. It doesn't say whose clocks changed, or whether the organizer moved the call.

### Runs
- Dates become a run only if that's shorter than listing them. A run skips at most two dates in a row, and goes on for as long as it can. So the 15th of January, February, March and June is four listed dates, and not a run "plus" one.
- A run every few weeks or months goes on past an extra date between its steps, which comes after "plus" if it's at the run's time, and otherwise after `Also`. A monthly run does so only if that's shorter than ending there. A run every few weeks doesn't do so after `Except` or "moved to".
- Under rule 10, if the usual dates are in several unbroken runs, and the shortest headline is none of them, the one with the most calls within 6 hours of the usual time is used. Where that rule lets the headline change, the run may go on beyond the series' ends to take in other sessions as calls that moved, since a series with a break and a clock change looks just the same. To reach them it may skip two dates, or as many as it takes in.

### Monthly patterns
- A monthly run begins "monthly on", "every other month on" or "every N months on", for N from 3 to 6. Then comes one of five forms, whose words no preference changes. The 29th, the 30th and the eve of the last day have none.
  1. "the last Friday", or the first, second, third or fourth.
  2. "the first and third Fridays", or the second and fourth. Calls on the first Tuesday at one time and the third at another are one series if the times are within 6 hours, and otherwise two.
  3. "the 1st" to "the 28th", or "the last day". Only in this form do a run's ends and skipped dates have their weekdays.
  4. The day after form 1 or 2, as in "the Wednesday after the first Tuesday". Months are counted by the weekday that's named second, starting with the run's first date.
  5. The day before form 1 or 2, as in "the Tuesday before the first Wednesday". Months are counted as in form 4.
- Unless rule 10 gives it another run, a headline or a row uses a monthly pattern if that prints fewer dates than weekly runs or a list. If it prints as many, it only replaces "every 4 weeks" or a longer step.
  - Two headlines may take in different dates, and then the monthly one wins at once if it prints fewer, and leaves no call within 6 hours of the usual time to `Also` that the other takes in. Otherwise each is also charged for the dates that it leaves to `Also` and the other takes in, but monthly runs that lack most of the usual dates get no such credit.
  - Among monthly patterns that tie, a headline takes the one that leaves out the fewest calls within 6 hours of the usual time, as rule 8 needs. After that the lowest form wins, then the shorter step, and then "last" before "fourth".
