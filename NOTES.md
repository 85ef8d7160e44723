# Notes

## Open questions about the spec
- **Do places agree if only their abbreviations differ?** We say yes. Two places agree when their clocks show the same date and time at the start and the end of every occurrence. So London and Lisbon share a line, and each keeps its own abbreviations.
- **Which abbreviations have two meanings?** No list of them is complete, so we assume that all do, apart from a short list of well-known ones. One that's ever had a second meaning is left off it, even EST and WET. Even one of those carries its offset if the announcement uses it for some other offset.
- **What is a day shift?** We take it to be an exception that crosses midnight, so that it falls on another day than usual. A difference between places shows in each line's own weekdays and dates, and no place is treated as the home of the event.
- **Is the usual time a start, or a start and an end?** We count both, along with any offsets that they carry, which gives the fewest exceptions. So if five calls start at 10:00 and all end differently, and two are 13:00–14:00, the five are "3 hours earlier than usual". The alternative is to find the commonest start first.
- **Should a clock change be spelled out if the dates are only listed?** We only say `Except` of a date in a run. So in a monthly series, or one of two dates, a call that a clock change moves comes after `Also`, with its right weekday and time but no "1 hour earlier" or "moved to". The alternative is to list its date in the headline and then cross it out.
- **Which call moved, if a day has several?** Occurrences don't say which series they belong to, so we take the nearest. If the morning call is canceled and the evening one isn't, that's told as the morning call "starting 8 hours later than usual". The alternative is for the caller to name each occurrence's series.

## Rules that must always hold
1. If I follow my place's line, I turn up for every occurrence at the right time, I know when it ends, and I never turn up for one that isn't there.
2. My place is on exactly one line. It shares that line with the places whose clocks agree with mine at every occurrence, and with no others.
3. If my clock shows a stated time twice that night, I'm given its offset. If a clock change would make two bare times suggest the wrong length, I'm given both offsets.
4. If a zone's abbreviation could mean two things, I'm given its offset.
5. I'm told my own weekday, and I'm told when the event ends on another day.
6. The start and end that are given as usual are the ones that I'll be told most often.
7. If my usual call is said to have moved, it's to the nearest session that day, and not to one that's further off.

## Other rules that a user would notice
- Lines are in the order of their first places, and places with the same label are named together.
- An occurrence is an exception if its start, its end or the offsets that it carries differ from the usual ones. A different weekday at the usual time is just another date.
- If two times are equally common, the usual one is the one that occurs first.
- If a time repeats in just one of a line's places, the whole line is given its offset.
- A place's label covers the starts and ends of the occurrences. If one of its abbreviations needs an offset they all get one, and if one isn't a word, such as "-03", it has only offsets.
- An exception is told as a move across midnight only if it's within 6 hours of the usual time.
- If two exceptions are equally near the usual time on one date, the one whose time occurs first in the series is told as the change, and the other as extra.
- "1 hour earlier than usual" compares what the local clock shows. It doesn't say whose clocks changed, or whether the organizer moved the call.
- Dates become a run ("Tuesdays from … to …") only if that's shorter than listing them. A run skips at most two dates in a row, and a monthly series has no run of its own.
- Names are compared without regard to case, invisible characters, or the kind and number of spaces around their words. Letters that look alike in different alphabets are different. A name that's given twice with the same label is listed once. If a name has a comma, slashes separate it from those beside it.
