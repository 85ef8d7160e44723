# Notes

## Open questions about the spec
- **Do places agree if only their abbreviations differ?** We say yes. Two places agree when their clocks show the same date and time at the start and the end of every occurrence. So London and Lisbon share a line, and each keeps its own abbreviations.
- **Which abbreviations have two meanings?** No list of them is complete, so we assume that all do, apart from a short list of well-known ones. Even one of those carries its offset if the announcement uses it for some other offset.
- **What is a day shift?** We take it to be an exception that crosses midnight, so that it falls on another day than usual. A difference between places shows in each line's own weekdays and dates, and no place is treated as the home of the event.

## Rules that must always hold
1. If I follow my place's line, I turn up for every occurrence at the right time, I know when it ends, and I never turn up for one that isn't there.
2. My place is on exactly one line. It shares that line with the places whose clocks agree with mine at every occurrence, and with no others.
3. If my clock shows a stated time twice that night, I'm given its offset.
4. If a zone's abbreviation could mean two things, I'm given its offset.
5. I'm told my own weekday, and I'm told when the event ends on another day.
6. The time that's given as usual is the one that I'll see most often.
