# Reviews

## 2027-01-09, at 98701a8
**No bug found.**

### What was tried
All of it went through `announce`, from a caller that isn't committed.
- 60,000 generated mixes of daily, weekly and monthly series in 21 zones, with and without a current year. A new reader in Python, with its own calendar and zone data, got every occurrence back exactly. Giving the year changed no other word. Havana was left out, since the two copies of the tz database disagree about its winter of 2026–27.
- 200,000 unbroken monthly series and 100,000 unbroken weekly or daily ones, each told to a random zone. All got one run and no `Also`, apart from monthly ones whose usual dates have no form (item 4).
- By hand: repeated hours, Samoa's skipped day, Alaska's repeated one, offsets of a week, the first and last years, the same occurrence twice, and abbreviations that look like others. Names with direction marks, invisible characters, commas and the announcement's own words.
- Size: 80,000 occurrences in seven shapes, 80,000 places, and a zone with 200,000 changes. None took 2 seconds.

### For the owner to decide
These are deliberate, or open to two readings, but they could mislead a reader. The current year is given as 2027.

1. **A run that began in an earlier year can look a year shorter than it is.** This is the reverse of the open question in NOTES.md. 57 Tuesdays, from 1 December 2026 to 28 December 2027, read like four weeks that are already over:

       Tokyo (JST): Tuesdays from 1 Dec 2026 to 28 Dec at 10:00–11:00

   Two years of first Tuesdays likewise read "from 6 Jan 2026 to 7 Dec". Should the year stay where the end could be in the same year as the start?

2. **A row with no year can seem to be in the year of the row above or below.** The year is kept only in an `Also` row under a later headline. Here 6 May is in 2027, and so is the second headline:

       Tokyo (JST): Tuesdays from 3 Mar to 21 Apr 2026 at 10:00–11:00
         Also Thu 6 May: 17:00–18:00

       Tokyo (JST): Tuesdays from 2 Mar to 20 Apr at 10:00–11:00
         Also Thu 4 May 2028: 17:00–18:00

   Keeping every year on a line that has two, as NOTES.md suggests, would settle this and item 1.

3. **A line whose calls are all in the current year can keep its years.** Take 40 Saturdays at 08:00 in Tokyo, from 3 April 2027. London's last call is on 31 December, but its headline ends on the date that this call is said to have moved from:

       London (BST/GMT, UTC+1/+0): Saturdays from 3 Apr 2027 to 1 Jan 2028 at 00:00–01:00
         Except Saturdays from 6 Nov 2027 to 1 Jan 2028: moved to Fridays from 5 Nov to 31 Dec 2027 at 23:00–00:00 (ends the next day), starting 1 hour earlier than usual

   Giving 2028 changes this line too, though none of its calls is in 2028. So rules 10 and 11 hold for the dates that are printed, and not for the dates of the calls. It isn't counted as a bug, since the ticket gives the year no say in which runs are chosen. README.md promised it of "local dates", and is corrected in the next commit.

4. **Some plain monthly series get no run.** The 29th, the 30th and the eve of the last day have no form. Nor has a weekday two dates away, as between Pago Pago and Kiritimati. So a call on the 28th in Los Angeles can be a bare list further east, and those that a clock change moves then come after `Also`.

5. **A second series can be told as a move that never happened.** Take eight Tuesdays at 09:00 from 2 March, and another eight at 17:00 from 30 March. The times come out right, but the morning series seems to last until May, and the evening one is split in two:

       Tokyo (JST): Tuesdays from 2 Mar to 18 May at 09:00–10:00
         Except Tuesdays from 27 Apr to 18 May: 17:00–18:00, starting 8 hours later than usual
         Also Tuesdays from 30 Mar to 20 Apr: 17:00–18:00

6. **A blank Braille cell (U+2800) counts as visible.** It's accepted as a whole name, and "Tokyo" with one after it can have another line than "Tokyo". That matters only if the names come from people who aren't trusted.
