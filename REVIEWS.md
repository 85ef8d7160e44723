# Reviews

## 2027-01-09, at 98701a8
**No bug found.**

### What was tried
All of it went through `announce`, from a caller that isn't committed.
- 60,000 generated mixes of daily, weekly and monthly series in 21 zones, with and without a current year. A new reader in Python, with its own calendar and zone data, got every occurrence back exactly. Giving the year changed no other word. Havana was left out, since the two copies of the tz database disagree about its winter of 2026–27.
- 200,000 unbroken monthly series and 100,000 unbroken weekly or daily ones, each told to a random zone. All got one run and no `Also`, apart from monthly ones whose usual dates have no form (item 4).
- By hand: repeated hours, Samoa's skipped day, Alaska's repeated one, offsets of a week, the first and last years, the same occurrence twice, and abbreviations that look like others. Names with direction marks, invisible characters, commas and the announcement's own words.
- Size: 80,000 occurrences in seven shapes, 80,000 places, and a zone with 200,000 changes. None took 2 seconds.

### For the owner to decide
These are deliberate, or open to two readings, but they could mislead a reader. The current year is given as 2027.

1. **A run that began in an earlier year can look a year shorter than it is.** This is the reverse of the open question in NOTES.md. 57 Tuesdays, from 1 December 2026 to 28 December 2027, read like four weeks that are already over:

       Tokyo (JST): Tuesdays from 1 Dec 2026 to 28 Dec at 10:00–11:00

   Two years of first Tuesdays likewise read "from 6 Jan 2026 to 7 Dec". Should the year stay where the end could be in the same year as the start?

2. **A row with no year can seem to be in the year of the row above or below.** The year is kept only in an `Also` row under a later headline. Here 6 May is in 2027, and so is the second headline:

       Tokyo (JST): Tuesdays from 3 Mar to 21 Apr 2026 at 10:00–11:00
         Also Thu 6 May: 17:00–18:00

       Tokyo (JST): Tuesdays from 2 Mar to 20 Apr at 10:00–11:00
         Also Thu 4 May 2028: 17:00–18:00

   Keeping every year on a line that has two, as NOTES.md suggests, would settle this and item 1.

3. **A line whose calls are all in the current year can keep its years.** Take 40 Saturdays at 08:00 in Tokyo, from 3 April 2027. London's last call is on 31 December, but its headline ends on the date that this call is said to have moved from:

       London (BST/GMT, UTC+1/+0): Saturdays from 3 Apr 2027 to 1 Jan 2028 at 00:00–01:00
         Except Saturdays from 6 Nov 2027 to 1 Jan 2028: moved to Fridays from 5 Nov to 31 Dec 2027 at 23:00–00:00 (ends the next day), starting 1 hour earlier than usual

   Giving 2028 changes this line too, though none of its calls is in 2028. So rules 10 and 11 hold for the dates that are printed, and not for the dates of the calls. It isn't counted as a bug, since the ticket gives the year no say in which runs are chosen. README.md promised it of "local dates", and is corrected in the next commit.

4. **Some plain monthly series get no run.** The 29th, the 30th and the eve of the last day have no form. Nor has a weekday two dates away, as between Pago Pago and Kiritimati. So a call on the 28th in Los Angeles can be a bare list further east, and those that a clock change moves then come after `Also`.

5. **A second series can be told as a move that never happened.** Take eight Tuesdays at 09:00 from 2 March, and another eight at 17:00 from 30 March. The times come out right, but the morning series seems to last until May, and the evening one is split in two:

       Tokyo (JST): Tuesdays from 2 Mar to 18 May at 09:00–10:00
         Except Tuesdays from 27 Apr to 18 May: 17:00–18:00, starting 8 hours later than usual
         Also Tuesdays from 30 Mar to 20 Apr: 17:00–18:00

6. **A blank Braille cell (U+2800) counts as visible.** It's accepted as a whole name, and "Tokyo" with one after it can have another line than "Tokyo". That matters only if the names come from people who aren't trusted.

## 2027-01-09, at 6e93d54
**Three bugs.** In each, the dates and times still add up to the right occurrences. Calls last an hour, dates are in 2027, and the wording is the default.

### Bugs
1. **One extra session breaks up a fortnightly series, and a call that a clock change moves becomes an extra.** Take eight calls, every other Tuesday from 2 March at 10:00 in New York, and one more on 23 March at 14:00. London should be told this, as it is without the extra session, apart from the last row:

       London (GMT/BST, UTC+0/+1): every other Tuesday from 2 Mar to 8 Jun 2027 at 15:00–16:00
         Except Tue 16 Mar 2027: 14:00–15:00, starting 1 hour earlier than usual
         Also Tue 23 Mar 2027: 18:00–19:00

   NOTES.md says that a run, weekly or monthly, goes on for as long as it can. But this one starts four weeks late, and nothing says that 16 March is the usual call an hour early:

       London (GMT/BST, UTC+0/+1): every other Tuesday from 30 Mar to 8 Jun 2027, plus Tue 2 Mar 2027 at 15:00–16:00
         Also Tue 16 Mar 2027: 14:00–15:00
         Also Tue 23 Mar 2027: 18:00–19:00

   It needs no clock change. In Tokyo, every other Tuesday from 5 January to 22 June at 10:00, with 9 March at 17:00, reads "from 5 Jan to 2 Mar 2027 and from 16 Mar to 22 Jun 2027", though no call is missing between them. Of 30,000 unbroken series every 2, 3 or 4 weeks, each with an extra session or a second series, 11% didn't get one run. Both examples read the same before monthly runs were added, so mending them changes words that the last two tickets kept fixed.

2. **A plain weekly series is called monthly when there's a second series on its weekday.** In Tokyo, take six Mondays in a row from 20 September at 10:00, and four calls every 3 weeks from 4 October at 17:00. The headline should be "Mondays from 20 Sep to 25 Oct 2027", as it is without the evening calls. NOTES.md allows a monthly pattern only if it prints no more dates than weekly runs, and this prints five for their two:

       Tokyo (JST): monthly on the second and fourth Mondays from 27 Sep to 25 Oct 2027, plus Mon 20 Sep, Mon 4 Oct and Mon 18 Oct 2027 at 10:00–11:00
         Also every 3 weeks on Monday from 4 Oct to 6 Dec 2027: 17:00–18:00

   Of 9,900 unbroken weekly series with other sessions beside them, 176 got a monthly headline. It's worse at longer steps. Take Tuesdays every 4 weeks, 13 from 5 January at 10:00 and 12 from 12 January at 17:00. Each is one run by itself, but together they get a pattern that neither has, and two moves that never happened:

       Tokyo (JST): monthly on the last Tuesday from 30 Mar to 27 Jul 2027, plus Tue 5 Jan, Tue 2 Feb, Tue 2 Mar, Tue 22 Jun, Tue 20 Jul, Tue 17 Aug, Tue 14 Sep, Tue 12 Oct, Tue 9 Nov and Tue 7 Dec 2027 at 10:00–11:00
         Except Tue 29 Jun and Tue 27 Jul 2027: 17:00–18:00, starting 7 hours later than usual
         Also every 4 weeks on Tuesday from 12 Jan to 16 Nov 2027 (but not 29 Jun and 27 Jul 2027): 17:00–18:00

3. **CAT and WAT go without their offsets, though each has a second meaning.** Take one call on 2 March at 12:00 UTC, told to Lagos and Maputo:

       Lagos (WAT): Tue 2 Mar 2027 at 13:00–14:00
       Maputo (CAT): Tue 2 Mar 2027 at 14:00–15:00

   The labels should be "(WAT, UTC+1)" and "(CAT, UTC+2)". SPEC.md gives an abbreviation with two meanings its offset, and NOTES.md excepts only one that has never had a second. Git, libcurl and Tcl all read CAT as UTC-10 and WAT as UTC-1. This prints -1000:

       GIT_AUTHOR_DATE="2027-03-02 14:00:00 CAT" git var GIT_AUTHOR_IDENT

   Those meanings are old, so few people would be misled. But SAST has its offset for a meaning from 1943.

### What was tried
The last review asked whether the text reads back exactly. This one asked whether it's the text that the notes promise, from a separate project that added the package as README.md says.
- 60,000 unbroken series, each with an extra session or a second series, and 2,080 fortnightly ones with one extra session, told across a clock change. These found bugs 1 and 2.
- 40,000 mixed series against the code from before each of the last two tickets. With no current year, every word is as before. So is each announcement that has no monthly pattern, and all the lines as data. Reversing or repeating the occurrences didn't change those lines.
- The choice of monthly pattern for 15,000 sets of dates at one time of day, against a search of every form and step in Python. They differed only on three ties, each settled in a way that the notes allow.
- `summarize` on 40,000 sets of hand-made zones, with unsorted, simultaneous and back-to-back changes, against a model in Python. The groups, offsets, ties and order all matched.
- The 22 abbreviations that go bare, against Git, GNU date and Tcl. Only CAT and WAT had another meaning. None of the three knows PKT, WIB, WITA, HKT, AWST, AEST, ACDT or AEDT.
- By hand: POSIX zones, two-day events across clock changes, and names that differ only in an accent.
- Size: a year of calls every minute, a year of hourly calls in every zone, 30,000 different times, and names of 3 MB or 200,000 accents. None took 2 seconds. 20,000 calls among 20,000 clock changes a second apart took 18, but no real zone is like that.

### For the owner to decide
1. **A row has only one pattern, so a series that changes its weekday is half a list.** Thirteen Tuesdays from 5 January and then thirteen Thursdays from 8 April, all at 10:00, read "Tuesdays from 5 Jan to 30 Mar 2027, plus" every Thursday's date. Every other Tuesday and Thursday for six months reads "monthly on the first and third Thursdays", plus 18 dates.

2. **Item 5 of the last review can cost the usual series its run.** Take twelve days in a row from 11 January at 10:00, and eleven Mondays from 18 January at 17:00. The headline is "Mondays from 11 Jan to 29 Mar 2027", plus ten dates, and ten of its twelve Mondays are then crossed out. Should a headline's run have to be mostly at the usual time?
