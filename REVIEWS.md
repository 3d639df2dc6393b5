# Reviews

## 2027-01-09, of f475a21

I read the rules, the file readers and the screens, and drove the page in Chromium with tests that aren't committed. I found three bugs. None comes from closed days.

These came out right: four returns across closing and opening days, a corrected name, settling again, removed marks and a reload; a settlement over 100% on a Sunday; calendars that leave out ten and eleven days; closing one day from two tabs, and erasing from another tab while the question is up; closing a day while storage is full; odd dates, shares, separators and line ends; Files on a phone; and twelve returns for two schools of 2,500, which took 25 s with the loading.

In every case below, both schools teach Monday to Friday from 2026-09-07 to 2026-12-18. First school is off October 12 to 16, and Second school October 19 to 23, so each has 70 school days. Each has a pupil of its own who's always present, as in site/src/two_schools.tests. The other children are at First school, full time, and present on every day of their rows, unless it says otherwise. Every question gets a yes.

### Bugs

#### 1. A leaver's days are taken back, with no case, when a newcomer is given their id
**Input:** Gil (id g, born 2016-03-14) is on the roll from September 7 to 25. Load the marks through October 30, and file a return for that date, which gives him 15 days. Load a roll that leaves him out, and has Hal (id g, born 2015-05-05) from November 2. Load the rest of the marks, and look at a return for December 18.

**Right:** Gil keeps his 15 days, or is held back for the clerk, as he is if the roll only leaves him out. Hal counts 35. They differ in name and birth date, and the September marks are from before Hal's first row. SPEC.md goes by the days actually attended, and README.md says that no day is lost.

**Seen:** Gil is "As on the roll" at 0, with no case, and his line is 0, −15, −15. Hal is an open case, said to have attended from September 7, and is proposed 70. Settled as proposed, he's paid 70, so the school gets 70 for the two of them in place of 50. The only question was "This roll leaves out 1 child", and it's the same if one roll drops Gil and a later one adds Hal. If Hal's marks are loaded just before his roll, Gil is also listed as "Not seen at either school".

README.md says that when a later roll gives a child's old id to a newcomer, "the child keeps its marks from before the newcomer's first row". That fails in two more ways:

- **The child came back.** Gil is g from September 7 to 25, and a second roll has him as g2 from November 2. A third also has Hal as g from November 30. Load the marks as they come. Gil should be proposed 50, and Hal count 15. They're proposed 35 and 70.
- **The marks come after the rolls.** Gil is there all autumn. A second roll changes his id from g to g2, and a third adds Hal as g from November 2. If September's and October's marks are loaded before those two rolls, they count 70 and 35, which is right. Loaded after them, both are open cases, and Gil is proposed 35 and Hal 70. Just loading that file a second time opens the same case for Hal.

#### 2. Marks that Files says are ignored let a return through, and can list the whole school
**Input:** First school's marks end on September 30, and Second school's on October 9, so a return for October 9 is refused. Drop Second school's marks for October 1 to 9 on First school by mistake. Their only id, Q1, isn't on its roll.

**Right:** the return is still refused, and no case or list changes. Files says "Marks are ignored for ids that aren't on the roll: Q1", and none of First school's pupils has a mark in October.

**Seen:** nothing is asked, and the return is filed, with 25 days for each of First school's pupils and nobody held back. With the same slip for October 1 to 30, every pupil at First school is listed as "no longer attending", and is an open case that's proposed 18 days in place of 70. A return for October 30 is then offered with 0 for all of them.

#### 3. A part-time leaver is proposed full time once a roll leaves them out
**Input:** Kit is on the roll at 50% from September 7 to October 2, and is marked present on all 20 days. A return for October 30 gives her 10. Load a roll that has only today's pupils, and settle her case as proposed.

**Right:** 10 days, at 50%. No roll ever claimed more for her, and her marks haven't changed.

**Seen:** she's proposed at 100%, for 20 days, and nothing on her case says that she was half time. The next return gives her 0, 10, 10, so she's paid double.

### For the owner to decide
I saw each of these. They may be deliberate, but each can give a wrong count or a wrong list.

- **A share column with another heading is passed over in silence.** Under "Share %" or "share (%)", a pupil at 50% counts 70 in place of 35. Should Files name the columns that it didn't read?
- **A part-time row that's in a roll twice is added up.** Two identical rows at 50% count 70, with no case or warning. A row that's cut off after "from" is also taken as full time.
- **A child who comes back after a row with no end is proposed the time away.** Gil attends until September 25 on such a row, and is settled so. One roll leaves him out, and the next has him from November 2. He's proposed 70, where his two spells come to 50.
- **One mark makes a whole school count as marked.** With First school's marks ending on September 30, one "present" on December 18 lets through a return that gives all its pupils 70. Only Files says that 51 days have no marks.
- **A part-time pupil who moves is paid at both schools for up to nine days.** At 50%, with her last day at First school on October 2, its roll closed on October 22, and Second school from October 5, she counts 14.5 and 25 with no case. Her attendance gives 10 and 25.
- **Before a school's first marked day, its roll is believed.** Ben last attends First school on September 18. Second school claims him from September 7, but its marks begin on October 5. The handover is proposed for September 21, under a sentence that says he first attended on October 5.
- **A holiday's weekdays are passed over in silence.** A holiday from November 2 to 27 with weekdays "Fri" takes away 20 days, and not 4.
- **A correction to "absent" can't be loaded by itself,** since a file with nobody present is refused.
- **Closing a school's last day reopens those who are settled to the end there,** and holds them back at both schools.
- **Opening a day doesn't lengthen a settlement that was made while it was closed.** Ben last attends First school on September 28, and Second school has him from October 5. Close First school on October 2, settle him by "Old school until handover", and open the day. He's still settled at 19, and October 2 goes to neither school.
- **Closing and opening a day can leave a child listed who wasn't before.** Gil's rows are September 7 to October 27, and October 30 on. He's absent on October 30, where the marks end. Close that day and open it, and he's listed.

The five Limits in README.md, which the owner has already chosen, behave as they're described. A holiday whose end is typed as 2027 in place of 2026 was loaded with no question, and the next return took back 68 of a pupil's 69 days.
