# Reviews

## 2027-01-09, of f475a21

I read the rules, the file readers and the screens, and drove the page in Chromium with tests that aren't committed. I found three bugs. None comes from closed days.

These came out right: four returns across closing and opening days, a corrected name, settling again, removed marks and a reload; a settlement over 100% on a Sunday; calendars that leave out ten and eleven days; closing one day from two tabs, and erasing from another tab while the question is up; closing a day while storage is full; odd dates, shares, separators and line ends; Files on a phone; and twelve returns for two schools of 2,500, which took 25 s with the loading.

In every case below, both schools teach Monday to Friday from 2026-09-07 to 2026-12-18. First school is off October 12 to 16, and Second school October 19 to 23, so each has 70 school days. Each has a pupil of its own who's always present, as in site/src/two_schools.tests. The other children are at First school, full time, and present on every day of their rows, unless it says otherwise. Every question gets a yes.

### Bugs

#### 1. A leaver's days are taken back, with no case, when a newcomer is given their id
**Input:** Gil (id g, born 2016-03-14) is on the roll from September 7 to 25. Load the marks through October 30, and file a return for that date, which gives him 15 days. Load a roll that leaves him out, and has Hal (id g, born 2015-05-05) from November 2. Load the rest of the marks, and look at a return for December 18.

**Right:** Gil keeps his 15 days, or is held back for the clerk, as he is if the roll only leaves him out. Hal counts 35. They differ in name and birth date, and the September marks are from before Hal's first row. SPEC.md goes by the days actually attended, and README.md says that no day is lost.

**Seen:** Gil is "As on the roll" at 0, with no case, and his line is 0, −15, −15. Hal is an open case, said to have attended from September 7, and is proposed 70. Settled as proposed, he's paid 70, so the school gets 70 for the two of them in place of 50. The only question was "This roll leaves out 1 child", and it's the same if one roll drops Gil and a later one adds Hal. If Hal's marks are loaded just before his roll, Gil is also listed as "Not seen at either school".

README.md says that when a later roll gives a child's old id to a newcomer, "the child keeps its marks from before the newcomer's first row". That fails in two more ways:

- **The child came back.** Gil is g from September 7 to 25, and a second roll has him as g2 from November 2. A third also has Hal as g from November 30. Load the marks as they come. Gil should be proposed 50, and Hal count 15. They're proposed 35 and 70.
- **The marks come after the rolls.** Gil is there all autumn. A second roll changes his id from g to g2, and a third adds Hal as g from November 2. If September's and October's marks are loaded before those two rolls, they count 70 and 35, which is right. Loaded after them, both are open cases, and Gil is proposed 35 and Hal 70. Just loading that file a second time opens the same case for Hal.

#### 2. Marks that Files says are ignored let a return through, and can list the whole school
**Input:** First school's marks end on September 30, and Second school's on October 9, so a return for October 9 is refused. Drop Second school's marks for October 1 to 9 on First school by mistake. Their only id, Q1, isn't on its roll.

**Right:** the return is still refused, and no case or list changes. Files says "Marks are ignored for ids that aren't on the roll: Q1", and none of First school's pupils has a mark in October.

**Seen:** nothing is asked, and the return is filed, with 25 days for each of First school's pupils and nobody held back. With the same slip for October 1 to 30, every pupil at First school is listed as "no longer attending", and is an open case that's proposed 18 days in place of 70. A return for October 30 is then offered with 0 for all of them.

#### 3. A part-time leaver is proposed full time once a roll leaves them out
**Input:** Kit is on the roll at 50% from September 7 to October 2, and is marked present on all 20 days. A return for October 30 gives her 10. Load a roll that has only today's pupils, and settle her case as proposed.

**Right:** 10 days, at 50%. No roll ever claimed more for her, and her marks haven't changed.

**Seen:** she's proposed at 100%, for 20 days, and nothing on her case says that she was half time. The next return gives her 0, 10, 10, so she's paid double.

### For the owner to decide
I saw each of these. They may be deliberate, but each can give a wrong count or a wrong list.

- **A share column with another heading is passed over in silence.** Under "Share %" or "share (%)", a pupil at 50% counts 70 in place of 35. Should Files name the columns that it didn't read?
- **A part-time row that's in a roll twice is added up.** Two identical rows at 50% count 70, with no case or warning. A row that's cut off after "from" is also taken as full time.
- **A child who comes back after a row with no end is proposed the time away.** Gil attends until September 25 on such a row, and is settled so. One roll leaves him out, and the next has him from November 2. He's proposed 70, where his two spells come to 50.
- **One mark makes a whole school count as marked.** With First school's marks ending on September 30, one "present" on December 18 lets through a return that gives all its pupils 70. Only Files says that 51 days have no marks.
- **A part-time pupil who moves is paid at both schools for up to nine days.** At 50%, with her last day at First school on October 2, its roll closed on October 22, and Second school from October 5, she counts 14.5 and 25 with no case. Her attendance gives 10 and 25.
- **Before a school's first marked day, its roll is believed.** Ben last attends First school on September 18. Second school claims him from September 7, but its marks begin on October 5. The handover is proposed for September 21, under a sentence that says he first attended on October 5.
- **A holiday's weekdays are passed over in silence.** A holiday from November 2 to 27 with weekdays "Fri" takes away 20 days, and not 4.
- **A correction to "absent" can't be loaded by itself,** since a file with nobody present is refused.
- **Closing a school's last day reopens those who are settled to the end there,** and holds them back at both schools.
- **Opening a day doesn't lengthen a settlement that was made while it was closed.** Ben last attends First school on September 28, and Second school has him from October 5. Close First school on October 2, settle him by "Old school until handover", and open the day. He's still settled at 19, and October 2 goes to neither school.
- **Closing and opening a day can leave a child listed who wasn't before.** Gil's rows are September 7 to October 27, and October 30 on. He's absent on October 30, where the marks end. Close that day and open it, and he's listed.

The five Limits in README.md, which the owner has already chosen, behave as they're described. A holiday whose end is typed as 2027 in place of 2026 was loaded with no question, and the next return took back 68 of a pupil's 69 days.

## 2027-01-09, of d58f559

This is a second review of the same code, so it looks where the first didn't: marks files whose dates overlap, schools whose marks end on different days, rolls that change two things at once, and what follows a "Cancel". I drove the released build in Chromium, with scripts that aren't committed, and found four more bugs. None comes from closed days.

These came out right: 18 runs of random calendars, rolls and marks for 40 children, in which every case was opened and its handles moved, and a return filed, with no panic; renumbering a school of 2,500, listing nearly all of it, and loading the other school's roll and then its own, at under two seconds a step; leaving Files while good files load; settling and filing while storage is full; twins with Hindi, Thai and Japanese names; pairing and then parting across returns; turned-down school names; and bad addresses.

The schools, the children and the answers are as in the review above. A child who's on the roll and isn't present is marked absent, and a return's figures are days, adjustment and total.

### Bugs

#### 1. One pupil's absence, dated outside its file's month, erases the other pupils' marks
**Input:** Ann is on First school's roll from September 7 to November 6, and present through October 2. She's at Second school from October 5. Cara is at First school all autumn. Load the marks through October 30, settle Ann as proposed, and file a return, which gives her 20 at First school. Load the marks for November 2 to December 18. First school's file has one more row, which excuses Cara on September 14. Settle whatever is open as proposed, and look at a return for December 18.

**Right:** Ann stays settled at 20, and her line at First school is 0, 0, 0, as it is without that row. README.md says that "Absences entered for one pupil never change another's case, count or place on the list".

**Seen:** nothing is asked, and everyone in the file loses their marks for September 14 to October 30. Ann is reopened, said to have last attended on September 11, and proposed 5. Her line is 0, −15, −15. Files warns only afterwards, that those days have no marks. If the row is dated September 7, and a child who left on September 25 isn't in the later file, every pupil who's been there all autumn is an open case, and is proposed 35 in place of 70.

Planned absences do it too, and break "Marks loaded month by month, in any order, give the same cases and counts as one file". Gil's row has no end, and he's present through November 6. The file that runs to October 30 also excuses Cara for November 2 to 13. If it's loaded before November's, Gil is proposed 40, which is right. If it's loaded after, he's proposed 35.

The page is following "Marks add up" to the letter here. So that rule and these two can't all hold as they're written, and the owner asked for all three.

#### 2. A corrected birth date makes two children of one, if the name's case or order changed too
**Input:** Ann Lee (id a, born 2016-03-14) is on First school's roll from September 7 to October 9, and present through October 2. She's at Second school from October 5, under id q, so she's an open double claim of 5 days. Load a roll for First school that has her as ANN LEE, born 2016-03-15, with the same id and dates.

**Right:** the clerk is shown the correction, and then asked whether the two are one child, as happens if the roll spells her Ann Lee. She's held back meanwhile, and is owed 20 and 50. README.md says that a row with a child's id and name corrects them, and that names are the same "whatever the case, accents or word order".

**Seen:** the only question is "This roll leaves out 1 child". Her case is gone, and a return for December 18 gives her 25 and 50 with nobody held back, so October 5 to 9 is paid at both schools. She's also listed as not having appeared at Second school. A child who's at one school alone is counted rightly, but her old record is listed as "Not seen at either school". That happens with "Lee, Ann" too.

#### 3. A child who left twice is proposed the time away, once a roll leaves them out
**Input:** Dee's rows are September 7 to 25, and November 16 to December 4. Settle her gap as proposed, and file a return for December 4, which gives her 30. Load a roll that has only today's pupils, and settle her as proposed again.

**Right:** 30 days. No roll ever claimed the time between, and her marks haven't changed.

**Seen:** she's proposed September 7 to December 4, which is 60 days, under a sentence that says she attended on 30. The next return gives her 0, 30, 30, so she's paid double. It's like the first review's third bug, but with dates in place of a share.

#### 4. A shared pupil's split favors the school whose marks run later
**Input:** Cara is on both rolls at 100% all autumn. She attends First school from Monday to Wednesday, and Second school on the other days. First school's marks run to December 18, and Second school's to September 30. Settle her as proposed, and file a return for September 30.

**Right:** about 60% and 40%, which gives 10.8 and 7.2. README.md says that such shares are "cut to match attendance", and she has missed none of her days at either. With both schools' marks ending on September 30, she's proposed 70% and 30%.

**Seen:** she's proposed 90% and 10%, and is paid 16.2 and 1.8. The case's sentences don't say that Second school's marks stop early. With First school's just a month ahead, it's 80% and 20%. The case does reopen when the missing marks come. If Second school's October never does, she counts 49 and 21 for the autumn, in place of 42 and 28.

### For the owner to decide
I saw each of these. They may be deliberate, but each can give a wrong count or a wrong list.

- **"Cancel" stops only one of the files that were dropped together.** Drop Second school's roll, calendar and marks on First school by mistake. The question says to cancel if it's a different school, but the calendar and the marks then load unasked. If both schools have an id 2, First school's child, missing since September 25, is taken off the list and counts 70. Loading the right files again lists him again, but an explanation that he had has lapsed.
- **"Away, and expected back" never runs out.** Gil is explained so after September 25. He stays off the list if a later roll withdraws him, or if it has him due back on November 9 and he never comes.
- **A new share is proposed backwards.** Kit is full time on a row with no end, and has been given 35 days through October 30. The next roll has only her row at 50% from November 2. She's proposed 50% from September 7, and the next return takes back 17.5.
- **A child who's paired isn't compared with any other record.** Kate Lee moves to Second school, and comes back on November 9 as Katherine Lee under a new id. Second school's roll has her until November 19. Nothing is asked, those nine days are paid at both schools, and she's listed as missing.
- **A middle name and a slip in the birth date aren't asked about, even with the same id.** Ann Lee, born March 4, and Ann Marie Lee, born April 3, are both paid for five days of overlap, and the first is listed.
- **A refusal is lost if the clerk leaves Files while the files load.** I dropped three months of marks for 800, a calendar, and a roll with a bad date, and went straight to Cases. The roll wasn't loaded, and no screen said so, even on going back. The click has to come before the loading ends, which is soon.
- **Ditto marks can swallow rows.** In a tab-separated roll, two rows whose note is a lone `"` are read as one, and the second child is left out with no refusal.
- **A marks file that's cut off in the middle of a date is loaded.** It erases the last pupil's later marks with no warning, so he's listed as no longer attending.
- **A row that ended last June puts the child on this year's list,** as "Not seen at either school".
- **A return gives a paired child First school's name at both schools.** Second school's Katherine Lee is Kate Lee on its line.
