# Whose Pupil, Which Days

When a child changes schools, one office often records the departure weeks after the other records the arrival. This page helps a district clerk to put that right. It compares two schools' rolls, calendars and attendance marks day by day, and proposes who had each child on which dates. The clerk settles each case, and gets corrected day counts for funding, and a list of the children who left without appearing elsewhere.

The page has no server. What's loaded, decided and filed stays in the browser, and what's only half typed lasts until a reload. It's written in Stet, whose pages are experimental, and has only been tried in Chromium.

    stet run --watch    # serves it at http://127.0.0.1:8080 (needs Node 22.15 or later)
    stet test           # runs the tests, some of them in Chromium
    stet prove          # proves the claims
    stet release        # writes the site to site/dist

Begin with the example, and read [Limits](#limits) before you file a return.

## An example

Ann moves to Second school on Wednesday, September 9, but First school keeps her on its roll until Friday. Second school has a holiday on Thursday.

Save these as three CSV files, under any names. They're First school's roll, calendar and marks.

```csv
id,name,born,from,to
F1,Ann Lee,2016-03-14,2026-09-07,2026-09-11
F2,Ben Ross,2016-07-01,2026-09-07,
```

```csv
kind,from,to
term,2026-09-07,2026-09-11
```

```csv
id,date,mark
F1,2026-09-07,P
F1,2026-09-08,P
F2,2026-09-07,P
F2,2026-09-08,P
F2,2026-09-09,P
F2,2026-09-10,P
F2,2026-09-11,P
```

These three are Second school's.

```csv
id,name,born,from,to
S1,Ann Lee,2016-03-14,2026-09-09,
S2,Cy Diaz,2015-11-20,2026-09-07,
```

```csv
kind,from,to
term,2026-09-07,2026-09-11
holiday,2026-09-10,
```

```csv
id,date,mark
S1,2026-09-09,P
S1,2026-09-11,P
S2,2026-09-07,P
S2,2026-09-08,P
S2,2026-09-09,P
S2,2026-09-11,P
```

1. The page opens with two invented schools. To clear them, go to Files, and choose "Start afresh" and then "Erase".
2. Drop each school's three files on its card. The page says "3 pupils compared. 1 case to settle".
3. Go to Cases. Ann's case says "The rolls add up to 200% on 3 school days, Sep 9 – Sep 11." She's proposed "Handover to Second school on Wed, Sep 9". Choose "Settle".
4. Go to Funding, which now has these counts.

| School | Claimed on the roll | Changed by settlements | Held back for open cases | Corrected days |
|-|-|-|-|-|
| First school | 10 | −3 | 0 | 7 |
| Second school | 6 | 0 | 0 | 6 |

First school has Ben's five days and Ann's first two. Second school has Cy's four, and Ann's Wednesday and Friday. A test runs this example from the text above.

## Using it

- **Files** loads each school's files, and closes a school for a day. The sample's files can be downloaded there as templates.
- **Cases** shows one pupil at a time, with both rolls and both sets of marks on a timeline, and a proposal under them. "The same in words" lists what its tooltips say. Settle the proposal as it is, drag the handover, or type other dates and shares. Look-alikes, such as Katherine and Kate, are put to you as a question. To change a pupil who has no open case, choose their name on Funding, and then "Correct anyway".
- **Unconfirmed** lists the children who left without appearing elsewhere, and takes an explanation for each.
- **Funding** has each school's corrected day count, and downloads of the counts and the settled dates. You also file, open and withdraw returns there.

A pupil whose case is open is *held back*, which means that neither school is funded for them until you settle it. So are two children who may be one, who count as two pupils held back.

### The files
Each school has three kinds of CSV file, in UTF-8.

| File | Columns | May also have |
|-|-|-|
| Roll | id, name, born, from, to | share (60% or 0.6), note |
| Calendar | kind (term or holiday), from, to | name, weekdays |
| Attendance | id, date, mark | |

Dates are written like 2026-10-09, and the files cover one school year at most. A file is refused whole if it has a bad row, a cell past its last heading, or one of these columns twice. Marks in which nobody is present are refused too, and so is a term with no end. A holiday with no end is one day. Files that are dropped together are loaded one by one.

**Marks add up.** A file replaces a mark only where it has a row for that id and date, and a row with a blank mark is passed over. The file is refused if the school's marks would then span more than 366 dates. Only "Remove marks" takes marks away, and it erases all of that school's.

**A marked day** is a school day on which someone is marked present, under an id that's on that school's roll or was on an earlier one. One such mark is enough for the whole school. Marks on any other day are ignored, as Files says, and the timeline leaves them out. Marks under an id that no roll has had are kept, and count once a roll has it.

### Closed days
To close one school for a day, such as for snow, give the date under its "Closed days" on Files, with a reason if you like. The date has to be one of that school's school days, past or still to come, and not closed already. So load its calendar first.

A closed day is a one-day holiday in every way, including the cases, the counts and later returns. The timeline names it by its reason, or else "Closed". If pupils were marked present or late that day, you're told how many, and asked. Their marks are kept, and count again after "Open again", which asks nothing.

Closed days outlast a reload, "Remove marks" and any newer file. If a newer calendar has no school on one anyway, it's still listed, and changes nothing.

### Returns
A return covers the dates after the previous return's count date, or from the start, through its own. The same date again gives adjustments alone. Each pupil has a line at each of their schools, with three figures:

- **Days** is their corrected count in the period.
- **Adjustment** is their corrected count through the previous count date, as it stands now, less all that earlier returns gave them at that school.
- **Total** is those two added, and may be negative.

A pupil who's held back gets 0 for all three, and the first return after they're settled makes up the difference. If newer files or a closed day have lowered a count, rightly or wrongly, the next return takes the difference back. You can withdraw only the latest return.

A return is refused if your name is blank, if its date is before the previous return's, or if the schools can't be compared. It's refused if either school has a school day after its last marked day and on or before the count date, though an earlier unmarked day doesn't stop it. It's also refused if the browser can't save it or can't read the earlier ones, since its days could then be paid twice.

### A new term or year
For a new term, load each school's calendar with the new term added to the earlier terms and their holidays, and then load the new marks. A settled pupil whose enrollment runs on into the new term comes back as "Records changed", and keeps what they were given while they wait to be settled again.

While a return is filed, a calendar is refused if it leaves out more than ten *covered* days, since the next return would take them back. Those are the school's days, other than closed ones, through the latest count date. If the returns can't be read, every date is taken to be covered. A day is left out if it's in none of the new calendar's terms, so a holiday inside a term isn't, however long it is.

For a new school year, download the returns and the unconfirmed list, and choose "Start afresh" before you load any of its files. That erases the files, closed days, decisions, list and returns, as "Restore the sample" does.

## Where the brief was silent

SPEC.md is the owner's brief. These are the other things that the page had to decide.

### Proposals and counts
- **The handover is the first day attended at the new school,** and the old school keeps the child through their last day attended. Days in between go to neither, unless you choose "Old school until handover". If both schools marked the child present on the day of the move, that day is split between them and is the handover, and moving it ends the split. A longer overlap counts as sharing, and its flag on the timeline is on the first day after that.
- **Absence isn't leaving.** Up to nine missed school days at either end of an enrollment are still counted, except where a full-time pupil changes schools. Ten move the date.
- **Shared pupils keep their recorded shares if those fit in 100%,** even through weeks on end at one school, since the ten days count only at either end. Shares that don't fit are cut to match attendance, in steps of 10%, and neither school is offered more than it claimed.
- **The year's counts run to the end of each calendar,** even if the marks stop earlier.

### Who is who
- **The same name and birth date are one child,** whatever the case, accents or word order. You can split a pair across the two rolls with "Not the same child?".
- **A newer roll corrects a child** if a row has their id and either their birth date or their name, however it's written, and their old name and birth date are gone. It doesn't if that row's child was already enrolled, as when a twin is given the other's id. You're shown each correction, and asked, before the roll is loaded.
- **A name that was corrected stays with the child who had it.** If a later roll adds someone else by that name and birth date, they're a new pupil. You're asked before they're paired with a child of that name at the other school, unless the same happened there.
- **If a roll makes two children of one,** what the returns gave counts for just one of them, and the next return puts both right.

### A newer roll's rows and ids
- **A child who's on a newer roll keeps the rows that ended before their first row on it,** and those rows' ids, unless it gives them to someone else. Their other rows are replaced, including any with no end. A row that's kept is counted even if it was a slip, so settle the case that it opens.
- **A child whom a roll leaves out has no rows counted.** They're proposed what their last rows would give, with those shares and breaks, from their first day attended at that school to their last. If no marks are left for them, the case is called "Left off the roll", gives their last rows, and proposes nothing there. If a later roll has them again, those are their earlier rows.
- **An id that a roll has changed still finds the child's marks,** whenever they're loaded, though it's shown only if a kept row has it. A later file's absence under the new id replaces that day's mark under the old one.
- **If a roll gives a child's id to someone else,** its marks are the new holder's from their first row under it, and earlier ones stay whose they were, whenever they're loaded. If a roll then changes that first row, the marks follow it. But a later first row may only be a new spell, so it hands nothing back to a child whose rows had already ended. A child who gets their own id back has it from their first row that hadn't ended when they lost it.

### Settlements
- **A settlement reopens** if newer files or a closed day change that pupil's roll dates or proposal, correct their name or birth date, or pair them differently, however clean the newer records look. Closing the first or last day of a period is one such change. The case is listed as "Records changed", and shows what was settled.
- **It doesn't reopen if nothing is left to settle,** and the rolls now give each school the settled share on every one of its school days. That pupil is counted as on the roll. Days that were left to neither school are still a gap once the rolls agree, so such a case is settled once more.
- **Only you can take a settlement back,** by "Reopen", or by splitting its pair. The records are then judged afresh, so any that are clean count as on the roll. But reopening a case that newer files had brought back never puts other shares in place of the settled ones.

### The unconfirmed list
- **A listed child keeps their last-seen date,** even if newer marks have only an earlier one. If the loaded files don't show the departure, the reason says so, and the days unseen are shown as "?". The same goes for a child who has been explained, so that the explanation can still be taken back. A child stays listed even if just one of several files that were dropped together listed them.
- **An explanation lapses for good** once any loaded marks show the child after it, even if those marks were a slip or are later replaced. A child whom a newer roll renames, pairs or parts is listed again too, until a roll undoes that. Either way, what was recorded is shown beside them.

### What's shown
- **The line beside "Settle"** gives a shared pupil's first shares and their dates. If the sharing stops, it gives the last date that both schools have, and then who has the pupil full time and from when. It says so if there are more periods. Sharing that lasts until either calendar ends has no end date.
- **On the timeline,** a period's label drops its dates, and then its share, where there's no room. Of one-day holidays in a row, only the first has its name drawn, and each has its tooltip.
- **The question about closing a day** counts each pupil once, however many ids they have. An id that isn't on the roll counts as one pupil.

### Work that an earlier version saved
It follows today's rules wherever it has the rows and ids that they need. Elsewhere an id's marks stay with its last holder, and a child who was left out is proposed full time. If it can't be told which of a child's ids a kept row had, they're all kept. A settlement whose proposal has changed comes back as "Records changed".

## Limits

Nearly all of these can give a wrong count or leave a child off the list, and the owner has chosen to leave them so.

- **Look-alikes on one roll aren't asked about,** since most are twins. So Ann Lee and Anne Lee, with one birth date, are both funded in full. If they're one child, take the extra days off one of them with "Correct anyway".
- **Two ids on one roll with one name and birth date are one child.** If they're really two, they show as a double claim, only one can be funded, and one who leaves isn't listed. Add a middle name to the file to tell them apart.
- **A newcomer with a leaver's id and birth date** is shown to you as a correction. If you accept it, their marks take the leaver off the list. So cancel, and give them an id of their own in the roll and the marks.
- **A pupil who's shared in blocks,** with a first or last block of ten school days or more, is an open case, and the other school isn't proposed its share of that block. "As on the rolls" settles it.
- **A calendar can still take back days that were claimed.** It may leave out ten, and each is compared only with the one that's loaded, so several in a row can leave out more. Any number can go by a holiday, or by a term with fewer weekdays. Closed days aren't among the ten, and opening one that a calendar has left out doesn't bring it back. Files warns only that those days' marks are ignored, so look at the next return's adjustments before you file it.

### Ids and names
- **If two children's rows cover the same dates under one id,** the files can't say whose marks they are, and they go to the id's new holder. The other child is an open case if the roll leaves them out, so type their periods. Or give each an id of their own in the roll and the marks, and load those after "Remove marks".
- **Until the roll that gives away an id is loaded,** its marks are all the earlier child's. So they can take that child off the list and end their explanation, and that child's absences can erase them. Load each roll before its marks.
- **A child who's paired isn't compared with any other record.** If Kate Lee moves, and comes back as Katherine Lee under a new id, any overlap is paid at both schools, and Kate is listed. Correct Kate's dates by hand and explain her, or have the roll use one name.
- **A paired child has the first school's name for them on both schools' lines of a return.** So the second school's Katherine Lee can be Kate Lee on its line. Go by the id, which is each school's own.
- **A middle name and a slip in the birth date together aren't asked about,** even with the same id. Both records are funded, and the earlier is listed. Correct either detail in the roll.

### Proposals
- **A shared pupil's split favors the school whose marks run later,** such as 90/10 in place of 60/40. Load both schools' marks to the same date before you settle, or type the shares.
- **One stray present mark at the old school makes a transfer "Shared".** Load a row that marks that day absent, or correct the periods.
- **If the old school's marks stop early,** its unmarked days before a handover are proposed for neither school. Load the rest, or choose "Old school until handover".
- **Before a school's first marked day, its roll is believed,** so a handover can be proposed too early. Load the earlier marks, or move the handover.
- **A part-time pupil who moves can be paid at both schools for up to nine days,** with no case. Correct the old roll's leaving date.
- **A row that had no end is replaced by a later one.** So a child who comes back is proposed the time away, and a new share is proposed from the start. Load a roll that has both rows, with an end on the first, or type the periods.
- **Closing a school's last day reopens those who are settled to its end,** and holds them back at both schools. Settle them again before you file.
- **Opening a day doesn't lengthen a settlement that was made while it was closed.** Reopen the case, and add the day.

### Listed children
- **"Away, and expected back" never runs out,** even if the child is withdrawn or never comes. Look through the explained children, and put back any who are overdue.
- **A row that ended before this school year** lists its child as "Not seen at either school". Leave such rows out of the roll, or record an explanation.
- **Closing and opening a day can leave a child listed** who wasn't before. Their next present mark takes them off, or record an explanation.

### Loading files
- **One present mark makes a whole school count as marked,** so a stray late one lets a return through. Read Files' warning about unmarked days before you file.
- **A correction to "absent" can't be loaded by itself.** Add a true row for someone who was present.
- **A marks file that's cut off can still load,** and pupils whose rows are missing can be listed and lose days. Load the whole file.
- **A share column with another heading,** such as "Share %", is passed over, and everyone is full time. Head it "share", and load the roll again.
- **A part-time row that's in a roll twice is added up,** and a row that's cut off after "from" is full time. Check part-time pupils' counts on Funding, and mend the roll.
- **Ditto marks can swallow a roll's rows,** since two lone `"` cells are read as one quotation. Take them out, and check the number of pupils on Files.
- **A holiday's weekdays are passed over,** so it takes every day in its dates. Give each day off its own row.
- **"Cancel" stops only one of the files that were dropped together.** So drop a roll by itself. If another school's files did load, choose "Remove marks", load the right calendar and marks, and record again any explanation that has lapsed.
- **A refusal isn't shown if you leave Files while the files load.** Stay until they have.

## What's proved and what's tested

"Proved" means that the prover has checked it for every input. The proofs are of the rules, mostly one step at a time, and nearly all leave open that a step could stop with an error. "Present" and "attended" mean marked present under an id that was the child's on that date.

**Whatever isn't called proved here is only tested.** That includes reading the CSV files, handing them and the clerk's choices to the right rule, saving, opening earlier work, long runs of files and decisions, and all that's shown, asked or downloaded. The page tests compare the sample's figures with sums done by hand, and load a whole year, and twelve returns, for two schools of 800.

### A pupil's settled shares never exceed one full enrollment on any date
These are proved:

- The check refuses just those settlements that hold more than 100% on some date, weekends included. Every corrected count comes from dates that passed it.
- Every child on a roll is in exactly one case, alone or paired with a child on the other roll.
- Two children are paired only if they match by name and birth date, or the clerk said that they're one. They're never both left unpaired, unless the clerk has split them.
- Two unpaired children, one at each school, are held back until the clerk has answered for those two, if they look alike or matched before a roll corrected one of them. Two with an id in common always look alike if they share a name or birth date too.

Which spellings are the same name, the other ways of looking alike, and checking a settlement again when it's read back are only tested. One child under two quite different names is counted as two.

### A double claim or a gap is an open case, and a holiday is never a gap
These are proved:

- A date is over 100% exactly when the pupil's rows, each cut to its school's calendar, add up to more than that.
- A gap is exactly a date between two of a pupil's enrollments, covered by none, on which all of their schools were open.
- A pupil with either is held back until the clerk has settled those very rows. Everyone who's held back is in the queue, as a case or a question.

Telling apart the other kinds of case is only tested.

### Each school's days follow its own calendar, less its closed days
These are proved:

- A school day is a teaching weekday in one of that school's terms, in none of its holidays, and not closed. The cases, counts and returns go by those days.
- A pupil's count at a school is the sum of their shares on its school days. Its total adds up exactly one line for each pupil that it has a record of.
- Closing takes away just that school day, and any other date is refused with no change. Opening gives back just that day, if the calendar has school then. Neither changes a file, a mark or the other school's days, and loading a file or removing marks leaves the closed days alone.
- Closing a day and opening it straight away leaves the files and every case as they were, though not always the unconfirmed list.

That the settlements, counts and returns are then as they were is only tested.

### A proposal follows the days attended
It's proved that every proposal comes to at most 100% on any date, and gives each school some share of every school day on which it marked the child present.

More is proved of a pupil who's full time on all their rows, counted or not, and attends one school and then the other. After the new school's first marked day:

- The old school gets nothing after their last day there, and the new one nothing before their first, whatever the rolls say. If that's the same day, each has half of it.
- Each school has the other days attended there in full, and those missed in between if the child has one row on its roll.

That doesn't cover a child with a row that's wholly on the wrong side of the move, and has no marked day in it. What anyone else is proposed, and the rule of ten missed days, are only tested.

### A child who's left out of a roll gains no days, and one who comes back keeps their rows
These are proved:

- With the same marks, a child who's left out is proposed no more on any of that school's days than if their last rows were counted, and nothing after their last day attended there. Rows that are wholly outside its calendar play no part.
- That child is an open case until they're settled, unless they're marked absent there, have lost no id, and would be proposed nothing there on those rows.
- A child on a newer roll has all the rows and ids that it gives them, and just those earlier rows that had ended before these. They keep every id that no roll has given to someone else.

Finding a child's last rows, the rest of these children's proposals, and that loading a roll twice is the same as loading it once are only tested.

### A child who left without appearing elsewhere stays listed until they're explained or seen again
It's proved that a child is listed in each of these cases:

- They once attended, and both schools have lost them. A school has lost a child if it never saw them, if it has marked ten school days since it did, or if on its latest marked day they were neither on its roll nor present.
- They've attended neither school, and were expected on a marked day or have been left out of the roll.
- They haven't been seen since before they were due at their new school, and it has marked a day without them, even if the old roll is still open.
- Their last day attended was at just one school, its roll has since withdrawn them, and either school has marked a later day on which that school was open.

These are proved too:

- Nobody is listed unless the loaded files show that they left, which they never do of a child who was present on the very latest marked day, or they were listed before and haven't been seen since.
- A missing child is still missing, and last seen no earlier, after a file is loaded, marks are removed, or a day is closed or opened, unless the marks then have them present on a later day. That holds however they're renamed, paired or parted, and even if the schools can't be compared.
- While a child is missing, nothing but an explanation takes them off the list, not even a settlement. It lapses if they're seen later, and once that's saved it never counts again.
- A newer roll never removes an earlier child's record, or takes them for a child who was enrolled beside them.

Saving who was missing, and any lapses, at each change is only tested. So are refusing a blank explanation, and the warning before a file that hides a departure.

### Marks count for the right child, in whatever order they're loaded
These are proved:

- A readable file that's added to a school's marks is refused just when they'd span more than 366 dates, and then changes nothing. Otherwise it replaces just the marks that it has rows for, and perhaps those under a child's old id on dates when it has that child absent.
- Absences never make a marked day, and nor do marks under an id that no roll has had. A pupil is present on just the marked days on which an id that was then theirs is marked present.
- When a roll gives an id to a child who isn't its last holder, whoever had its marks on a date before all of the newcomer's rows still has them.

The other rules about marks and ids are only tested, as are these:

- Marks loaded month by month, in any order, give the same cases and counts as one file.
- One pupil's absences never change another's case, count or place on the list, unless they replace a day's only "present". Files warns of days with only absences.
- Marks under an id that no roll has had change no case, count, list or return. Files says so, and a school with no others can't be compared.

### Settled shares are never replaced unless the case comes back to the clerk
These are proved, assuming that no two pupils share the 64-bit hash of names and birth dates under which settlements are filed:

- A pupil who has a settlement is either held back, or funded for just the shares in their latest one, on every school day.
- A settlement follows its child through a corrected name or birth date, and through pairing or parting, unless the clerk splits its pair. A newer roll passes it on only to a child with the same name and birth date, or the same id.
- Settling makes the new settlement the only one that counts. "Reopen" removes it, or marks it as withdrawn if it replaced an earlier one. Neither changes another pupil's.

That a roll which was corrected as settled opens no case is only tested.

### No day is paid twice or lost, and a filed return never changes
These are proved:

- A return has the lines, days and adjustments that "Returns" describes, and is refused for the name, the date, the comparison and the marks just as that says.
- Once it's filed, each pupil who isn't held back has been given, over all the returns, exactly their corrected count at each school through its date. One who's held back keeps what they had.
- An earlier line counts for exactly one child who has or once had that name and birth date, if the school has any. So it follows them through corrections, pairing and parting.
- Filing a return leaves every earlier one as it was, names included. Withdrawing takes away only the latest, and only if the clerk chose that one.
- A calendar that can be read is refused just when it leaves out more than ten covered days, and then changes no file and no list. So after any one file, all but ten are still inside a term.

The lines' names and ids, each school's total, and the number held back are only tested. So is finding the covered days from the latest count date, even one that another tab has just filed, and that a refused calendar leaves decisions and returns alone.

### Nothing is erased without a yes
That's proved of "Start afresh", "Restore the sample", "Remove marks" and "Withdraw". The proof rests on Stet's experimental model of pages.

## The code

It's all in site/src. office.stet holds what's saved, and views/ and timeline/ draw it. files/ reads and writes CSV, and sample/ has the invented schools. rules/ has the rules and their claims, with no vars or views, and rules/proofs/ has the claims that span several calls.

| To find | Read, in rules/ |
|-|-|
| A pupil's dates, and what's proposed | `stays`, `plan` and `proposal`, which make the best start. `handover` says what a proposal owes a pupil who moves. |
| Every change to the files or closed days | `Records.apply` in `records`. A new kind of change is one more case of `Change`, so it keeps the missing children too. |
| What a child is, and how a newer roll is merged | `roll` and `newer_roll` |
| How a child's ids fit together, and whose each mark is | `mark_owners` |
| A child whom a roll leaves out | `left_out` |
| School days and marked days | `calendar`, `closures` and `year` |
| All that follows from the files | `findings`, which uses `pairing`, `cases` and `departures`. `listings` carries the unconfirmed list across a change. |
| Decisions, counts and returns | `settlements`, `funding`, `returns`, and `cabinet`, which keeps the filed ones |
| What the clerk is told or asked | `wording`, `checks` and `cautions` |
| Work that an earlier version saved | `old_saves`, which brings it up to date as it's read |

A spec function, or a test's slow model, is kept apart from the code that it checks, however alike they look.

A module's tests are beside it. Page tests that cross several screens are at the top of site/src, and are named for their subject: `came_back`, `corrected_names`, `example`, `ids`, `left_out`, `monthly_marks`, `new_term`, `snow_day`, `still_listed` and `still_settled`. The tests share `helpers` for dates and pupils, `two_schools` for small files, `browsing` and `filing` for steps on the page, and rules/`drawn_rolls` for generated rolls.

The page uses Stet's look, icons, data table, dialogs, toasts, tooltips and uploads. It does without some parts that might have fitted:

- **range_slider** isn't used, because a period's ends have to snap to one school's days, and a handover moves two periods at once.
- **data_table** isn't used for the closed days, because they're a short list that's always in date order.
- **tabs** isn't used, because each screen has its own address, and so is a link.
- **panes** isn't used, because the queue needs only one width, and on a phone it takes turns with the case.
- **undo** isn't used, because each decision has its own way back, which still works after a reload or from another tab.
