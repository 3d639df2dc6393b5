# Whose Pupil, Which Days

A page for a district clerk. It compares two schools' rolls, calendars and attendance marks day by day, to settle transfers, double claims, and gaps in which a child belonged to neither school. It has no server, and what's loaded, decided and filed stays in the browser. What's only half typed lasts until the page is reloaded.

It's written in Stet, whose pages are experimental. It has only been tried in Chromium.

    stet run --watch    # serves it at http://127.0.0.1:8080 (needs Node 22.15 or later)
    stet test           # runs the tests, some of them in Chromium
    stet prove          # proves the claims
    stet release        # writes the site to site/dist

## Using it

It opens with two invented schools, so there's nothing to load first.

- **Cases** shows one pupil at a time, with both rolls and both sets of marks on a timeline, and a proposal under them. "The same in words" lists what its tooltips say. Settle it as it is, drag the handover, or type other dates and shares. Look-alikes, such as Katherine and Kate, are put to you as a question.
- **Unconfirmed** lists the children who left without appearing elsewhere, and takes an explanation for each.
- **Funding** has each school's corrected day count, and downloads of the counts and the settled dates. It's also where returns are filed, opened and withdrawn.
- **Files** loads your own schools. Choose "Start afresh", and give each one three kinds of CSV file, in UTF-8. The sample's files can be downloaded there as templates. It's also where a school is closed for a day.

| File | Columns | May also have |
|-|-|-|
| Roll | id, name, born, from, to | share (60% or 0.6), note |
| Calendar | kind (term or holiday), from, to | name, weekdays |
| Attendance | id, date, mark | |

Dates are written like 2026-10-09, and the files cover one school year at most. A file with a bad row is refused whole, as is one with a cell past its last heading, or with one of these columns twice. So are marks in which nobody is present, and a calendar in which a term has no end. A holiday with no end is one day.

**Marks add up.** A marks file replaces a mark only where it has a row for that id and date, and all other marks stay. It's refused if the school's marks would then span more than 366 dates. If a newer roll changes a child's id, their marks still count for them. If a roll gives a child's id to someone else, its marks are the new holder's from their first row under it, and the earlier ones stay whose they were, whenever they're loaded. "Remove marks" erases one school's marks, after a yes.

**A closed day** is a one-day holiday at one school, such as for snow. On Files, give the date under that school's "Closed days", with a reason if you like. It counts as a holiday for the school's number of school days, the cases, the counts, the timeline and later returns. Filed returns stay as they are, and the next one adjusts.

- The date has to be one of that school's school days, past or still to come, and not closed already. So the school needs a calendar first.
- If the school has marked anyone present or late that day, you're told how many pupils, and asked. The marks are kept, and count again after "Open again", which asks nothing.
- Closed days outlast a reload, "Remove marks" and any newer file. One on which a newer calendar has no school anyway is still listed, and changes nothing. "Start afresh" and "Restore the sample" erase them.

**A return** covers the dates after the previous return's count date, or from the start, through its own. The same date again gives adjustments alone. It has a line for each pupil at each school:

- **days** is their corrected count in the period.
- **adjustment** is their corrected count through the previous count date, as it stands now, less all that earlier returns gave them at that school.
- **total** is those two added, and may be negative.

A pupil who's held back gets 0 for all three, and the first return after they're settled makes up the difference. A return is refused with a blank name, with a date before the previous return's, while the schools can't be compared, or if either school has a school day after its last marked day and on or before the count date. Only the latest return can be withdrawn, after a yes. "Start afresh" and "Restore the sample" erase them all.

**For a new term,** load each school's calendar with the new term added to the earlier terms and their holidays, and then the new marks. A settled pupil whose enrollment runs on into the new term comes back as "Records changed", and keeps what they were given while they wait to be settled again.

**For a new school year,** download the returns and the unconfirmed list, and choose "Start afresh". Only then load any of the new year's files.

**While a return is filed,** a school's calendar is refused if it leaves out more than ten days, since the next return would take them back. A day is left out if it's a school day on that school's loaded calendar, isn't closed, is on or before the latest return's count date, and is in none of the new calendar's terms. A holiday inside a term isn't left out, however long it is. See Limits for what this doesn't stop.

## The rules that it keeps

"Proved" means that the prover has checked it for every input. These gaps apply to all the rules below:

- **The proofs are of the rules, and mostly of one step at a time.** Reading the CSV files, handing them and the clerk's choices to the right rule, saving, and all that's shown or downloaded are only tested. So are long runs of files and decisions.
- **"Present" and "attended" mean marked present under an id that was the child's on that date.** The files can't always say whose it was (see Limits).
- **A "marked day" is a school day on which someone is marked present,** under an id that's on that school's roll, or was on an earlier one. One such mark is enough for the whole school.
- **Nearly all the proofs leave open that a step could stop with an error.**

### A pupil's settled shares never exceed one full enrollment on any date
**Proved:**

- No settlement holds more than 100% on any date, weekends included, and the check refuses only those that do. Every corrected count comes from dates that passed that check.
- Every child on a roll is in exactly one case, alone or paired with a child on the other roll.
- Two children are paired only if they match by name and birth date, or the clerk said that they're one. Two such children are never both left unpaired, unless the clerk has split them.
- Two unpaired children, one at each school, are put to the clerk if they look alike, or if they matched before a roll corrected one of them. Both are held back until the clerk has answered for those two.
- Two with an id in common always look alike if they also have the same name or the same birth date.

**Only tested:** which spellings count as the same name, and the other ways of looking alike. One child who's entered under two quite different names is counted as two. A saved settlement is checked against 100% each time that it's read back.

### A double claim or a gap is an open case until it's settled
**Proved:** a date is found to be over 100% exactly when the pupil's rows add up to more than that. A row counts only from the start of its school's calendar to the end. A pupil with such a date, or with a gap, is funded at neither school until the clerk has settled those very rows. Everyone who's held back is in the clerk's queue, as a case or as a question.

**Only tested:** telling apart the other kinds of case, and the sentences that describe a case.

### A handover follows the last and first days attended
**Proved,** of every proposal: it comes to at most 100% on any date, and each school gets some share of every school day on which it marked the child present.

**Proved,** of a pupil who's full time on all their rows, even dropped ones, and who attends one school and then the other, on the dates after the new school's first marked day:

- The old school gets nothing after their last day there, and the new one nothing before their first, whatever dates the rolls give.
- Each school has the days attended there in full. If the child has one row on its roll, it also has the school days that they missed in between.
- If both marked the child present on the day of the move, each has half of it.

That leaves out a child with a row that's wholly after the move at the old school, or wholly before it at the new one, if none of that row's days has been marked.

**Only tested:** the dates and shares that are proposed for anyone else, such as a part-time pupil or one who moves and comes back, the rule of ten missed days, and the handover date that's shown.

### A child whom a roll leaves out is never proposed more for it
They're proposed what their last rows would give, with those shares and the breaks between them, from their first day attended at that school to their last.

**Proved:** with the same marks, they're proposed no more on any of that school's days than if those rows were counted, and nothing after their last day attended there.

It's also proved that they're an open case until they're settled. The one exception is a child who's marked absent there, has lost no id to another child, and would be proposed nothing there on those rows.

**Only tested:** that those are the rows that they last had, that they're proposed no less while they were attending, and what the other school is proposed. Rows that are wholly outside the school's calendar play no part.

### Holidays never count as gaps, and each school's days follow its own calendar
**Proved:**

- A school day is a teaching weekday in one of that school's terms, in none of its holidays, and not closed.
- A gap is exactly a date between two of a pupil's enrollments, covered by none, on which all of that pupil's schools were open. So it's never a holiday at one of them.
- A pupil's count at a school is the sum of their shares on that school's school days.
- A school has exactly one line for each pupil that it has a record of, and its total is the sum of those lines.

### A child who left without appearing elsewhere stays listed until someone records an explanation
**Proved:** each of these is listed.

- A child who once attended, and whom both schools have lost. A school has lost a child if it never saw them, if it has marked ten school days since it did, or if on its latest marked day they were neither on its roll nor present.
- A child who has attended neither school, and was expected on a marked day or has been dropped from the roll.
- A child who hasn't been seen since before they were due at their new school, from the first day that it marks without them. The old roll may still be open.
- A child whose last day attended was at just one school, and whose roll there has since withdrawn them. They're listed once either school has marked a later day on which that school was open.

These are proved too:

- A child who was present on the very latest marked day isn't listed, unless they were already.
- While a child is missing, only an explanation takes them off the list. It lapses if they're seen later and leave again, and once that's been saved it never counts again.
- A newer roll never removes the record of an earlier child, and never takes them for a child who was already enrolled beside them.

**Only tested:** the reason that's given for each child, refusing a blank explanation, and saving a lapse before a file is loaded. Settlements play no part in the list.

### Whatever files are loaded, a listed child stays listed until they're explained or seen on a later day
Counts and cases follow the loaded files, and the list also remembers who was on it.

**Proved:** a missing child is still missing, and last seen no earlier, after a file is loaded, a school's marks are removed, or a day is closed or opened. The one exception is if the marks then have them present on a later day. That holds however they're renamed, paired or parted, and even if the schools can no longer be compared. Nobody is listed unless the loaded files show that they left, or they were listed before and haven't been seen since.

**Only tested:** that the page tells each of those steps who was missing, the warning before a file that hides a departure, and that "Start afresh" and "Restore the sample" forget the list.

### Absences entered for one pupil never change another's case, count or place on the list
**Proved:** absences alone never make a day a marked day.

**Only tested:** the rest of the rule, and that Files warns of days with only absences. Changing a day's only "present" to "absent" does unmark that day for everyone.

### Marks under an id that no roll has had change no case, count, list or return
They're kept, and count once a roll has that id.

**Proved:** they never make a day a marked day.

**Only tested:** the rest of the rule, what Files says of them, and that a school with no other marks can't be compared.

### A child who comes back keeps their earlier days
When a newer roll has a child, each of their earlier rows that ended before their first row on it is kept. So is that row's id, unless the newer roll gives it to someone else. Their other rows are replaced, including any that had no end, and their other ids are kept only to find their marks.

**Proved:** the child has all the rows and ids that the newer roll gives them, and every such earlier row. No row is kept unless it had ended by then. They keep every id that they've had, unless a roll has given it to someone else. This is about rows and ids, and not about the days that are then proposed.

**Only tested:** that no other id is shown as theirs, finding the ids of rows that an earlier version saved, and that loading the same roll twice gives the same result as loading it once.

### Settled shares are never replaced unless the case comes back to the clerk
**Proved:**

- A pupil who has a settlement is either held back, or funded for just the shares in their latest one, on every school day at each school.
- A settlement follows its child through a corrected name or birth date, and through pairing or parting, unless the clerk splits the pair that it was made for. A newer roll passes it on only to a child with the same name and birth date, or the same id.
- Settling or reopening one pupil changes no other pupil's settlement.
- Settling makes the new settlement the only one that counts. "Reopen" removes it, or marks it as withdrawn if it took the place of an earlier one.

Settlements are filed under a 64-bit hash of names and birth dates, and the proofs assume that no two pupils share one.

**Only tested:** how a reopened case is listed and shown, and that rolls which were corrected as asked open no case, if that leaves nothing to settle and no earlier row is kept.

### Marks loaded month by month, in any order, give the same cases and counts as one file
**Proved,** of a file that's added to a school's marks: each id and date that it has a mark for then has that mark, and every other mark is as it was. The one exception is a mark under a child's old id, on a date when the file has that child absent. A file that can be read is refused just when the marks would span more than 366 dates, and then nothing changes.

**Only tested:** loading a school's first marks file, that the order makes no difference, and that an absence under a child's new id corrects a "present" under their old one.

### Giving a child's id to a newcomer never moves a mark from before the newcomer's first row
**Proved:** when a roll gives an id to a child who isn't its last holder, each child who had its marks on a date before all of the newcomer's rows still has them. A pupil is present on just the marked days on which an id that was then theirs is marked present.

**Only tested:** that those marks aren't the newcomer's too, that the later ones are, that it makes no difference when they're loaded, what follows if the newcomer's first row is then changed or the id is given back, and work from an earlier version.

### No day is paid twice or lost
When a return is filed, each pupil who isn't held back has been given, over all the returns, exactly their corrected count at each school through its date. What was given follows the child through a corrected name, birth date or id, and through pairing or parting.

That's the count as it stands that day. If newer files have lowered it, rightly or wrongly, the return takes the difference back.

**Proved:**

- That sum comes out right whatever the earlier returns said. A pupil who's held back gets 0, and keeps what they had.
- A return has one line for each pupil at each school, with the days and adjustment that "Using it" describes.
- A line in an earlier return counts for exactly one child, who has or once had that name and birth date, if the school has any such child.
- A return can be drawn up just when the schools can be compared, its date isn't before the previous one's, and no school day up to it comes after that school's last marked day. It can't be filed with a blank name.

**Only tested:** the names and ids on the lines, each school's total, the number held back, and the reasons given for refusing.

### No calendar is loaded that leaves out more than ten school days that the returns have covered
**Proved:** after any one file is loaded, all but ten of a school's covered school days are still inside one of its terms. They needn't still be school days, since a holiday can take any number (see Limits). A calendar that can be read is refused just when it leaves out more than ten, and otherwise becomes the school's. A refused one changes neither school's files, nor the list of missing children.

**Only tested:** that the check uses the latest return's count date, even one that another tab has just filed, that a refusal leaves decisions and returns alone, what the next return takes back, and the number and the advice in the messages.

### Closing or opening a day at one school never changes the other's school days
**Proved:**

- Neither step changes a loaded file or a mark at either school, or the other school's closed days.
- Closing takes away just that day. If the date isn't one of that school's school days, or is closed already, it's refused and nothing changes.
- Opening gives back just that day, if the calendar has school then.
- The cases, counts and returns go by the school days that are left.
- Loading a file or removing marks leaves the closed days alone.

**Only tested:** the question and its number of pupils, the reasons given for refusing, erasing the closed days, and that work from an earlier version opens. A generated test compares closed days with the same holidays written into the calendar.

### Closing a day and opening it again leaves every count and case as it was
**Proved:** with nothing done in between, both schools' files, their closed days, their school days and every case are just as they were. The unconfirmed list isn't part of this, since it remembers who was on it.

**Only tested:** that the page leaves the settlements and returns alone, so that a settled pupil is settled again, with the same count.

### A filed return never changes, unless it's withdrawn or everything is erased
**Proved:** filing a return adds just that one, and leaves every earlier one as it was, names included. Withdrawing takes away only the latest, and only if it's the one that the clerk chose.

**Only tested:** that they read back the same after a reload, whatever files are loaded, and that twelve for two schools of 800 fit in the browser's storage.

### Everything else
It's proved that "Start afresh", "Restore the sample", "Remove marks" and "Withdraw" erase nothing without a yes. That proof rests on Stet's experimental model of pages.

The page tests read back the sample's figures and compare them with sums done by hand, measure the timeline, and load a whole year of two schools with 800 pupils each. Generated tests read the sentences back, and compare their first days, last days, handovers and shares with the marks and the periods.

## Limits

Nearly all of these can give a wrong count or leave a child off the list, and the owner has chosen to leave them so.

- **Look-alikes on one roll aren't asked about,** since most are twins. So Ann Lee and Anne Lee, with one birth date, are both funded in full.
- **Two ids on one roll with one name and birth date are one child.** If they're really two, they show as a double claim, only one can be funded, and one who leaves isn't listed. Add a middle name to the file to tell them apart.
- **A newcomer with a leaver's id and birth date** is shown to the clerk before the roll is loaded. If the clerk accepts it, they're taken for a correction, and their marks take the leaver off the list.
- **A pupil who's shared in blocks,** with a first or last block of ten school days or more, is an open case, and the other school isn't proposed its share of that block. "As on the rolls" settles it.
- **A calendar can still take back days that were claimed.** It may leave out ten, and each is compared only with the one that's loaded, so several in a row can leave out more. Any number can go by a holiday, or by a term with fewer weekdays. Closed days aren't among the ten, and opening one that a calendar has left out doesn't bring it back. Files warns only that those days' marks are ignored, so look at the next return's adjustments before you file it.

### Ids and names
- **If two children's rows cover the same dates under one id,** the files can't say whose marks they are, and they go to the id's new holder. The other child is an open case if the roll leaves them out, so type their periods. Or give each an id of their own in the roll and the marks, and load those after "Remove marks".
- **Until the roll that gives away an id is loaded,** its marks are all the earlier child's. So they can take that child off the list and end their explanation, and that child's absences can erase them. Load each roll before its marks.
- **A child who's paired isn't compared with any other record.** If Kate Lee moves, and comes back as Katherine Lee under a new id, any overlap is paid at both schools, and Kate is listed. Correct Kate's dates by hand and explain her, or have the roll use one name.
- **A paired child has the first school's name for them on both schools' lines of a return.** So the second school's Katherine Lee can be Kate Lee on its line. Go by the id, which is each school's own.
- **A middle name and a slip in the birth date together aren't asked about,** even with the same id. Both records are funded, and the earlier is listed. Correct either detail in the roll.

### Proposals
To change a pupil who has no open case, choose their name on Funding, and then "Correct anyway".

- **A shared pupil's split favors the school whose marks run later,** such as 90/10 in place of 60/40. Load both schools' marks to the same date before you settle, or type the shares.
- **One stray present mark at the old school makes a transfer "Shared".** Load a row that marks that day absent, or correct the periods.
- **If the old school's marks stop early,** its unmarked days before a handover are proposed for neither school. Load the rest, or choose "Old school until handover".
- **Before a school's first marked day, its roll is believed,** so a handover can be proposed too early. Load the earlier marks, or move the handover.
- **A part-time pupil who moves can be paid at both schools for up to nine days,** with no case. Correct the old roll's leaving date.
- **A row that had no end is replaced by a later one.** So a child who comes back is proposed the time away, and a new share is proposed from the start. Load a roll that has both rows, with an end on the first, or type the periods.
- **Closing a school's last day reopens those who are settled to its end,** and holds them back at both schools. Settle them again before you file.
- **Opening a day doesn't lengthen a settlement that was made while it was closed.** Reopen the case, and add the day.

### The unconfirmed list
- **"Away, and expected back" never runs out,** even if the child is withdrawn or never comes. Look through the explained children, and put back any who are overdue.
- **A row that ended before this school year** lists its child as "Not seen at either school". Leave such rows out of the roll, or record an explanation.
- **Closing and opening a day can leave a child listed** who wasn't before. Their next present mark takes them off, or record an explanation.

### Files
- **One present mark makes a whole school count as marked,** so a stray late one lets a return through. Read Files' warning about unmarked days before you file.
- **A correction to "absent" can't be loaded by itself.** Add a true row for someone who was present.
- **A marks file that's cut off can still load,** and pupils whose rows are missing can be listed and lose days. Load the whole file.
- **A share column with another heading,** such as "Share %", is passed over, and everyone is full time. Head it "share", and load the roll again.
- **A part-time row that's in a roll twice is added up,** and a row that's cut off after "from" is full time. Check part-time pupils' counts on Funding, and mend the roll.
- **Ditto marks can swallow a roll's rows,** since two lone `"` cells are read as one quotation. Take them out, and check the number of pupils on Files.
- **A holiday's weekdays are passed over,** so it takes every day in its dates. Give each day off its own row.
- **"Cancel" stops only one of the files that were dropped together.** So drop a roll by itself. If another school's files did load, choose "Remove marks", load the right calendar and marks, and record again any explanation that has lapsed.
- **A refusal isn't shown if you leave Files while the files load.** Stay until they have.

## Where the brief was silent

- **The handover** is the first day attended at the new school, and the old school keeps the child through their last day attended. Days in between go to neither, unless you choose "Old school until handover". If both schools marked the child present on the day of the move, that day is split between them and is the handover. Moving such a handover ends the split. A longer overlap counts as sharing, and its flag on the timeline is on the first day after that.
- **Absence isn't leaving.** Up to nine missed school days at either end of an enrollment are still counted, except where a full-time pupil changes schools. Ten move the date.
- **A gap needs both schools to be open.** The two often have different breaks, and a holiday at either isn't held against the child.
- **Shared pupils** keep their recorded shares if those fit in 100%, even through weeks on end at one of the schools. The rule of ten missed days applies only at either end of their enrollment. If the shares don't fit, they're cut to match attendance, in steps of 10%, and neither school is offered more than it claimed.
- **The line beside "Settle"** gives a shared pupil's first shares and their dates. If the sharing stops, it gives the last date that both schools have, and then who has the pupil full time and from when. It says so if there are more periods than it tells. Sharing that lasts until either calendar ends has no end date.
- **An open case is funded at neither school** until it's settled, and nor are two children who may be one.
- **The same name and birth date are one child,** whatever the case, accents or word order. A pair across the two rolls can be split.
- **A newer roll corrects a child** if a row has their id and either their birth date or their name, whatever its case, accents or word order, and their old name and birth date are gone. It doesn't if that row's child was already enrolled, as when a twin is given the other's id. The clerk is shown each correction, and asked, before the roll is loaded.
- **A child whom a roll leaves out** has no rows counted while they're off it, though their last ones shape the proposal. If a later roll has them again, the rows that they had are their earlier rows. A row that had no end isn't kept.
- **A child who's left out and has no marks left** is a case called "Left off the roll", which gives their last rows and proposes nothing at that school.
- **Work from an earlier version** follows today's rules wherever it has the dropped rows, and their ids, that they need. Elsewhere an id's marks stay with its last holder, and a child who was left out is proposed full time. A settlement whose proposal that changes comes back as "Records changed".
- **A row that was kept may have been a slip.** It's counted like any other, so settle the case that it opens. If an earlier version saved it, and it can't be told which of the child's ids it had, they're all kept.
- **A name that was corrected stays with the child who had it.** If a later roll adds someone else by that name and birth date, they're a new pupil, and the clerk is asked before they're paired with a child of that name at the other school, unless the same happened there.
- **A row with a blank mark** is passed over. It erases nothing. So a mark can be corrected, but only "Remove marks" takes one away.
- **An id that a roll has changed** still finds the child's marks, even those that are loaded later. A later file's absence under their new id replaces that day's mark under the old one.
- **If a roll changes the first row of an id's new holder,** the marks follow it. But a later first row may only be a new spell, so it hands nothing back to a child whose rows had already ended. A child who gets their own id back has it from their first row that hadn't ended when they lost it.
- **A school's last marked day** is its last school day with one of its own present. An earlier day that wasn't marked doesn't stop a return.
- **If a roll makes two children of one,** what was given counts for just one of them, and the next return puts both right.
- **Two children who may be one** are told as two pupils held back.
- **A return is also refused** if the browser can't save it, or can't read the earlier ones, since its days could then be paid twice.
- **Returns that can't be read** are taken to cover every date when a calendar is checked.
- **A closed day is a holiday in every other way too.** It isn't one of the ten days that a newer calendar may leave out, and Files says that its marks are ignored. It reopens a settlement if it changes the proposal, as when it's the first or last day of one of its periods. The timeline names it by its reason, or else "Closed". Of one-day holidays in a row, only the first has its name drawn, and each has its tooltip.
- **Closing or opening a day takes nobody off the unconfirmed list,** unless it shows them present on a later day, just as with a file. So a child who was listed while a day was closed can still be listed once it's open again.
- **The pupils who were present** on a day that's being closed are counted once each, however many ids they have. An id that isn't on the roll counts as one pupil.
- **A period's label** on the timeline drops its dates, and then its share, where there's no room for them.
- **The whole year's counts run to the end of each calendar,** even if the marks stop earlier. Marks are ignored on days when a school was shut, or had nobody present, and the timeline leaves them out.
- **A settlement reopens** if newer files change that pupil's roll dates or their proposal, correct their name or birth date, or pair them differently, however clean the newer records look. The case is listed as "Records changed", shows what was settled, and is held back until it's settled again. The exception is when nothing is left to settle, and the rolls now give each school the settled share on every one of its school days. That pupil is counted as on the roll. A settlement that left days to neither school is still a gap once the rolls agree with it, so it's settled once more.
- **A listed child keeps their last-seen date,** even if newer marks have only an earlier one. If the loaded files don't show the departure, the reason says so, and the days unseen are shown as "?". The same goes for a child who has been explained, so that the explanation can still be taken back. Files that are dropped together are loaded one by one, so a child whom one of them lists stays listed too.
- **An explanation lapses for good** once any loaded marks show the child after it, even if later files have none for them, or those marks were a slip. A child whom a newer roll renames, pairs or parts is listed again too, until a roll undoes that. Either way, what was recorded is shown beside them.
- **Only the clerk takes a settlement back,** by "Reopen", or by splitting its pair with "Not the same child?". The records are then judged afresh, so any that are clean count as on the roll. But reopening a case that newer files had brought back never puts other shares in place of the settled ones.

## The code

It's all in site/src. rules/ has the rules and their claims, with no vars or views, so start with `stays`, `plan`, `proposal` and `departures`. `closures` adds the closed days to a calendar, `renumbering` says whose each mark is, `findings` puts it all together for a set of files, `listings` carries the list from one set to the next, `returns` draws up a return and `cabinet` keeps the filed ones, `handover` says what a proposal owes a pupil who moves, and rules/proofs/ has the rules that span several calls. files/ reads and writes CSV, and sample/ has the invented schools. office.stet holds what's saved, and views/ and timeline/ draw it.

The page uses Stet's look, icons, data table, dialogs, toasts, tooltips and uploads. It leaves out some that might have fitted:

- **range_slider**, because a period's ends have to snap to one school's days, and a handover moves two periods at once.
- **data_table** for the closed days, because they're a short list that's always in date order.
- **tabs**, because each screen has its own address, and so is a link.
- **panes**, because the queue needs only one width, and on a phone it takes turns with the case.
- **undo**, because each decision has its own way back, which still works after a reload or from another tab.
