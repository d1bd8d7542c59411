# Reviews

## 2027-01-09, at f41316e
I found three bugs, of which only the first puts a wrong ballot before a voter. I found none in the rotation, printing or withdrawals.

### What I tried
- About 5,600 random edits to the sample, through the built server and with restarts. After each that was accepted, a model of my own checked every ballot's contests, order, measures and notices. They all agreed, including 291 ballots that were reordered to even out a contest.
- An election saved by the build before the last ticket, which kept its proof codes.
- 4,000 precincts with 140 contests, all printed. No call that I timed took a second. Marking more than 64 MB at once marked nothing, as README.md says.
- A stranger, each role reaching above itself, a repeated call, two clerks adding the same precinct at once, odd dates and names, and about 25 odd sheets.
- On the page: marking a ballot while it changes, or after Back or a slow Next, two people editing one district, a lost reply, about 25 searches, a phone and a printout.

### Bugs, worst first
1. **A ditto mark that isn't a straight `"` is imported, and its precinct loses a contest.**
   - Input: on the sample, paste these two rows under Precincts, Import, with a tab for each `|`. The mark is `”`, which is what `"` becomes where smart quotes are on. `“`, `〃`, `″` and `''` do the same.

         105|Depot|The Depot|Rail St|Council Ward 1
         106|Yard|”|Yard St|”

   - Right answer: the paste is refused, as it is with `"`. NOTES.md says that an import "refuses a ditto mark".
   - What it did: it added both precincts, and a district named `”`. 106's ballot has no Council Member, and voters are told that its polling place is `”`. The list of ballots shows no warning. I then marked 106 as printed, after which putting it into the ward was refused.
2. **On a phone, pressing a precinct's Edit button lands on Delete.**
   - Input: open the sample's Precincts as a clerk, in a window of 390 by 800, and press the middle of 101's pencil.
   - Right answer: the form to edit 101 opens.
   - What it did: the two icons are drawn on top of each other, and the pointer hits "Delete precinct 101". Delete covers 16 of Edit's 26 pixels. It does ask before deleting.
3. **A double click on a measure's "Remove choice" removes two choices.**
   - Input: edit a measure whose choices are a, b, c and d. Double-click "Remove choice 1", and save.
   - Right answer: b, c and d, since only a was pointed at.
   - What it did: it saved c and d. The clerk could have noticed in the form before saving.

### For the owner to decide
I saw each of these. README.md or NOTES.md allows them, or says nothing, but they could hurt someone.
- **Taking a precinct out often still outdates other proofs** (the open question in NOTES.md). Of the sample's 11 precincts, deleting any but 101, 203 or 304 changes one to three other codes. Nothing says which. Editing a district does it with no warning: take 103 out of the water district and 302 changes. Put 103 back, and neither gets its old code.
- **One printed ballot lets a contest become uneven on all of its drafts.** Print 101, and delete 103 and 202. County Executive is then at 4, 4 and 1 top positions, and the rest can be marked as printed. Only that contest's own screen warns of it.
- **The search can give one wrong precinct as its only answer.** On the sample, "Route 3" finds just 303, whose street is Route 9. "S 1st Ave" finds a precinct that has only N 1st Ave, and "5th St" finds 15th St as well.
- **The search misses ordinary addresses.** "12 Main St Apt 4" and "12 Main St, Alder" find nothing on the sample, and "East Oak St" doesn't find E Oak St.
- **An import can merge or split districts without a word.** "District 1" in one paste's fifth column and in the next one's sixth is one district. Codes 1 and 01 under one heading make two, and so do St. Mary's and St. Mary’s.
- **An import can misread a sheet without a word.** Under the heading Precinct, Name, Council, School, the council district becomes the polling place and the school district the streets. A last row of "Total" and a number becomes a precinct. So does the heading "Voting Precinct", if the sheet also has a precinct with no digit, such as Absentee.
- **A voter's open page doesn't get a new notice by itself.** It had none ten minutes after a withdrawal, and got it once they left the tab and came back.

## 2027-01-09, a second review, at 1afaca0
The code is as it was for the review above, so its three bugs are still open. I looked where it didn't, and found three more. None of them changes which contests or names a ballot has.

### What I tried
All of it was on the built server, with the page in Chromium.
- The page, and not just the server, with 500 to 4,000 precincts: the voters' search, the tables, the district form, and marking 4,000 ballots at once.
- Accounts: inviting someone again, a clerk reaching for a chief's invitation, two chiefs demoting each other at once (40 times), a changed password, a disabled person's open page, and restarts with other values of ADMIN_EMAIL.
- Forms: a session that ends in one, a district or a precinct that's deleted under one, two people editing a measure, typing ahead on a slow network, text that's too long, Back under a dialog, double clicks under People, and a refused move of a contest.
- Five kills of the server while four callers added precincts, which lost none of the 740 that it had accepted. It refused to start on a journal that was cut short, and so did a second server on the same data.
- 132 lines of history across restarts and pages, about 25 more sheets, copying another election, about 30 more searches, time zones at both ends of the day, dark mode, and printouts of five pages.

### Bugs, worst first
1. **In a large county, the form that edits a district freezes for up to a minute and a half at each click or key.**
   - Input: import 4,000 precincts, numbered from 1, with "City" in the fifth column of the first 2,000. Under Districts, edit City. Untick 2, 4 and 6, and type two letters in its name.
   - Right answer: each takes a moment, as the other screens do at that size. No limit rules that size out, and this form is the only way to move a precinct that's already entered.
   - What it did: the form took 6 seconds to open. The ticks took 9, 88 and 39 seconds, and the letters 67 and 19, with the tab frozen throughout. A second run took as long. What it then saved was right.
   - At other sizes, a tick or a key took 1 to 10 seconds with 800 of 4,000 precincts in the district, 1 to 3 with 1,000 of 2,000, and mostly about 0.3 with 500 of 1,000.
2. **A clerk can change the name on lines of history that are already written, including a chief's.**
   - Input: on the sample, the chief invites early@example.com as Pat Early, a proofreader, who doesn't accept. Then a chief and a clerk join, in that order, both named Ann Lee. The chief Ann marks 101 as printed, and the clerk Ann adds 105. Under People, the clerk invites early@example.com again, as Ann Lee.
   - Right answer: the lines still read "Ann Lee marked 1 ballot as printed (101)" and "Ann Lee (2) added precinct 105". Rule 13 in NOTES.md says that nobody rewrites the history, and the invitee was the last to get that name.
   - What it did: they read "Ann Lee (2) marked 1 ballot as printed (101)" and "Ann Lee (3) added precinct 105". So the printing is under the name that was the clerk's until then. It happens with one Ann Lee too: her lines become "Ann Lee (2)", and the invitee is "Ann Lee". People shows the new names as well, so an author can still be traced.
3. **A printout of a long contest can part a candidate from their party.**
   - Input: on the sample, add a countywide contest with 45 candidates who each have a party, and a measure. Print 102's sample ballot on Letter paper.
   - Right answer: each party is under its candidate's name, as it is on the screen.
   - What it did: the 23rd name ends the first column with no party. That party heads the second column by itself, just above the 24th name.

### For the owner to decide
I saw each of these too.
- **Disabling a chief leaves their invitations good.** A chief invited a second address as a chief, and was then disabled. The link still worked, and made a new chief. Whoever disables someone has to look under People for such invitations, which don't say who sent them.
- **"Keep mine" in the district form can take out a precinct that the clerk never touched.** Tick 201 in Council Ward 1 while someone else imports a precinct into that ward. The form says "This changed while you were editing", but not what changed. "Keep mine" then saves the ward without the new precinct.
- **A line break in a pasted cell that isn't in quotes makes a false precinct.** With a tab for each `|`, `1|A|Hall|Main St` and then `Oak St|Ward 1` on the next line, followed by another precinct's row, adds a precinct numbered "Oak St". It leaves 1 out of Ward 1, with no warning. This can happen if a clerk tidies the streets in the paste box.
- **The search misses some ways to write a precinct's number,** though the page sends voters to the one on their card. "Pct 101", "Precinct No. 101" and "0101" find nothing on the sample. For a precinct entered as 12 A, "12A" finds nothing, and "12 A" listed all 18 precincts.
- **A candidate can be entered twice, or with no visible name.** One contest took both Pat O'Brien and Pat O’Brien, and another took a name that's just a soft hyphen. NOTES.md refuses such a blank only in a measure.
