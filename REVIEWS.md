# Reviews

## 2027-01-09, at f41316e
I found three bugs, of which only the first puts a wrong ballot before a voter. I found none in the rotation, printing or withdrawals.

### What I tried
- About 5,600 random edits to the sample, through the built server and with restarts. After each that was accepted, a model of my own checked every ballot's contests, order, measures and notices. They all agreed, including 291 ballots that were reordered to even out a contest.
- An election saved by the build before the last ticket, which kept its proof codes.
- 4,000 precincts with 140 contests, all printed. No call that I timed took a second. Marking more than 64 MB at once marked nothing, as README.md says.
- A stranger, each role reaching above itself, a repeated call, two clerks adding the same precinct at once, odd dates and names, and about 25 odd sheets.
- On the page: marking a ballot while it changes, or after Back or a slow Next, two people editing one district, a lost reply, about 25 searches, a phone and a printout.

### Bugs, worst first
1. **A ditto mark that isn't a straight `"` is imported, and its precinct loses a contest.**
   - Input: on the sample, paste these two rows under Precincts, Import, with a tab for each `|`. The mark is `”`, which is what `"` becomes where smart quotes are on. `“`, `〃`, `″` and `''` do the same.

         105|Depot|The Depot|Rail St|Council Ward 1
         106|Yard|”|Yard St|”

   - Right answer: the paste is refused, as it is with `"`. NOTES.md says that an import "refuses a ditto mark".
   - What it did: it added both precincts, and a district named `”`. 106's ballot has no Council Member, and voters are told that its polling place is `”`. The list of ballots shows no warning. I then marked 106 as printed, after which putting it into the ward was refused.
2. **On a phone, pressing a precinct's Edit button lands on Delete.**
   - Input: open the sample's Precincts as a clerk, in a window of 390 by 800, and press the middle of 101's pencil.
   - Right answer: the form to edit 101 opens.
   - What it did: the two icons are drawn on top of each other, and the pointer hits "Delete precinct 101". Delete covers 16 of Edit's 26 pixels. It does ask before deleting.
3. **A double click on a measure's "Remove choice" removes two choices.**
   - Input: edit a measure whose choices are a, b, c and d. Double-click "Remove choice 1", and save.
   - Right answer: b, c and d, since only a was pointed at.
   - What it did: it saved c and d. The clerk could have noticed in the form before saving.

### For the owner to decide
I saw each of these. README.md or NOTES.md allows them, or says nothing, but they could hurt someone.
- **Taking a precinct out often still outdates other proofs** (the open question in NOTES.md). Of the sample's 11 precincts, deleting any but 101, 203 or 304 changes one to three other codes. Nothing says which. Editing a district does it with no warning: take 103 out of the water district and 302 changes. Put 103 back, and neither gets its old code.
- **One printed ballot lets a contest become uneven on all of its drafts.** Print 101, and delete 103 and 202. County Executive is then at 4, 4 and 1 top positions, and the rest can be marked as printed. Only that contest's own screen warns of it.
- **The search can give one wrong precinct as its only answer.** On the sample, "Route 3" finds just 303, whose street is Route 9. "S 1st Ave" finds a precinct that has only N 1st Ave, and "5th St" finds 15th St as well.
- **The search misses ordinary addresses.** "12 Main St Apt 4" and "12 Main St, Alder" find nothing on the sample, and "East Oak St" doesn't find E Oak St.
- **An import can merge or split districts without a word.** "District 1" in one paste's fifth column and in the next one's sixth is one district. Codes 1 and 01 under one heading make two, and so do St. Mary's and St. Mary’s.
- **An import can misread a sheet without a word.** Under the heading Precinct, Name, Council, School, the council district becomes the polling place and the school district the streets. A last row of "Total" and a number becomes a precinct. So does the heading "Voting Precinct", if the sheet also has a precinct with no digit, such as Absentee.
- **A voter's open page doesn't get a new notice by itself.** It had none ten minutes after a withdrawal, and got it once they left the tab and came back.
