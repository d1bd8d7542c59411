# Notes

## Rules that must always hold
Ballots

1. A ballot has each contest and each measure that covers its precinct, once, and no other. A withdrawn measure is the exception, and stays only on the ballots that were printed with it.
2. Everyone who is running in a contest is on each of its ballots, once.
3. Every ballot that has a measure shows the same words, and the same choices in the same order.
4. Until one of a contest's ballots is printed, its rivals' counts of top positions differ by at most one. This comes before keeping a proof code, so if precincts leave and that would break it, the contest is evened out on the fewest ballots.
5. Adding a precinct, by hand or by import, changes no other precinct's ballot or proof code.

Printing

6. Once a ballot is marked as printed, nobody's edit changes its names, its measures or their order. An edit that would is refused.
7. Marking a ballot as printed changes neither that ballot nor any other.
8. The chief clerk never marks a ballot as printed that differs from the one they were shown.
9. If someone on a printed ballot withdraws, that ballot gets one notice, with their own note. A ballot that isn't printed drops the name instead, even if others in that contest are printed.
10. A printout has every contest, name, party, measure, choice and notice that the screen shows for that ballot, once and in order, however many pages that takes. A name and its party stay together.

People

11. Voters need no account. They see the ballots and notices of published elections, and nothing else.
12. Nobody joins the office without an invitation, or by one whose sender has since been disabled or demoted, apart from those sent before senders were saved.
13. Proofreaders see every election, and change nothing. Clerks also enter elections, precincts, districts, contests, candidates and measures.
14. Only a chief clerk marks ballots as printed, records or undoes a withdrawal, publishes, hides or deletes an election, and gives roles.
15. No two people are shown under one name.

The record

16. Each change to an election leaves a line in its history, which says who made it and when. Nobody rewrites that history, and a line always shows the name that it was written under.
17. While an election is over and published, nobody changes or deletes it, except that a chief clerk can hide it.
18. An office that's already saved opens with the same ballots, proof codes and people's names, even if it was saved before there were measures.

Imports and the search

19. Two district columns of one paste never feed the same district.
20. A search never matches by putting together words from two different streets.

## Other rules
Entering an election
- A contest or a measure covers one district, or else every precinct, including those that are added later. A district can't be deleted while either uses it.
- A district's border never cuts through a precinct. Each part of a split precinct is entered as its own, such as 104A and 104B.
- Whatever their case, spacing and invisible marks, precinct numbers, district names and measures' labels are unique in an election, contest titles in an area, candidates' names in a contest, and choices in a measure.
- A polling place and a list of streets may have several lines.
- A measure has a label of up to 20 characters, a title of up to 120, a question of up to 2,000 with its line breaks kept, and two to six choices of up to 120 each. None may be blank, or only invisible marks.
- Measures go in the clerks' order, and a new one goes last.
- The office's list of ballots counts measures, and warns of one that covers no precincts.
- In each of the office's lists, a row's buttons don't overlap, down to a window 360 pixels wide.

The order of names
- A precinct that joins a contest is led by the running candidate who is first on the fewest of its ballots, printed or not. A tie goes to the earlier in the starting order, which clerks set, and the others follow in that order, going round.
- Precincts that join in one edit are taken by number, after any that leave in it have gone. One that comes back is treated as new.
- When precincts join or leave a contest, its other ballots keep their order, unless that breaks rule 4. Then, until the rule holds, the highest-numbered ballot that's led by someone with the most top positions is ordered as if it had just joined.
- Once one of a contest's ballots is printed, the others keep their order whichever precincts leave. If rivals' counts are then more than one apart, its screen shows a warning.
- A withdrawn name that's first on printed ballots is shown with its count, after those who are running. It plays no part in that warning.
- All of a contest's drafts are redone, as if they joined by number, when those who are running or their starting order change. That's adding, removing or reordering candidates, and recording or undoing a withdrawal. Moving only a withdrawn name, or renumbering a precinct, reorders no ballot.

Printed ballots
- A ballot's proof code changes whenever anything on it does. A notice doesn't change it.
- A ballot that has neither contests nor measures can't be marked as printed. One whose contest has nobody running can, after a warning.
- There's no reprinting. Nobody can unmark a printed ballot, or add a forgotten contest, candidate or measure to it.
- A contest or a measure is locked once it's on any printed ballot. Withdrawals can still be recorded, and precincts that aren't printed can still join or leave it.
- A printed precinct's number and neighborhood are fixed, and so are the names of the districts on its ballot. Its polling place and streets can still change.
- The refusal of an edit that would change a printed ballot's measures, or rename their district, names a printed precinct.
- If an election that has a printed ballot is postponed, it's entered as a new one, which can import the old one's precincts and districts.

Withdrawals
- A withdrawal's note for voters can be reworded.
- A candidate's withdrawal can be undone until a ballot is printed without the name. A measure's can be undone unless a precinct that's now in its area has a printed ballot without it, and the refusal names that precinct.
- Nobody can edit or remove a withdrawn candidate or measure, or delete that candidate's contest, until the withdrawal is undone.
- A withdrawn measure keeps its label and its district. It can be moved, and its district can be edited, if that changes no printed ballot.
- Drafts drop a withdrawn measure, with no notice. A printed ballot that has it keeps it, marked Withdrawn, and gets one notice. These follow the candidates' notices, in ballot order, and are counted with them.
- A withdrawn measure counts in the office's totals of measures and of withdrawals, and on each ballot that keeps it.

Publishing, and past elections
- Voters are shown the next published election first, or else the latest.
- An election is over once its day has ended in every time zone, and can't be given a date that's over. One that's over can still be published or hidden.
- The page doesn't offer to edit or delete an election that's over and published. The refusal says that a chief clerk has to hide it first, unless a printed ballot rules that out anyway.
- While a past election is hidden, and has no printed ballot, it can be edited or deleted. A new date reopens it, so that a mistyped one can be put right.

The voters' search
- A search first drops a house number that comes first, such as 12, 12B or 34-12, and any period, comma, semicolon or # around a word. Each word then has to be found in the precinct's number or neighborhood, or else in one and the same street. Commas, semicolons and line breaks separate streets.
- A kind of street (README.md lists them) that follows another word of the search matches only a whole word of that kind, short or long, in the same street or neighborhood as the word before it. Any other word matches part of a word too, whatever its case and accents.

Imports
- An import adds all of its precincts or none, and never changes a precinct that's already there. It copies no contests or measures, and puts each name and number on one line.
- A paste is refused if a cell of a precinct's row isn't blank but has no letter or digit, such as a ditto mark, a dash, "" or an invisible mark. So is one with a quotation mark that hides where a cell ends. The refusal gives the line and column, and says to write the cell out or leave it empty.
- A quotation mark in one pasted cell doesn't change how any other is read. A refusal counts lines as the spreadsheet counts rows, so a cell of several lines counts once.
- A paste skips a heading such as "Precinct No.". It's refused if its first row is the only one with no digit in its number, since that may be a heading too.
- A pasted district cell that's only a code (digits, digits and then one letter, or one letter) takes its column's heading in front, from the nearest heading row above it, as in "Council 1". If there's none, or it's blank, the paste is refused, with the line and how to put it right.
- A paste is refused if one name then stands in two district columns. The refusal gives the name and both columns' numbers.

Accounts
- Clerks can invite and disable proofreaders.
- Whoever is given a name that's taken gets the lowest free number, from 2, as in "Ann Lee (2)". Someone who is invited again is named afresh, and a withdrawn invitation frees its name.
- Sending, resending or withdrawing an invitation never changes anyone else's shown name.
- Disabling or demoting someone withdraws each unaccepted invitation that they were the last to send, whatever its role, as if by hand under People. Restoring them doesn't bring it back, but the address can be invited afresh.
- Changing an invitee's role, or their asking for a new link, doesn't change who sent the invitation.
