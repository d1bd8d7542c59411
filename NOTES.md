# Notes

## Open questions about the spec
- **What if someone withdraws when only some of their contest's ballots are printed?** The printed ones keep the name and get a notice. The others drop it, so that fewer votes are wasted. Where the law wants the name on every ballot or on none, this has to change.
- **What does "before printing" cover, when ballots are printed one at a time?** We count top positions over all of a contest's ballots. Once some are printed, their top positions stand, and the rest go to whoever has fewest. If precincts then leave the contest, too few ballots may be left to even the counts out. We allow that correction, and the contest's screen shows a warning.
- **Can a printed ballot be reprinted?** The spec says that nobody's edit changes one, so there's no way to unmark it, even for the chief clerk. A contest or a candidate that was forgotten can't be added to it.
- **Who gets the spare top positions, when they don't divide evenly?** The candidates who are first in the contest's starting order. Clerks set that order, by lot or however their law says.
- **Can a district's border cut through a precinct?** We assume not. Enter each part of a split precinct as its own, such as 104A and 104B.

## Rules that must always hold
Ballots
1. A ballot has every contest that covers its precinct, and no other.
2. Everyone who is running in a contest is on each of its ballots, once.
3. Until one of a contest's ballots is printed, its rivals' counts of top positions differ by at most one.
4. Once a ballot is marked as printed, nobody's edit changes its names or their order. An edit that would is refused.
5. Marking one ballot as printed changes no other ballot.
6. The chief clerk never marks a ballot as printed that differs from the one they were shown.
7. If someone on a printed ballot withdraws, that ballot gets a notice. A ballot that isn't printed drops the name instead.

People

8. Voters need no account. They see the ballots and notices of published elections, and nothing else.
9. Nobody joins the office without an invitation.
10. Proofreaders see every election, and change nothing.
11. Clerks also enter elections, precincts, districts, contests and candidates.
12. Only a chief clerk marks ballots as printed, records or undoes a withdrawal, publishes, hides or deletes an election, and gives roles.
13. Nobody rewrites an election's history.
