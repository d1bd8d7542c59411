# Sample Ballots

A sample ballot site for a county or a city. Clerks enter precincts, the districts that overlap them, each contest's candidates, and any measures, such as a bond or a levy. The app builds every precinct's ballot, and rotates the names so that rivals share the top position. When precincts join or leave a contest, its other ballots keep their order, with the one exception below. Measures follow the contests, and their choices never rotate. The chief clerk marks ballots as printed, records withdrawals and publishes the election. Voters need no account, and look up their ballot and its notices by precinct, neighborhood or street.

NOTES.md has the rules.

## Starting it
    ADMIN_EMAIL=you@example.com ADMIN_PASSWORD=… stet run --watch

Open http://127.0.0.1:8081/office, sign in as that chief clerk, and press "Load a sample election". Publish it to see the voters' side at /. Invite the rest of the office under People, and `stet run` prints their mail. Any chief clerk can demote or disable another, which withdraws the invitations that they were the last to send.

`stet test` runs the tests, and `stet prove` the proofs. Both `stet test` and `stet run --watch` need Node 22.15 or later.

## Limits to know
- **A precinct that leaves a contest can still put another proof out of date.** If none of the contest's ballots is printed, and a rival would be left two top positions behind, it's reordered on as few ballots as even it out. That's at most one for each precinct that left, in each contest. Adding a precinct never changes another's ballot.
- **Between one paste and the next, the same name is the same district.** Within a paste, district columns are kept apart: a code such as "1" takes its column's heading, and a name in two columns is refused. But "District 1" in one paste's council column and in the next one's school column is one district, so name them differently.
- **In a paste, a word such as "same" or "ditto" is taken as a name.** Only a cell with no letter or digit, such as a ditto mark or a dash, is refused. So write each cell out, or leave it empty.
- **An invitation from before this version stays when its sender is disabled or demoted,** since earlier versions didn't save who sent it. Its link lasts a week. To end it sooner, delete it under People, or send it again, which saves its sender.
- **A street that runs through several precincts finds them all,** since the search drops the house number. The voter then has to check the precinct on their voter card.
- **The search knows these kinds of street,** each short or long: St or Street, Ave or Avenue, Rd or Road, Dr or Drive, Ln or Lane, Ct or Court, Pl or Place, Sq or Square, and Blvd or Boulevard. Any other word has to be in what the clerk entered, if only as part of a word. So "Parkway" doesn't find Pkwy, and "Elm St" also finds Elmwood St.
- **One press of "Mark as printed" can save up to 64 MB,** and each printed ballot keeps its own copy of its measures. That's about 1,000 ballots with 20 of the longest measures on each. If it's refused as too large, nothing is marked, so tick fewer at a time.

## What's proved, and what's only tested
A proof covers the calls that return, and takes the store's word for what it saves. A call that panics saves nothing. Below, a draft is a ballot that isn't printed.

**Proved for every change that a user can make,** including any kind that's added later (src/state.stet):
- The saved copy of a printed ballot, with its measures, is never changed or removed. Nor is its election edited or deleted, though it can be published or hidden.
- A newly printed copy is the ballot that its precinct had just before, and a change that prints one alters nothing that ballots are built from.
- Only a chief clerk marks a ballot as printed, records or undoes the withdrawal of a candidate or a measure, or publishes, hides or deletes an election. A proofreader changes no election's records.
- Once an election is over, its precincts, districts, contests, measures, orders, printing and withdrawals don't change. Working out when a day is over is only tested.
- While it's over and published, its title, county and date don't change either, and it isn't deleted. Once a chief clerk has hidden it, and if nothing was printed, it can be edited, deleted whole, or reopened by a new date.
- Any change to an election, short of deleting it, adds a line to its history, with the account that made it and when. What the line says, and the name that's shown for that account, are only tested. A line is never edited, and only goes when its election is deleted.

**Proved for marking ballots as printed** (src/printing.stet):
- If the call succeeds, each ballot that the chief sent is printed.
- A ballot is only marked if the chief sent its fingerprint, which is its proof code in full. It's only tested that different ballots have different fingerprints, and that the page sends the one that it showed.
- Every precinct has the same ballot afterward as before.

**Proved from the store's rows to the reply that a voter gets** (src/plans.stet, src/voters.stet):
- An election is read with each of its rows, and no others. The order of its precincts, and of the contests and measures on a ballot, is only tested.
- Each precinct of a published election has a sample ballot. A hidden election has none, and voters are offered only published ones. Looking up a hidden election is refused in the same words as one that doesn't exist.
- If the ballot is printed, the voter gets the saved copy. Otherwise they get every contest that covers their precinct and no other, each with its own title, area, seats and candidates, in the order that's saved for that precinct.
- A draft also has every measure that covers their precinct and isn't withdrawn, and no other. Each has its own label, title, area and question, and its choices in the clerk's order.
- They get a notice for each name on that ballot that has withdrawn, with that withdrawal's time and note. They get no other, and no second one for a name that's listed once.
- They get one notice for each withdrawn measure on that ballot, in the ballot's order, with its label and title and that withdrawal's time and note. They get none for any other measure.

**Proved each time a contest is rotated** (src/rebuild.stet), whatever is printed in other contests. That the right edits rotate it, and that it's saved as it was rotated, are only tested.
- Each draft that the contest covers gets an order for its names, and no other draft does. It either keeps the order that it had for the same rivals, or gets a new one that lists everyone who is running once.
- Until one of the contest's ballots is printed, its rivals' counts of top positions are at most one apart.
- After that, its printed ballots keep their orders. No new order puts its leader more than one top position ahead of a rival, but the orders that are kept can leave them further apart.
- While its rivals and their starting order are the same, the precincts that stay in it keep their orders. The exception is when none of them is printed, and they give one rival at least two more top positions than another. So if precincts only join a contest that's even or partly printed, no other order changes.

**Checked before every save** (src/audit.stet), since it isn't proved that each edit rotates again or is refused when it should be. It's proved that an election which passes this check has the ballots below (src/audit/meaning.stet). Finding the elections that a change touched, in order to check them, is only tested.
- Each ballot, printed or not, has just its precinct's contests and measures, as they're entered now.
- A measure that isn't withdrawn is on each ballot in its area once, and on no other. A withdrawn one is on no draft, and is never listed twice or outside its area.
- Every ballot that has a measure has the same words for it, and the same choices in the same order.
- Everyone who is running is on each of their contest's ballots once. Nobody who has withdrawn is on a draft, and nobody is listed twice.
- Until one of a contest's ballots is printed, nobody is first on two more of them than a rival is.

It's also checked before every save that only an election that exists has rows, that only a clerk sets someone else's name, and that everyone who has a line in a history keeps the name that they're shown by.

**Only tested:**
- That an edit saves what was asked for, and is refused just when it should be. src/model_trials.tests holds 43 kinds of edit, by each role, to a plain model in src/model.tests. It tries them at random, on each record of a partly printed election, and after election day, published or hidden.
- That adding a precinct changes no other proof code, and that an edit doesn't shuffle a contest that it leaves alone. The proofs above cover only the rotation itself.
- Just which order a precinct gets when it joins or its contest is redone, and that evening out a contest finishes, having reordered the fewest ballots. The plain model gives every ballot's order after each edit.
- That a saved election keeps its proof codes, including those from before there were measures. That's tried on the sample's, and across a restart.
- That the refusal of a hidden election is what reaches the voter, and that nothing else tells them about it. Those tests don't reach setting a password.
- The directory's list of precincts and its counts of notices, the office's queries, and everything that the page shows. That includes putting measures and their notices last, fitting a long question on a phone and on paper, and keeping a row's buttons apart on a phone.
- That a printout has all that the screen shows, once and in order, with each party under its name. test/printouts.py reads that back from Chromium's PDFs of drawn ballots, on Letter and A4. No other browser is tried.
- That two district columns of one paste never feed the same district, and that a cell of only marks is refused. Both are tried on drawn sheets.
- That the voters' search finds the right street, and never puts two streets' words together, which is tried on drawn streets and searches.
- That no two people are shown under one name, that an invitation renames nobody else, and that it ends when its sender is disabled or demoted. src/staffing.tests holds drawn comings and goings to a plain model.
- Reading a spreadsheet, telling that two names are the same, dates, accounts, invitations and who gives roles.

The tests include races, lost replies and crashes. test/large_county.py takes 1,000 precincts, 50 contests and 50 measures through the built server.

## Reading the code
- src/records.stet is what clerks enter, src/state.stet has the tables and their rules, and src/access.stet says who may do what.
- src/plans.stet reads one election into a plain value. rotation, ballot and notices work everything out from that.
- After an edit, src/rebuild.stet rotates the contests that it touched, and src/locks.stet refuses it if a printed ballot is in the way.
- src/routes.stet lists the files of queries and mutations. The page starts in site/src/app.stet, and the voters' search is in site/src/precinct_search.stet.

The page uses Stet's look, data tables, sortable lists, dialogs, tabs, toasts, avatars and icons. It leaves out the combobox in two places. A district's precincts are checkboxes and not a MultiSelect, since a clerk ticks dozens and has to see which are left out. The voters' search filters a list of links, so that they can browse it and compare streets. An election's sections are links and not tabs, since each has an address. A measure's choices move by a button and not in a sortable list, since they're at most six fields of a form, and have no ids.

## Putting it online
For a hosting service, run `stet release --verify --target x86_64-linux-gnu` and then `stet deploy docker`, which adds a Dockerfile and out/backup. Ship everything in out/, and give it these settings. `stet doc DEPLOY BACKUPS` has the rest.
- HOST=0.0.0.0 serves other machines, and PORT is 8080 by default. HOSTS lists the names that people call it by, separated by commas, such as notes.example.com or a router's nas.lan or nas.fritz.box. The server refuses any other, apart from an address or a local name such as localhost.
- STET_BEHIND_PROXY=https says that a proxy in front of it handles TLS. With no proxy, as on a local network, set it to `none`. Passwords and cookies then travel unencrypted.
- DATA is the folder that it saves in, which has to be on a disk that lasts. After the first start, set DATA_THERE=1, so that it won't start empty if that disk is missing. Back it up with `out/backup --from FOLDER --to NEW_FOLDER`, and never with cp.
- ADMIN_EMAIL and ADMIN_PASSWORD add a chief clerk. Use an address that's yours, since its mail can reset the password. If no chief can sign in, a new address adds another.
- SMTP is the mail relay's HOST:PORT, and SMTP_LOGIN is user:password@HOST if it needs a login. MAIL_FROM is the sender's address, and SITE_URL is where a mail's links lead. Without these, nobody can be invited.
