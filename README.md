# Sample Ballots

This is a web app with which a county's or a city's election office prepares its ballots, and shows each voter their own. Neighbors can vote in different contests, because council, school and water districts have different borders.

Clerks enter precincts, the districts that overlap them, each contest's candidates, and any measures, such as a bond or a levy. The app builds every precinct's ballot, and rotates the names so that rivals share the top position. Measures follow the contests, and their choices never rotate. The chief clerk publishes the election, marks ballots as printed and records withdrawals. Voters need no account, and look up their ballot and its notices by precinct, neighborhood or street.

A ballot is a *draft* until it's marked as printed. Each has a *proof code*, by which the office tells whether a paper proof is out of date. SPEC.md is the owner's brief, and NOTES.md has the rest of the rules.

## Try it
You need Stet, and Node 22.15 or later. Start the app from this folder:

    ADMIN_EMAIL=chief@example.com ADMIN_PASSWORD=try-the-sample stet run --watch

1. Open http://127.0.0.1:8081/office, and sign in with that address and password. You're the chief clerk.
2. Press "Load a sample election", which is offered while there are no other elections.
3. An election starts out hidden from voters, so press "Publish", and then "Publish now".
4. Open "Precinct 102" in the list of ballots. Press "Mark as printed", and then "Yes, mark as printed".
5. Under "Contests", open "County Executive", and press "Withdraw" beside Marisol Vega. Type "Moved away." as the note, and press "Record withdrawal".
6. Now be a voter. Open http://127.0.0.1:8081/, search for "Ferry Rd", and choose Riverside.

That ballot was already printed, so her name is still on it, under this notice:

> **Marisol Vega has withdrawn from the contest for County Executive (Alder County).**
> This ballot was already printed, so the name is still on it.
> Moved away.

Voters see every ballot of a published election. The other precincts' are labeled as drafts, and have dropped her name.

For an election of your own, press "New election", and fill in its Precincts, Districts, Contests and Measures in that order. Under Precincts, "Import" takes rows that are pasted from a spreadsheet. Invite the rest of the office under People. On your own machine, their mail is printed in the terminal.

## Limits to know
Entering an election
- **A precinct that leaves a contest can put another's proof out of date.** If none of the contest's ballots is printed, up to one ballot is reordered for each precinct that left, to keep it fair. So compare proof codes afterward.
- **The district form can freeze for a minute** with 2,000 of 4,000 precincts ticked. It saves correctly if you wait. In a large county, name the districts in the pasted sheet instead.
- **"Keep mine" in the district form drops a precinct that someone else has just added.** If the form says that the district has changed, cancel it and edit the district afresh.
- **A double click on a measure's "Remove choice" can remove two.** Click once, and read the choices before you save.
- **Straight and curly apostrophes make different names,** so O'Brien and O’Brien can both be entered. Keep to one kind.
- **A lone soft hyphen passes as a name,** except in a measure. If a name looks blank, edit it before printing.
- **One press of "Mark as printed" can save up to 64 MB,** which is about 1,000 ballots with 20 of the longest measures on each. If it's refused as too large, nothing is marked, so tick fewer at a time.

Pasting precincts
- **Columns go by their place, whatever their headings.** Put them in this order: number, neighborhood, polling place, streets, and then districts. Leave a column empty if you have nothing for it.
- **A "Total" row becomes a precinct, and so does the rest of a row after a line break that isn't in quotation marks.** Leave totals out, tidy the cells in the spreadsheet and not in the paste box, and read the list afterward.
- **The codes 1 and 01 make two districts.** Write each code one way.
- **From one paste to the next, the same name is the same district,** even in another column. So give a council district and a school district different names, and don't call both "District 1".
- **A word such as "same" or "ditto" is taken as a name.** Write each cell out, or leave it empty.

Voters
- **The search misses "Pct 101", "0101" and an address with an apartment.** Type just the precinct's number, as in "101", or just the street.
- **The search can find the wrong precinct, or several.** "Route 3" finds Route 9 on the sample, and "Elm St" also finds Elmwood St. House numbers are ignored, so a long street finds all of its precincts. Check the result against the precinct on your voter card.
- **The search knows only these kinds of street,** each short or long: St or Street, Ave or Avenue, Rd or Road, Dr or Drive, Ln or Lane, Ct or Court, Pl or Place, Sq or Square, and Blvd or Boulevard. "Parkway" doesn't find Pkwy, so leave such a word out.
- **A page that's already open gets a new notice only when the voter reloads it or comes back to it.** Reload it before you rely on it.

Accounts
- **An old invitation stays when its sender is disabled or demoted.** That's one sent by a build from before commit f135da6, of January 9, 2027, which first saved who sent it. Its link lasts a week. To end it sooner, delete it under People, or send it again so that its sender is saved.

## What's proved, and what's only tested
`stet prove` runs the proofs, and `stet test --scripts` the tests. A proof covers every input, where a test tries some. The proofs are about the server, and about calls that finish. They trust Stet's store to keep what it's given.

**These are proved of every change that anyone can make,** including kinds that are added later (src/state.stet):
- The saved copy of a printed ballot is never changed or removed. Its election can be published or hidden, but not edited or deleted.
- The copy that's saved is the ballot that its precinct had just before, and printing alters nothing that ballots are built from.
- Only a chief clerk prints, records or undoes a withdrawal, or publishes, hides or deletes an election. A proofreader changes no election.
- Once an election is over, nothing in it is entered, printed or withdrawn. While it's also published, it can't be renamed, moved to another day or deleted. Working out when a day is over is only tested.
- Any change to an election, short of deleting it, adds a line to its history, with the account and the time. No line is edited, and a line goes only with its election. Its wording, and the name that it shows, are only tested.

**These are proved of marking ballots as printed** (src/printing.stet):
- If it succeeds, each ballot that the chief sent is printed, and every precinct has the same ballot as before.
- A ballot is only marked if the chief sent its current proof code, in full. It's only tested that different ballots have different codes, and that the page sends the one that it showed.

**These are proved of what a voter is sent** (src/voters.stet):
- Each precinct of a published election has a sample ballot. A hidden election is never offered, and looking one up is refused as if it didn't exist. It's only tested that nothing else gives it away, and those tests don't reach setting a password.
- A printed ballot is the saved copy. A draft has its precinct's contests and the measures that aren't withdrawn, and no others, each with its own words and with the names in the order that's saved for that precinct. The order of the contests and the measures themselves is only tested.
- Each withdrawn name or measure on the ballot has one notice, with its own note and time, and there's no other notice.

**These are proved each time a contest is rotated** (src/rebuild.stet). It's only tested that the right edits rotate it, and that the result is saved.
- Each of its drafts either keeps its order or gets a new one that lists everyone who is running, once. Printed ballots keep theirs.
- Until one of its ballots is printed, its rivals' counts of top positions are at most one apart. After that, no new order puts its leader more than one ahead, though the orders that are kept can leave a wider gap.
- While its rivals and their starting order are the same, the precincts that stay in it keep their orders, unless none is printed and that would be unfair.

**These are checked before every save,** and an edit that would break one isn't saved (src/audit.stet). It's proved that an election which passes the check has such ballots. It's only tested that each edit passes it, and that each election that was edited is checked.
- Each ballot has just its precinct's contests and measures, and a measure reads the same on all of them.
- Everyone who is running is on each of their contest's ballots once, and so is each measure that isn't withdrawn. Nothing that's withdrawn is on a draft.
- Until one of a contest's ballots is printed, nobody is first on two more of them than a rival is.

Every save is also checked to leave no rows without their election, and to rename nobody who has a line in a history. Only a clerk's may set someone else's name.

**Everything else is only tested:**
- The tests check that an edit saves what was asked for, is refused just when it should be, and leaves other proof codes alone. They hold 43 kinds of edit to a plain model, which also gives the exact order of every ballot's names.
- They read back what the pages show, on a phone too, and try the voters' search, pasted sheets, look-alike names, accounts and invitations.
- They try races, lost replies, crashes and restarts, and check that the sample has the proof codes that it always had.
- test/printouts.py reads printouts back from Chromium's PDFs, on Letter and A4. No other browser is tried.
- test/large_county.py takes 1,000 precincts, 50 contests and 50 measures through the built server.

## Reading the code
- src/records.stet is what clerks enter, src/state.stet has the tables and their rules, and src/access.stet says who may do what.
- src/plans.stet reads one election into a plain value. The files rotation, ballot and notices work everything out from that.
- After an edit, src/rebuild.stet rotates the contests that it touched, and src/locks.stet refuses it if a printed ballot is in the way.
- A paste is split into cells by src/spreadsheet.stet, read as precincts by src/precinct_sheet.stet, and saved by src/precinct_import.stet.
- src/routes.stet lists the files of queries and mutations. The page starts in site/src/app.stet, and the voters' search is in site/src/precinct_search.stet.
- AGENTS.md says what to keep in mind when you change it.

The page uses Stet's look, data tables, sortable lists, dialogs, tabs, toasts, avatars and icons. It leaves out the combobox in two places. A district's precincts are checkboxes and not a MultiSelect, since a clerk ticks dozens and has to see which are left out. The voters' search filters a list of links, so that they can browse it and compare streets. An election's sections are links and not tabs, since each has an address. A measure's choices move by a button and not in a sortable list, since they're at most six fields of a form, and have no ids.

## Putting it online
For a hosting service, run `stet release --verify --target x86_64-linux-gnu` and then `stet deploy docker`, which adds a Dockerfile and out/backup. Ship everything in out/, and give it these settings. `stet doc DEPLOY BACKUPS` has the rest.
- HOST=0.0.0.0 serves other machines, and PORT is 8080 by default. HOSTS lists the names that people call it by, separated by commas, such as notes.example.com or a router's nas.lan or nas.fritz.box. The server refuses any other, apart from an address or a local name such as localhost.
- STET_BEHIND_PROXY=https says that a proxy in front of it handles TLS. With no proxy, as on a local network, set it to `none`. Passwords and cookies then travel unencrypted.
- DATA is the folder that it saves in, which has to be on a disk that lasts. After the first start, set DATA_THERE=1, so that it won't start empty if that disk is missing. Back it up with `out/backup --from FOLDER --to NEW_FOLDER`, and never with cp.
- ADMIN_EMAIL and ADMIN_PASSWORD add a chief clerk. Use an address that's yours, since its mail can reset the password. If no chief can sign in, a new address adds another.
- SMTP is the mail relay's HOST:PORT, and SMTP_LOGIN is user:password@HOST if it needs a login. MAIL_FROM is the sender's address, and SITE_URL is where a mail's links lead. Without these, nobody can be invited.
