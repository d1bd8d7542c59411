# Sample Ballots

A sample ballot site for a county or a city. Clerks enter precincts, the districts that overlap them, and each contest's candidates. The app builds every precinct's ballot, and rotates the names so that rivals share the top position. The chief clerk marks ballots as printed, records withdrawals and publishes the election. Voters need no account, and look up their ballot and its notices by precinct, neighborhood or street.

NOTES.md has the rules, and the questions that the spec leaves open.

## Starting it
    ADMIN_EMAIL=you@example.com ADMIN_PASSWORD=… stet run --watch

Open http://127.0.0.1:8081/office, sign in as that chief clerk, and press "Load a sample election". Publish it to see the voters' side at /. Invite the rest of the office under People, and `stet run` prints their mail. Any chief clerk can demote or disable another.

`stet test` runs the tests, and `stet prove` the proofs. Both `stet test` and `stet run --watch` need Node 22.15 or later.

## What's proved, and what's only tested
**Proved for every mutation,** including any that's added later (src/state.stet):
- The saved copy of a printed ballot is never changed or removed.
- Only a chief clerk marks a ballot as printed, records or undoes a withdrawal, or publishes, hides or deletes an election. A proofreader changes no election's records.
- A line of history is never edited, and only goes when its election is deleted.

**Proved for the functions that work ballots out,** given an election's records:
- A ballot that's built has every contest that covers its precinct, and no other. A precinct whose ballot is printed gets the saved copy instead.
- Rotating a contest that has no printed ballot leaves its rivals' counts of top positions at most one apart, and lists each rival once in each precinct.
- Rotating one that has printed ballots leaves their orders alone, and gives nobody a top position that puts them more than one ahead of a rival.
- A ballot gets a notice for each name on it that has withdrawn, and none about anyone who is still running.
- The functions that give voters an election give only one that's published.

**Checked before every save** (src/audit.stet), since it isn't proved that each edit rotates again or is refused when it should be:
- Each contest has an order for exactly its precincts, with everyone who is running on it once.
- Until one of its ballots is printed, its top positions differ by at most one.
- Each printed ballot is still the one that its precinct would get.

**Only tested:** reading an election's records from the store, and everything that the page shows. So are the refusal to mark a ballot that has changed since the chief saw it, that marking one changes no other, that nothing else tells a voter about a hidden election, importing, dates and accounts. The tests include random edits, races, lost replies and crashes. test/large_county.py takes 1,000 precincts and 50 contests through the built server.

## Reading the code
- src/records.stet is what clerks enter, src/state.stet has the tables and their rules, and src/access.stet says who may do what.
- src/plans.stet reads one election into a plain value. rotation, ballot and notices work everything out from that.
- After an edit, src/rebuild.stet rotates the contests that it touched, and src/locks.stet refuses it if a printed ballot is in the way.
- src/routes.stet lists the files of queries and mutations. The page starts in site/src/app.stet.

The page uses Stet's look, data tables, sortable lists, dialogs, tabs, toasts, avatars and icons. It leaves out the combobox in two places. A district's precincts are checkboxes and not a MultiSelect, since a clerk ticks dozens and has to see which are left out. The voters' search filters a list of links, so that they can browse it and compare streets. An election's sections are links and not tabs, since each has an address.

## Putting it online
For a hosting service, run `stet release --verify --target x86_64-linux-gnu` and then `stet deploy docker`, which adds a Dockerfile and out/backup. Ship everything in out/, and give it these settings. `stet doc DEPLOY BACKUPS` has the rest.
- HOST=0.0.0.0 serves other machines, and PORT is 8080 by default. HOSTS lists the names that people call it by, separated by commas, such as notes.example.com or a router's nas.lan or nas.fritz.box. The server refuses any other, apart from an address or a local name such as localhost.
- STET_BEHIND_PROXY=https says that a proxy in front of it handles TLS. With no proxy, as on a local network, set it to `none`. Passwords and cookies then travel unencrypted.
- DATA is the folder that it saves in, which has to be on a disk that lasts. After the first start, set DATA_THERE=1, so that it won't start empty if that disk is missing. Back it up with `out/backup --from FOLDER --to NEW_FOLDER`, and never with cp.
- ADMIN_EMAIL and ADMIN_PASSWORD add a chief clerk. Use an address that's yours, since its mail can reset the password. If no chief can sign in, a new address adds another.
- SMTP is the mail relay's HOST:PORT, and SMTP_LOGIN is user:password@HOST if it needs a login. MAIL_FROM is the sender's address, and SITE_URL is where a mail's links lead. Without these, nobody can be invited.
