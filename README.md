# The Report That's Missing

A vessel board for an Icelandic quota office. Skippers report when they leave port, head home, arrive and finish unloading, in any order. The app sorts the reports by when things happened, groups them into trips, and names each one that must have been skipped. It gives the times of the reports on either side, and never guesses the missing one's.

- **Skippers** see their own boats, file the next report, and fill their gaps. The form says what a report will do before it's filed.
- **Clerks** see where every boat stands and all that's owed. They keep the fleet, take reports by phone, and can excuse a step with a reason.
- **A trip is in doubt** if its unloading was both excused and reported. The board, the screen of what's owed and its card say so until it's settled.
- **Each boat's logbook** keeps every report, withdrawal and excuse, with who wrote it and when.

NOTES.md has the rules and the open questions.

## Limits
- When late reports split an excused hole into two trips, the excuse stays with the report that it goes with, even if the other trip was the one that came home empty.
- A trip with no reports leaves no hole, so it can't be seen.
- An account may file any number of reports. One that sends 20,000 departures makes every clerk's board 9 MB. Disabling it stops that, but its reports have to be withdrawn one by one.
- An entry shows its author's name alone. People choose their own, so a skipper can have a clerk's.

## Starting it
It needs Stet, and Node 22.15 or later. The tests also need Chromium and Python 3.9 or later.

    stet build
    SMTP=log ADMIN_EMAIL=you@example.com ADMIN_PASSWORD=… tmp/main    # then open http://127.0.0.1:8080

That account is the first head clerk, who invites people under People and registers boats under Fleet. Head clerks can demote or disable each other. Anyone can join as a skipper, and sees nothing until a clerk gives them a boat. SMTP=log has the server print its mail, and not send it.

    stet prove --thorough && stet test --thorough --scripts

## What's proved and what's tested
The proofs are about the server. They cover calls that return, so they don't rule out a panic, and they trust Stet's store and its sign-in. Each `_spec.stet` file has the definitions that they use.

**Every mutation is proved to keep these** (src/state.stet), which are also checked as each change is saved:
- Only a clerk can excuse a step, revoke an excuse, or register or change a boat. No boat is deleted.
- Only a clerk or one of its skippers can write in a boat's logbook. Each entry has its real author and time, and is never changed or removed. A skipper withdraws only their own reports.
- An excuse, a revocation or a withdrawal has a reason with at least one visible character. Which characters those are is only tested.
- No report is for a time more than five minutes ahead.
- Every logbook stays *sound*: its entries are numbered without a break, no two reports that stand share a minute, and a withdrawal, an excuse or a revocation names an earlier entry of the right kind.

Every entry is saved by `State.write_entry`, which is proved to keep one more rule. No entry of a skipper's leaves a boat with fewer trips, and no withdrawal of theirs leaves it with fewer reports owed or fewer trips in doubt. That compares the numbers before and after one entry, and NOTES.md says what several can still do.

A new store is sound too. The proofs about trips, excuses and filing rest on that, as does the one about withdrawing only your own. Rows that are already on disk aren't checked again at a start.

**The trips and what's owed** (src/timeline.stet, src/trips.stet, src/doubts.stet and src/board.stet):
- A withdrawn report and a revoked excuse count for nothing. Taking one back leaves every other report and excuse standing.
- The trips have each report that stands once, with its own time, in the order that things happened. They name every step that the reports show must have been skipped, and no other, once and with just the times of the reports on either side. A whole trip with no reports can't be seen.
- Such a step is owed unless an excuse covers it. The list of what's owed has just those, each between its own two reports, both on the board and on the boat's screen. Every boat in service is on the board, and so is a retired one that owes a report or has a trip in doubt.
- The board and a boat's screen are sent every trip in doubt and no other, each with its unloading's time and just the excuses that put it in doubt.
- The board, a boat's screen and the form's warning are never refused to someone who may see the boat.

**Excuses** (src/excuses.stet and src/excuses_spec.stet):
- A clerk's excuse is accepted just when its step is owed, or is the awaited unloading of a boat that has arrived. It then settles that gap, leaves every other as it was, and gives it no time.
- Whatever is filed or withdrawn later, it covers at most one step of one trip. That's the trip of the report that it goes with, and the gap has to overlap the one that the clerk saw. So it never covers a gap that lies within one that the clerk saw on another trip, and never reaches past a later departure.
- A clerk can revoke any excuse that hasn't been revoked, whether or not it applies.
- The list of excuses in force has just those that cover a gap, even where two cover the same one. Drawing the cards and marking the logbook from that list is only tested.

**Filing** (src/reports.stet, src/effects.stet, src/withdrawals.stet and src/late_reports_spec.stet):
- A report never settles a gap that its time isn't within, or changes that gap's span. If it's the step of a gap that it is within, owed or excused, it fills that, and each gap outside that hole stays owed or excused as it was.
- The form is told just the gaps that a report would leave, each with its span, or else whether it fills a gap or replaces an excuse.
- A report is accepted just when the person may see the boat, its time is possible, its minute is free, and the call says that they were warned of each gap that it leaves, with that very span. A gap's own form takes just those that are within the span it was given, fill a gap and leave nothing missing. What's saved is the step, the minute and the note that were sent.
- A withdrawal is accepted just when its report stands, the person may see the boat, and either they're a clerk, or they filed it and the boat is left with no fewer trips, reports owed or trips in doubt.

**Who sees a boat** (src/access.stet and src/privacy.stet):
- A query or a mutation, even one that's added later, can look inside a logbook only through src/access.stet. The compiler checks that.
- Boats are reached that way too, apart from a clerk's search by mark. The compiler checks that for the functions that src/state.stet has today. One that's added there could give out a boat, or count its entries, and only the tests in src/access.tests might notice.
- It gives a clerk every boat, and a skipper just their own. Asking for someone else's boat or logbook gets the same answer as asking for one that doesn't exist. People's names aren't hidden in this way, and nor is how long a reply takes.

**Checked as each call is made, and tested:** no two boats in service share a mark, and only a clerk sets someone else's name.

**Only tested:**
- That an excuse goes with the *nearest* report of its trip, which trip's number the form gives, where a boat stands, and the seven-day strip.
- Turning the trips into the cards and pages of a boat's screen, and the logbook's wording.
- The reason and the author that are shown with an excuse, and which page a trip in doubt leads to.
- Changes to the fleet.
- Accounts, and everything on the page, including that it shows a warning before it says that it has.

Drawn histories mix late reports with excuses, withdrawals and revocations. They're compared with a plain model (src/model.tests), both directly and through the real server.

## The code
Start with src/logbook.stet, which is what's saved, and then src/timeline.stet, src/trips.stet, src/doubts.stet and src/effects.stet, which read it. No trip, gap or doubt is stored, so none can be out of date. A board of 100 boats with 240,000 reports took 25 ms to work out. The screens are in site/src/, and share/ has what both sides use.

The page uses Stet's look, data tables, dialogs, tabs, menus, toasts, tooltips and MultiSelect. It leaves out two parts that might have fit:
- widgets/relative_time, since clerks compare exact times in Iceland, and not "3 hours ago".
- widgets/shortcuts, since there are only four main screens, and each table has its own search.

## Putting it online
Stet's pages are experimental, and `stet doc KNOWN.pages` lists their known bugs.

For a hosting service, run `stet release --verify --target x86_64-linux-gnu` and then `stet deploy docker`, which adds a Dockerfile and out/backup. Ship everything in out/, and give it these settings. `stet doc DEPLOY BACKUPS` has the rest.
- HOST=0.0.0.0 serves other machines, and PORT is 8080 by default. HOSTS lists the names that people call it by, separated by commas, such as notes.example.com or a router's nas.lan or nas.fritz.box. The server refuses any other, apart from an address or a local name such as localhost.
- STET_BEHIND_PROXY=https says that a proxy in front of it handles TLS. With no proxy, as on a local network, set it to `none`. Passwords and cookies then travel unencrypted.
- DATA is the folder that it saves in, which has to be on a disk that lasts. After the first start, set DATA_THERE=1, so that it won't start empty if that disk is missing. Back it up with `out/backup --from FOLDER --to NEW_FOLDER`, and never with cp.
- ADMIN_EMAIL and ADMIN_PASSWORD add a head clerk. Use an address that's yours, since its mail can reset the password. If no head clerk can sign in, a new address adds another.
- SMTP is the mail relay's HOST:PORT, and SMTP_LOGIN is user:password@HOST if it needs a login. MAIL_FROM is the sender's address, and SITE_URL is where a mail's links lead.
