# The Report That's Missing

A vessel board for an Icelandic quota office. Skippers report when they leave port, head home, arrive and finish unloading, in any order. The app sorts the reports by when things happened, groups them into trips, and names each one that must have been skipped. It gives the times of the reports on either side, and never guesses the missing one's.

- **Skippers** see their own boats, file the next report, and fill their gaps. The form says what a report will do before it's filed.
- **Clerks** see where every boat stands and all that's owed. They keep the fleet, take reports by phone, and can excuse a step with a reason.
- **A report's time can be corrected** by whoever filed it or by a clerk, with a reason. The form first shows how that would change what's owed. A skipper is told to ask the office if it could change what the office is following.
- **A trip is in doubt** if its unloading was both excused and reported. The board, the screen of what's owed and its card say so until it's settled.
- **Clerks ask** one boat or all of them for what's wanted, by mail or by phone, with a due time. A report is wanted if it's owed, or is a quiet boat's next one. Each says whether it's not asked, due or overdue, and the board counts the overdue.
- **Each boat's logbook** keeps every report, correction, withdrawal, excuse and request, with who wrote it and when.

NOTES.md has the rules.

## Limits
- When late reports split an excused hole into two trips, the excuse stays with the report that it goes with, even if the other trip was the one that came home empty.
- A skipper can still hide a trip by correcting. A report may move anywhere between its neighbors, and the latest one as far as the present. So unless it has an excuse or its next report is asked for, they can move the latest trip's reports, last first, to the days of their next trip. The two then read as one, and a boat that was quiet no longer is.
- Each correction is judged alone, so a skipper can move a report past later ones that they first withdraw, and then file again. If the 1st has only a departure and the 4th all four reports, they can move the 4th's departure to the 9th in that way, and nothing is then owed or overdue. The logbook keeps every step of both tricks, but no screen calls a clerk to look.
- A trip with no reports leaves no hole, so it can't be seen.
- Each of a skipper's withdrawals is judged alone, and nothing is owed until a later report. So a skipper can withdraw the latest trip back to its departure. If they then report the next trip without its departure, the two read as one complete one. The logbook keeps all of it.
- A mail can arrive twice, if the server stops just as the relay takes it. No screen says whether one has gone, and one that the relay keeps refusing is tried until its request is cancelled.
- A mail that's waiting still goes, as it was written, once its reports have been filed. So after a long outage, a skipper may be asked for what they've already sent.
- An account may file any number of reports. One that sends 20,000 departures makes every clerk's board 9 MB, or 20 MB once it's asked. Ask's form is too large to send for a boat that owes over about 20,000 reports, though Ask all reaches it. Disabling the account stops the reports, but they have to be withdrawn one by one.
- An entry shows its author's name alone. People choose their own, so a skipper can have a clerk's.

## Starting it
It needs Stet, and Node 22.15 or later. The tests also need Chromium and Python 3.9 or later.

    stet build
    SMTP=log ADMIN_EMAIL=you@example.com ADMIN_PASSWORD=… tmp/main    # then open http://127.0.0.1:8080

That account is the first head clerk, who invites people under People and registers boats under Fleet. Head clerks can demote or disable each other. Anyone can join as a skipper, and sees nothing until a clerk gives them a boat. SMTP=log has the server print its mail, and not send it.

    stet prove --thorough && stet test --thorough --scripts

## What's proved and what's tested
The proofs are about the server. They cover calls that return, so they don't rule out a panic, and they trust Stet's store and its sign-in. Each `_spec.stet` file has the definitions that they use.

Below, a report *stands* until it's withdrawn, and a *gap* is a step with no report, between the times of the reports on either side. An excuse *goes with* the report that was nearest on its trip when it was given.

**Every mutation is proved to keep these** (src/state.stet), which are also checked as each change is saved:
- Only a clerk can excuse a step, revoke an excuse, make or cancel a request, or register or change a boat. No boat is deleted.
- Only a clerk or one of its skippers can write in a boat's logbook. Each entry has its real author and time, and is never changed or removed. A skipper withdraws or corrects only their own reports.
- An excuse, a revocation, a cancellation, a correction or a withdrawal has a reason with at least one character that counts. That those are just the visible letters and digits is only tested, on every character that there is.
- No report or correction is for a time more than five minutes ahead. A request lists at least one report, and is due after it's made.
- Every logbook stays *sound*: its entries are numbered without a break, no two reports that stand share a minute, and a withdrawal, a correction, an excuse, a revocation or a cancellation names an earlier entry of the right kind.

A new store is sound too, and most of the proofs rest on that. Rows that are already on disk aren't checked again at a start.

**What a skipper can't clear** (`State.write_entry`, which saves every entry):
- No entry of a skipper's leaves a boat with fewer trips.
- No withdrawal of theirs leaves it with fewer reports owed, reports asked for or trips in doubt.
- They can't withdraw the report that an unrevoked excuse of an unloading goes with.
- After a correction of theirs, each trip has the same reports, the same trips are in doubt, and no excuse covers a different step or trip than it did. No fewer reports are owed, and each that was asked for still is, and is due no later.

These compare the logbook before and after one entry, and the first two compare only counts. So they don't prove that a skipper can't hide a trip or a landing, and Limits says how one can.

**The trips and what's owed** (src/timeline.stet, src/trips.stet, src/doubts.stet and src/board.stet):
- A withdrawn report and a revoked excuse count for nothing. Every other report and excuse is kept, though an excuse may then stop applying.
- The trips have each report that stands once, with its latest time, in the order that things happened. They name every step that the reports show must have been skipped, and no other, once and with just the times of the reports on either side. A whole trip with no reports can't be seen.
- Such a step is owed unless an excuse covers it. The list of what's owed has just those, each between its own two reports, both on the board and on the boat's screen. Every boat in service is on the board, and so is a retired one that owes a report or has a trip in doubt.
- The board and a boat's screen are sent every trip in doubt and no other, each with its unloading's time and just the excuses that put it in doubt. A trip is in doubt while it has both an unloading and the report that an unrevoked excuse of an unloading goes with.
- The board, a boat's screen and the form's warning are never refused to someone who may see the boat.

**Excuses** (src/excuses.stet and src/excuses_spec.stet):
- A clerk's excuse is accepted just when its step is owed, or is the awaited unloading of a boat that has arrived. It then settles that gap, leaves every other as it was, and gives it no time.
- Whatever is filed, corrected or withdrawn later, it covers at most one step of one trip. That's whichever trip now has the report that it goes with, so a clerk who corrects that report can move it to a later trip.
- The gap that it covers always overlaps the one that the clerk excused, and never lies within that step's gap on another trip, as the trips were then. An unloading that's excused before the boat leaves again has a gap with no end, which every later gap overlaps.
- A clerk can revoke any excuse that hasn't been revoked, whether or not it applies.
- The list of excuses in force has just those that cover a gap, even where two cover the same one. Drawing the cards and marking the logbook from that list is only tested.

**Filing** (src/reports.stet, src/effects.stet, src/hiding.stet and src/late_reports_spec.stet):
- A new report never settles a gap that its time isn't within, or changes that gap's span. If it's the step of a gap that it is within, owed or excused, it fills that, and each gap outside that hole stays owed or excused as it was.
- The form is told just the gaps that a report would leave, each with its span, or else whether it fills a gap or replaces an excuse.
- A report is accepted just when the person may see the boat, its time is possible, its minute is free, and the call says that they were warned of each gap that it leaves, with that very span. A gap's own form takes just those that are within the span it was given, fill a gap and leave nothing missing. What's saved is the step, the minute and the note that were sent.
- A withdrawal is accepted just when its report stands, the person may see the boat, and either they're a clerk, or they filed it and it keeps the three rules under "What a skipper can't clear".

**Corrections** (src/corrections.stet, src/hiding.stet and src/corrections_spec.stet):
- A correction gives one report its new time, and leaves its step and every other report as they were. The report still counts once. Each excuse still goes with the same report, but may stop applying or apply again, and a clerk's correction may move it to another trip.
- The form is told just the reports that would come to be owed and those that no longer would be, each with its span. It isn't told what would happen to excuses, doubts or what's overdue.
- A clerk's correction is accepted just when the report stands at the time that they saw, the new time differs and would do for a new report, and the call has those very lists. A skipper's also has to be of their own report on their own boat, and be none of the four kinds that NOTES.md leaves to a clerk.
- What's saved is both times and the reason that were sent.

**Requests** (src/wanted.stet, src/coverage.stet, src/requests.stet and src/request_mail.stet):
- The board and a boat's screen are sent a quiet boat's next report, and each wanted report that an uncancelled request covers, and no other. Each comes with just the requests that cover it and the earliest of their due times, and is marked overdue just when that has passed. Counting and drawing them is only tested.
- A request or a cancellation changes none of a boat's reports, excuses, trips or gaps, from which what's owed and in doubt are worked out. No request keeps a report from being overdue when it would have been.
- Ask saves a request just when it's a clerk's, its due time is in the future, it lists just the reports that are wanted, of which there's at least one, and it's by phone or has a skipper to mail. What's saved is what was sent, and one by phone queues no mail. Refusing when the site can't send mail is only tested.
- A clerk can cancel any request that hasn't been cancelled.
- Each try of a mail goes to just one address, and only after a check that its person is one of the boat's skippers and isn't disabled. That it's that person's address is only tested. So is the last check, just before the relay takes the mail, that they're still its skipper and that the request hasn't been cancelled.

**Who sees a boat** (src/access.stet and src/privacy.stet):
- A query or a mutation, even one that's added later, can look inside a logbook only through src/access.stet. The compiler checks that.
- Boats are reached that way too, apart from a clerk's search by mark. The compiler checks that for the functions that src/state.stet has today. One that's added there could give out a boat, or count its entries, and only the tests in src/access.tests might notice.
- It gives a clerk every boat, and a skipper just their own. Asking for someone else's boat or logbook gets the same answer as asking for one that doesn't exist. People's names aren't hidden in this way, and nor is how long a reply takes.

**Checked as each call is made, and tested:** no two boats in service share a mark, and only a clerk sets someone else's name.

**Only tested:**
- That an excuse goes with the *nearest* report of its trip, which trip's number the form gives, where a boat stands, and the seven-day strip.
- Turning the trips into the cards and pages of a boat's screen, and the logbook's wording. That includes the time, the note, the author and "Corrected from" on a card.
- The reason and the author that are shown with an excuse, and which page a trip in doubt leads to.
- Which boats Ask all asks, what a mail says, that each skipper gets one, and that it's tried again.
- The message and the author that are shown with a request.
- Changes to the fleet, which boats are shown as retired, and that a retired boat stays on the board while it has a trip under way, which is what keeps a quiet one there.
- Accounts, and everything on the page, including that it shows a warning before it says that it has. That the board and the screen of what's owed fit the window is measured in Chromium, with the longest names, from 360 to 1,920 pixels.

Drawn histories mix late reports with corrections, excuses, withdrawals, revocations, requests and passing time. They're compared with a plain model (src/model.tests), both directly and through the real server.

## The code
Start with src/logbook.stet, which is what's saved, and then src/timeline.stet, src/trips.stet, src/doubts.stet, src/wanted.stet and src/effects.stet, which read it. No trip, doubt or list of what's owed or overdue is stored, so none can be out of date. A board of 100 boats with 240,000 reports took 25 ms to work out. The screens are in site/src/, and share/ has what both sides use.

The page uses Stet's look, data tables, dialogs, tabs, menus, toasts, tooltips and MultiSelect. It leaves out these parts that might have fit:
- The data table's own filter and empty state, on the screen of what's owed. Not asked, Due and Overdue filter two tables at once, and an empty list there is one line.
- widgets/relative_time, since clerks compare exact times in Iceland, and not "3 hours ago".
- widgets/shortcuts, since there are only four main screens, and each table has its own search.

## Putting it online
Stet's pages are experimental, and `stet doc KNOWN.pages` lists their known bugs.

For a hosting service, run `stet release --verify --target x86_64-linux-gnu` and then `stet deploy docker`, which adds a Dockerfile and out/backup. Ship everything in out/, and give it these settings. `stet doc DEPLOY BACKUPS` has the rest.
- HOST=0.0.0.0 serves other machines, and PORT is 8080 by default. HOSTS lists the names that people call it by, separated by commas, such as notes.example.com or a router's nas.lan or nas.fritz.box. The server refuses any other, apart from an address or a local name such as localhost.
- STET_BEHIND_PROXY=https says that a proxy in front of it handles TLS. With no proxy, as on a local network, set it to `none`. Passwords and cookies then travel unencrypted.
- DATA is the folder that it saves in, which has to be on a disk that lasts. After the first start, set DATA_THERE=1, so that it won't start empty if that disk is missing. Back it up with `out/backup --from FOLDER --to NEW_FOLDER`, and never with cp.
- ADMIN_EMAIL and ADMIN_PASSWORD add a head clerk. Use an address that's yours, since its mail can reset the password. If no head clerk can sign in, a new address adds another.
- SMTP is the mail relay's HOST:PORT, and SMTP_LOGIN is user:password@HOST if it needs a login. MAIL_FROM is the sender's address, and SITE_URL is where a mail's links lead.
