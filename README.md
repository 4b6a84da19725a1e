# The Report That's Missing

This web app is a vessel board for an Icelandic quota office. Skippers report when they leave port, head home, arrive and finish unloading, often late or out of order. The app sorts the reports by when things happened, groups them into trips, and names each report that must have been skipped. It gives the times of the reports on either side, and never guesses the missing one's.

Skippers see only their own boats, and file their reports. Clerks see where every boat stands and what it owes. They can ask for those reports by mail or by phone, or excuse a step with a reason, as when a boat came home empty. A wrong report can be corrected or withdrawn, and each boat's logbook keeps all that was ever said. SPEC.md is the brief, and NOTES.md has the rules.

## Trying it
You need Stet, and Node 22.15 or later. In this folder, build the server and start it with an empty folder of data:

    stet build
    DATA=$(mktemp -d) SMTP=log ADMIN_EMAIL=clerk@example.com ADMIN_PASSWORD=cod-and-haddock tmp/main

Then open http://127.0.0.1:8080 and follow these steps.

1. Sign in as clerk@example.com, with the password cod-and-haddock.
2. Under **Fleet**, press **Register a boat**. Call it Sæunn, with the mark GK 12, sailing from Grindavík, and press **Register**.
3. Press the boat's name, and then **File a report**. "Left port" is already chosen. Enter 1 June 2026 and 06:00, and press **File report**.
4. Press **File a report** again, choose "Left port", and enter 4 June 2026 and 06:00. The form warns that this leaves three steps missing. Press **File it anyway**.
5. The screen now says "3 reports owed". They are the heading home, the arrival and the unloading, each "between 1 Jun 2026 06:00 and 4 Jun 2026 06:00".
6. In that list, press **File** beside "Arrived". Enter 1 June 2026 and 16:00, and press **File report**. Two reports are now owed, one on each side of 16:00.
7. Press **Excuse** beside "Finished unloading", give the reason "Came home empty", and press **Excuse it**. Trip 1 shows that reason, and only the heading home is still owed.

Ctrl-C stops the server. With SMTP=log, it prints its mail and doesn't send it. The account that you used is the first head clerk, who can invite clerks and skippers under **People**. Anyone can also join as a skipper, but sees nothing until a clerk gives them a boat.

## What's proved and what's only tested
This runs every proof and test. The tests also need Chromium, and Python 3.9 or later.

    stet prove --thorough && stet test --thorough --scripts

The proofs are about the server, and each `_spec.stet` file has the definitions that they use. They don't rule out a panic. They trust Stet's store and its sign-in, and data that's already on disk isn't checked again at a start. These things are proved:

- **A skipper is given only their own boats.** Asking for someone else's gets the same answer as asking for one that doesn't exist. People's names aren't hidden in this way, and nor is how long a reply takes.
- **Only a clerk** can excuse a step, revoke an excuse, make or cancel a request, or register or change a boat. A skipper writes only in their own boats' logbooks, and withdraws or corrects only their own reports.
- **The record is kept.** No boat is deleted, no entry is changed or removed, and each has its real author and time. No report is for more than five minutes ahead, and no two of a boat's share a minute, unless one was withdrawn.
- **The trips name every step that must have been skipped, and no other,** with just the times of the reports on either side. They have each report once, at its latest time, unless it was withdrawn.
- **The board and a boat's screen are sent just what's owed,** in doubt, asked for and overdue. No boat is left off the board while it's in service, owes a report or has a trip in doubt, which is one whose unloading was both excused and reported.
- **A late report fills only the gap that its time falls within.** The form is told just the gaps that a report would leave, and the report is refused unless the call lists each of them.
- **An excuse needs a reason,** as does a revocation, a withdrawal, a correction or a cancellation. It settles the gap that the clerk chose and no other. Whatever happens later, it covers at most one step of one trip, in a gap that overlaps that one.
- **A correction changes the time of just one report.** Its form is told just how that would change what's owed, and it's refused unless the call has those very lists.
- **A skipper is sent to the office in just the cases that NOTES.md lists.** No entry of theirs leaves a boat with fewer trips, and no withdrawal with fewer reports owed, reports asked for or trips in doubt. No correction of theirs regroups the trips, moves an excuse, settles a doubt, leaves fewer reports owed, or ends or postpones one that's asked for. Each entry is judged alone, and Limits says what several can hide.
- **Asking changes no trip and postpones nothing.** A request from Ask lists just the reports that are wanted, and one by phone queues no mail. Each try of a mail goes to one address, after a check that its person is the boat's skipper and isn't disabled.
- **No valid entry is turned away.** For filing, withdrawing, correcting, excusing, revoking, asking one boat and cancelling, the proofs say exactly when the entry is saved, and that it says what was sent.

Two rules are checked on every change, and tested: no two boats in service share a mark, and only a clerk sets someone else's name.

The rest is only tested:
- Accounts, changes to the fleet and everything on the page are only tested. That includes counting and drawing what's owed, showing a warning before saying that it was shown, and fitting the window.
- So is turning the trips into cards and the logbook into words, with their times, notes, reasons and authors. So are where a boat stands, the seven-day strip, and keeping a retired boat on the board while it has a trip under way.
- So are which characters count in a reason, that an excuse goes with the nearest report of its trip, and which trip's number a form gives.
- So are which boats Ask all asks, and the rest of the mail: its text, its address, its retries, stopping it at the last moment, and refusing when none can be sent.
- The compiler checks that no call reads a logbook except through src/access.stet. But a function that's added to src/state.stet could give out a boat, and only the tests might notice.

The tests also draw random histories, and compare the real server's answers with a plain model in src/model.tests.

## Limits
What the app can't tell:
- A trip with no reports leaves no hole, so it can't be seen.
- When late reports split an excused hole into two trips, the excuse stays with the report that it goes with, even if the other trip was the one that came home empty.
- "Just now" trusts the device's clock, so a slow one fills in a time that's too early.
- An entry shows only its author's name. People choose their own, so a skipper can have a clerk's.

Withdrawals and corrections:
- A skipper can hide a trip in several steps. The logbook keeps each step, but no screen calls a clerk to look. They can withdraw their latest trip back to its departure, or move its reports, last first, to the days of their next trip, so that the two read as one. They can also move a report past later ones that they first withdraw, and then file again.
- A skipper can overrule a clerk's correction of their report, by correcting it back.
- A clerk's correction can put a trip in doubt or cost it an excuse with no warning, since the form shows only what would be owed straight away.

The screens:
- The board is sorted by reports owed and then by name, so a boat that's only overdue or in doubt may come last.
- Its search finds "gk 12", but not "GK12" or "gk-12". The table of owed reports finds "arrived", but not "arrival" or "heading home".
- Every request that covers a report is listed above a skipper's reports, so repeated requests push those down.
- The Fleet, People and logbook tables may scroll sideways.
- An account may file any number of reports. One that sends 20,000 departures makes every clerk's board 9 MB, or 20 MB once it's asked, and they have to be withdrawn one by one. Only Ask all can reach a boat that owes over about 20,000 reports.

Mail:
- Ask all counts a boat as asked even if its only skipper hasn't accepted their invitation, and mails that unconfirmed address.
- A mail can arrive twice, if the server stops just as the relay takes it. No screen says whether one has gone, and one that the relay keeps refusing is tried until its request is cancelled.
- A mail that's waiting goes as it was written, even if its reports have since been filed.

## The code
The server is in src/, the screens are in site/src/, and share/ has what both use. Start with src/logbook.stet, which is what's saved. Then read timeline.stet, trips.stet, doubts.stet and wanted.stet, which work out the rest from it each time, so that nothing can be out of date. src/effects.stet says what a new report would do, and src/hiding.stet what a skipper must leave to a clerk. AGENTS.md has advice on changing it.

The page uses Stet's look, data tables, dialogs, tabs, menus, toasts, tooltips and MultiSelect. It leaves out these parts that might have fit:
- The data table's own filter and empty state, on the screen of what's owed. Not asked, Due and Overdue filter two tables at once, and an empty list there is one line.
- widgets/relative_time, since clerks compare exact times in Iceland, and not "3 hours ago".
- widgets/shortcuts, since there are only four main screens, and each table has its own search.

## Putting it online
Stet's pages are experimental, and `stet doc KNOWN.pages` lists their known bugs.

For a hosting service, run `stet release --verify --target x86_64-linux-gnu` and then `stet deploy docker`, which adds a Dockerfile and out/backup. Ship everything in out/, and give it these settings. `stet doc DEPLOY BACKUPS` has the rest.
- HOST=0.0.0.0 serves other machines, and PORT is 8080 by default. HOSTS lists the names that people call it by, separated by commas, such as notes.example.com or a router's nas.lan or nas.fritz.box. The server refuses any other, apart from an address or a local name such as localhost.
- STET_BEHIND_PROXY=https says that a proxy in front of it handles TLS. With no proxy, as on a local network, set it to `none`. Passwords and cookies then travel unencrypted.
- DATA is the folder that it saves in, which has to be on a disk that lasts. After the first start, set DATA_THERE=1, so that it won't start empty if that disk is missing. Back it up with `out/backup --from FOLDER --to NEW_FOLDER`, and never with cp.
- ADMIN_EMAIL and ADMIN_PASSWORD add a head clerk. Use an address that's yours, since its mail can reset the password. If no head clerk can sign in, a new address adds another.
- SMTP is the mail relay's HOST:PORT, and SMTP_LOGIN is user:password@HOST if it needs a login. MAIL_FROM is the sender's address, and SITE_URL is where a mail's links lead.
