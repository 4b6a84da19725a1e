# The Report That's Missing

A vessel board for an Icelandic quota office. Skippers report when they leave port, head home, arrive and finish unloading, in any order. The app sorts the reports by when things happened, groups them into trips, and names each one that must have been skipped. It gives the times of the reports on either side, and never guesses the missing one's.

- **Skippers** see their own boats, file the next report, and fill their gaps. The form says what a report will do before it's filed.
- **Clerks** see where every boat stands and all that's owed. They keep the fleet, take reports by phone, and can excuse a step with a reason.
- **Each boat's logbook** keeps every report, withdrawal and excuse, with who wrote it and when.

NOTES.md has the rules and the open questions.

## Starting it
It needs Stet, and Node 22.15 or later. The tests also need Chromium and Python 3.9 or later.

    stet build
    SMTP=log ADMIN_EMAIL=you@example.com ADMIN_PASSWORD=… tmp/main    # then open http://127.0.0.1:8080

That account is the first head clerk, who invites people under People and registers boats under Fleet. Head clerks can demote or disable each other. Anyone can join as a skipper, and sees nothing until a clerk gives them a boat. SMTP=log has the server print its mail, and not send it.

    stet prove --thorough && stet test --thorough --scripts

## What's proved and what's tested
Proved of the function that reads a boat's reports (src/timeline.stet and src/timeline_spec.stet), if no two of them have the same time:
- Each report appears once, with its own time, in the order that things happened.
- It names every step that the reports show must have been skipped, and no other, with just the times of the reports on either side. A whole trip with no reports can't be seen.
- A late report leaves every gap alone that its time isn't within. If it's the missing step of one that it is within, it fills that.

Proved of every mutation (src/state.stet):
- Only a clerk can excuse a step, revoke an excuse, or register or change a boat.
- Only a clerk or one of its skippers can write in a boat's logbook. Each entry has its real author and time, and is never changed or removed.
- No report is for a time more than five minutes ahead.

Also proved:
- A query or a mutation can open a logbook only for a clerk or one of that boat's skippers (src/access.stet).
- Applying an excuse never hides a report, covers a different kind of step or gives a gap a time (src/trips.stet).

Checked as each change is made, and tested:
- A reason isn't blank, no two reports for a boat share a minute, and a skipper withdraws only their own.

Only tested:
- Leaving out what was withdrawn, cutting the timeline into trips, which trip an excuse covers, the list of what's owed, and where a boat stands.
- That a report is saved with the step and the time that were typed, and that the form for a gap refuses a time outside it.
- That a skipper can't see other boats' names, or tell whether they've reported.
- Accounts, and everything on the page.

## The code
Start with src/logbook.stet, which is what's saved, and then src/timeline.stet and src/trips.stet, which read it. No trip or gap is stored, so none can be out of date. A board of 100 boats with 240,000 reports took 25 ms to work out. The screens are in site/src/, and share/ has what both sides use.

The page uses Stet's look, data tables, dialogs, tabs, menus, toasts, tooltips and MultiSelect. It leaves out two parts that might have fit:
- widgets/relative_time, since clerks compare exact times in Iceland, and not "3 hours ago".
- widgets/shortcuts, since there are only four main screens, and each table has its own search.

## Putting it online
Stet's pages are experimental, and `stet doc KNOWN.pages` lists their known bugs.

For a hosting service, run `stet release --verify --target x86_64-linux-gnu` and then `stet deploy docker`, which adds a Dockerfile and out/backup. Ship everything in out/, and give it these settings. `stet doc DEPLOY BACKUPS` has the rest.
- HOST=0.0.0.0 serves other machines, and PORT is 8080 by default. HOSTS lists the names that people call it by, separated by commas, such as notes.example.com or a router's nas.lan or nas.fritz.box. The server refuses any other, apart from an address or a local name such as localhost.
- STET_BEHIND_PROXY=https says that a proxy in front of it handles TLS. With no proxy, as on a local network, set it to `none`. Passwords and cookies then travel unencrypted.
- DATA is the folder that it saves in, which has to be on a disk that lasts. After the first start, set DATA_THERE=1, so that it won't start empty if that disk is missing. Back it up with `out/backup --from FOLDER --to NEW_FOLDER`, and never with cp.
- ADMIN_EMAIL and ADMIN_PASSWORD add a head clerk. Use an address that's yours, since its mail can reset the password. If no head clerk can sign in, a new address adds another.
- SMTP is the mail relay's HOST:PORT, and SMTP_LOGIN is user:password@HOST if it needs a login. MAIL_FROM is the sender's address, and SITE_URL is where a mail's links lead.
