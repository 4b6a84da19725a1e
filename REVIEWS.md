# Reviews

## 9 January 2027, a second review, of 69578fd
Two bugs, one in the board's layout and a small one in the mail. I found no lost data and no wrong count. The code is the same as in the review below, whose bug and cases still stand.

### What I tried
That review was mostly of corrections, so this one is of the rest. All of it was on the built server, with Chromium and a mail relay of my own.
- Mail to Icelandic and odd addresses, and with line breaks and control characters in a boat's name or a message. A skipper who is taken off the boat or disabled while the relay is slow gets none.
- Joining, resetting a password, and inviting someone twice or above one's rank. Two head clerks demoting each other at once, 16 registrations of one mark at once, four Ask alls at once, and two clerks editing one boat.
- Open screens as a skipper loses a boat, a clerk is demoted or the server dies. Back after signing out, and another person signing in from a second tab. File a report and Ask with every reply lost, and Ask pressed three times, each of which saved once.
- A clerk's screens from 360 to 2,560 pixels wide, with their search and pages, and odd pages and times in calls.
- Data saved by 1101322, from before requests and corrections, which reads the same. A changed ADMIN_EMAIL, no SMTP, a missing data folder, and a second server on the same one.
- 60 boats through 200 rounds of Ask all. All 12,000 mails went, and no round that I timed took over 0.2 s.

I couldn't try README.md's Dockerfile and backup, since this toolchain lacks the extra tool that `stet deploy docker` needs.

### Bug 1: the board pushes what each boat owes out of sight
- **Input:** Sæunn GK 12, of Vestmannaeyjar, has two skippers, Guðmundur Þorsteinsson and Sigurbjörg Kristjánsdóttir. It has a departure on 1 January and another on the 4th. Tindur ÍS 307 has a trip in doubt. A clerk opens the board in a window 1,920 pixels wide.
- **Right answer:** Sæunn's row shows "3 owed", and Tindur's "1 trip in doubt". SPEC.md says that clerks see which reports are owed, and NOTES.md that a boat may have several skippers. These are ordinary Icelandic names.
- **What it did:** neither badge can be seen, and nor can the heading "Reports". They're past the table's right edge, so Tindur's row looks as if all is well. The totals above are right, and the clerk can scroll the table sideways, but a wider window doesn't help: it's the same at 800, 1,024, 1,280 and 2,560 pixels. With just the first skipper, it happens at 800 and 1,024. A phone is fine.

### Bug 2: a cancelled request's mail still goes if the relay is slow
- **Input:** a clerk asks a boat by mail. The relay is slow to answer `DATA`, so it has none of the mail's text yet. The clerk cancels the request, and the relay answers 25 seconds later.
- **Right answer:** no mail. NOTES.md says that it's dropped if its request is cancelled, and it is dropped if the skipper is taken off the boat or disabled at that same point.
- **What it did:** the skipper was mailed the cancelled request, with its due time.

### For the owner to decide
None of these breaks a written rule, and I saw each happen.

1. **A retired boat looks just like the one that took its mark.** Sæunn GK 12 is retired while it's at sea and owes reports, and a new Sæunn GK 12 is registered with the same skippers. They get two cards with the same heading, and the board has two such rows. Only Fleet says "Retired". The old card still offers its next report, and takes it with no warning.
2. **An overdue boat can be last on the board.** It's sorted by reports owed and then by name, so a boat that's only overdue or in doubt is among those with nothing wrong. In a fleet of 60, the only overdue one, Þórunn, was the last row of page 3. The total above does lead to it.
3. **"Just now" trusts the device's clock.** On one that's an hour slow, it fills in a time an hour early, and the form says that this skips nothing. Only a fast clock is caught.
4. **Repeated requests bury a skipper's reports.** Each request that covers anything is listed above them, even with the same message. If a boat skips one report a trip and is asked each time, ten requests put what it owes below a phone's first screen, and 60 put it five screens down. With 60 such boats, the board is 2.7 MB after 60 rounds and 12 MB after 200.
5. **Ask all counts a boat as asked when its only skipper has never accepted their invitation.** The mail goes to that unconfirmed address, which may be mistyped, and the boat isn't named as one to phone. Fleet doesn't show that they're only invited.
6. **Search misses words that the app itself uses.** The board finds "gk 12" but not "GK12" or "gk-12", though Fleet treats those as one mark. The screen of what's owed finds "arrived" but not "arrival" or "heading home", which are the board's words for them.
7. **"See trip 25" opens that trip's page, but doesn't scroll to it.** On a boat that owes 20 reports, the trip was over two screens from the top.

## 9 January 2027, of 4d362ed
One small bug. The first three cases under "For the owner" matter more.

### What I tried
All of it was on the built server, with Chromium for the page.
- 300 random histories with 3,724 corrections, compared after each step with a model of my own, and a kill and restart. They agreed on the trips, what's owed, doubts, the form's lists and which corrections are refused.
- Corrections by a visitor and by another boat's skipper, 16 at once, and with odd times, numbers and reasons. A clerk acting on a head clerk's account.
- Correct's form through Cancel, Escape, Back, a reload, a slow network, an ended session, a restart and other people's changes. A skipper's screens at 320 to 390 pixels wide.
- A good mail behind six that the relay refuses, which went at once. A data file cut short, which opens up to the cut and logs that.
- One boat with 2,500 excused trips, where no query took over 30 ms, and one with 20,000 departures.

### Bug: a reason that shows as nothing is accepted
- **Input:** a boat has a departure, heading home and an arrival. A clerk excuses the unloading, and pastes U+2800 (the braille blank, a common "empty character") as the whole reason. The skipper corrects the departure with the same reason.
- **Right answer:** both are refused with "Give a reason", as a correction is with U+200B or U+3164. SPEC.md says that a clerk must give a reason, and README.md that it has a visible character.
- **What it did:** both were saved. The trip says "Excused" with no reason, and the logbook's "Note or reason" is empty for both.

### For the owner to decide
Each of these follows the rules as they're written, and I saw each happen. Days are in January. Unless a time is given, a departure is at 06:00, heading home at 14:00, an arrival at 16:00 and an unloading at 18:00. The logbook keeps every step, but no other screen calls a clerk to look at it.

1. **A skipper can make a trip and its overdue reports vanish.** The 1st has a departure and the 4th all four reports, so three are owed, and they're overdue. Withdrawing the 4th's departure is refused. But when the boat sails on the 9th, the skipper corrects that departure to the 9th, and files no new one. The 1st and the 4th now read as one complete trip, and nothing is owed or overdue. It's accepted because the boat still has two trips, though it has made three.
2. **A skipper can use "came home empty" for a later trip.** The 1st has a departure, heading home and an arrival, and a clerk excuses its unloading. The 4th has a departure and heading home. The skipper corrects the arrival to the 4th, and then files the 1st's arrival and unloading. The 4th's unloading is now excused in the clerk's name, and nothing is owed. The 1st's was both excused and reported, yet it isn't in doubt.
3. **A skipper can settle a doubt, and then remove the landing.** The 1st's unloading is excused and then reported, so it's in doubt, and withdrawing it is refused. The 4th has a departure, heading home and an arrival. The skipper corrects the unloading to the 4th, which ends the doubt. They can now withdraw it too.
4. **A skipper can undo being overdue without filing anything.** A quiet boat's unloading is overdue, and they correct its arrival to now, so it's no longer wanted. Or the 3rd and the 5th each have a departure, with three reports overdue, and they correct the 5th's to the 2nd. Three are still owed, but all are "Not asked".
5. **A skipper can't mend a wrong day that split a trip.** They leave on the 2nd, and file the heading home for the 1st by mistake. Correcting it to the 2nd is refused, so they still have to ring the office.
6. **A correction can put a trip in doubt with no warning.** The 1st's unloading is excused, and the 4th has all four reports. Correcting the 4th's unloading to the 1st is told only that what's owed won't change.
7. **Withdraw can remove a report that has just been put right.** A clerk opens Withdraw on the stray heading home in case 5, and another clerk corrects it to the 2nd. The form still says "1 Jan 14:00", and withdraws the good report.
8. **Correcting an arrival's day can cost its excuse later.** An arrival on the 1st is filed for the 2nd, its unloading is excused, and it's corrected to the 1st. It stays excused until the boat leaves at 06:00 on the 2nd, and is then owed.
9. **A skipper can overrule a clerk's correction** of their report, by correcting it back.

The limits that the owner has already accepted are as README.md gives them. I saw an excuse stay with the first half of a split hole, three withdrawals join two trips, a skipper sign entries as "Head clerk", and 20,000 departures make a 9 MB board. A waiting mail asked for a report that had been filed, and gave an arrival's time from before its correction.
