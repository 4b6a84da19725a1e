# Reviews

## 9 January 2027, of 4d362ed
One small bug. The first three cases under "For the owner" matter more.

### What I tried
All of it was on the built server, with Chromium for the page.
- 300 random histories with 3,724 corrections, compared after each step with a model of my own, and a kill and restart. They agreed on the trips, what's owed, doubts, the form's lists and which corrections are refused.
- Corrections by a visitor and by another boat's skipper, 16 at once, and with odd times, numbers and reasons. A clerk acting on a head clerk's account.
- Correct's form through Cancel, Escape, Back, a reload, a slow network, an ended session, a restart and other people's changes. A skipper's screens at 320 to 390 pixels wide.
- A good mail behind six that the relay refuses, which went at once. A data file cut short, which opens up to the cut and logs that.
- One boat with 2,500 excused trips, where no query took over 30 ms, and one with 20,000 departures.

### Bug: a reason that shows as nothing is accepted
- **Input:** a boat has a departure, heading home and an arrival. A clerk excuses the unloading, and pastes U+2800 (the braille blank, a common "empty character") as the whole reason. The skipper corrects the departure with the same reason.
- **Right answer:** both are refused with "Give a reason", as a correction is with U+200B or U+3164. SPEC.md says that a clerk must give a reason, and README.md that it has a visible character.
- **What it did:** both were saved. The trip says "Excused" with no reason, and the logbook's "Note or reason" is empty for both.

### For the owner to decide
Each of these follows the rules as they're written, and I saw each happen. Days are in January. Unless a time is given, a departure is at 06:00, heading home at 14:00, an arrival at 16:00 and an unloading at 18:00. The logbook keeps every step, but no other screen calls a clerk to look at it.

1. **A skipper can make a trip and its overdue reports vanish.** The 1st has a departure and the 4th all four reports, so three are owed, and they're overdue. Withdrawing the 4th's departure is refused. But when the boat sails on the 9th, the skipper corrects that departure to the 9th, and files no new one. The 1st and the 4th now read as one complete trip, and nothing is owed or overdue. It's accepted because the boat still has two trips, though it has made three.
2. **A skipper can use "came home empty" for a later trip.** The 1st has a departure, heading home and an arrival, and a clerk excuses its unloading. The 4th has a departure and heading home. The skipper corrects the arrival to the 4th, and then files the 1st's arrival and unloading. The 4th's unloading is now excused in the clerk's name, and nothing is owed. The 1st's was both excused and reported, yet it isn't in doubt.
3. **A skipper can settle a doubt, and then remove the landing.** The 1st's unloading is excused and then reported, so it's in doubt, and withdrawing it is refused. The 4th has a departure, heading home and an arrival. The skipper corrects the unloading to the 4th, which ends the doubt. They can now withdraw it too.
4. **A skipper can undo being overdue without filing anything.** A quiet boat's unloading is overdue, and they correct its arrival to now, so it's no longer wanted. Or the 3rd and the 5th each have a departure, with three reports overdue, and they correct the 5th's to the 2nd. Three are still owed, but all are "Not asked".
5. **A skipper can't mend a wrong day that split a trip.** They leave on the 2nd, and file the heading home for the 1st by mistake. Correcting it to the 2nd is refused, so they still have to ring the office.
6. **A correction can put a trip in doubt with no warning.** The 1st's unloading is excused, and the 4th has all four reports. Correcting the 4th's unloading to the 1st is told only that what's owed won't change.
7. **Withdraw can remove a report that has just been put right.** A clerk opens Withdraw on the stray heading home in case 5, and another clerk corrects it to the 2nd. The form still says "1 Jan 14:00", and withdraws the good report.
8. **Correcting an arrival's day can cost its excuse later.** An arrival on the 1st is filed for the 2nd, its unloading is excused, and it's corrected to the 1st. It stays excused until the boat leaves at 06:00 on the 2nd, and is then owed.
9. **A skipper can overrule a clerk's correction** of their report, by correcting it back.

The limits that the owner has already accepted are as README.md gives them. I saw an excuse stay with the first half of a split hole, three withdrawals join two trips, a skipper sign entries as "Head clerk", and 20,000 departures make a 9 MB board. A waiting mail asked for a report that had been filed, and gave an arrival's time from before its correction.
