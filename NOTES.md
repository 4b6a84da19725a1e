# Notes

## Rules that always hold
Who may see and do what:
- A visitor sees only the forms for signing in and joining.
- A skipper sees only their own boats, with those boats' requests, and files reports only for them. A clerk sees every boat, and can file a report for any.
- Only clerks register boats, change them and choose their skippers. They also invite skippers and disable them, and a head clerk is a clerk who gives out roles too.
- Only clerks excuse a step, revoke an excuse, and make or cancel a request.
- A report can be withdrawn or corrected only by whoever filed it or by a clerk.
- Mail about a boat goes only to people who are its skippers when it's sent. None goes for a request that was cancelled before the relay was given its text.

What a skipper must leave to a clerk:
- Nothing that a skipper does leaves a boat with fewer trips.
- A skipper's withdrawal needs a clerk just when:
  - an unrevoked excuse of an unloading goes with the report, whether or not it applies; or
  - the boat would have fewer trips, reports owed, reports asked for or trips in doubt.
- A skipper's correction never changes which reports make up each trip, moves an excuse to another trip, or settles a doubt. It needs a clerk just when:
  - it would move the report past another that stands;
  - an unrevoked excuse goes with any report of its trip, whether or not it applies;
  - fewer reports would be owed; or
  - a report that's asked for would no longer be, or would be due later. That's the same step of the same trip, whatever its span becomes.

Reading the reports:
- Reports are read in the order that things happened, whatever order they came in.
- A trip is a departure, heading home, an arrival and unloading, in that order. Each step that was skipped between two reports, or before a boat's first, is named as missing, and no other.
- A missing report is never given a time. It has only the times of the reports on each side of it.
- A late report fills only the gap that its time falls within.
- A correction changes only one report's time. That report counts once, at its latest time, on every screen and without a reload. It keeps its step, note and author, and an excuse that goes with it still does.
- An excuse covers one step of one trip, and gives it no time.
- A trip is *in doubt* while it has both an unloading report that stands, and the report that an unrevoked excuse of an unloading goes with. Every trip in doubt, and no other, is shown as such to those who may see its boat.

Asking for reports:
- A report is *wanted* if it's owed, or is a quiet boat's next one.
- Until it's cancelled, a request *covers* each wanted report that has a step it listed, and a gap that overlaps the one listed for that step. Where the listed gap has no end, it covers only gaps that began before it was made.
- A covered report is *asked for*, and is due at the earliest due time of the requests that cover it. It's shown as overdue just when that has passed by the server's clock, so asking again never postpones it.
- Neither a request nor a cancellation changes a boat's trips, what it owes or what's in doubt, or says when a missing step happened.

Keeping the record:
- No boat is deleted, and nothing in its logbook is ever changed or removed. Each entry says who wrote it and when.
- Every excuse, revocation, withdrawal, correction and cancellation needs a reason with a visible letter or digit, of any script. A sign such as ½ or ² is neither.
- Nobody reports what hasn't happened yet. Five minutes are allowed for a clock that's fast.
- No two reports that stand for one boat have the same minute, since nobody could tell which came first.

## Other rules that a user would notice
Screens:
- Every time is typed and shown in Icelandic time, which is UTC all year, wherever the device is. On a skipper's card and in the Ask form, a time never breaks across lines.
- From 360 pixels up, and with any names, the board and the screen of what's owed show every count, status and button without scrolling sideways. Long names wrap, apart from one's own in the top bar, which is cut short.
- A trip in doubt isn't a report owed, and nor is a quiet boat's overdue one, but no screen says that all is well while there's either.
- A search of a logbook may be up to 500 characters long.

Boats:
- No two boats in service have the same mark, whatever its case, spaces or hyphens. If two saved ones do, neither can be edited without changing its mark or retiring it.
- A boat may have several skippers. Each sees its whole history for as long as they have it, and none of it afterward.
- A retired boat takes reports like any other. It leaves the board once it has no trip under way or in doubt and owes nothing, and clerks can then open it from Fleet.
- "Retired" is beside such a boat's name on its card, its rows, its own screen and each of its forms, though not in a mail or in Ask all's list of skipped boats. A skipper's retired boats come after their others.
- A boat that has been heading home or unloading for over 24 hours is *quiet*. Its next report is listed under Quiet, and isn't owed until a later one shows that it was skipped.

Filing, withdrawing and correcting:
- A report's time is kept to the minute, and one from before the year 2000 is refused as a slip. So a gap between reports that are one minute apart has no room for a late one, and has to be excused, or one of those withdrawn or corrected.
- A report that would leave others missing, even by making an excuse lapse, is filed only through File a report, once the person has been told which and between what times. It's refused if that changes before it arrives, as when someone else has just reported the same thing.
- A skipper is offered Withdraw and Correct even where it needs a clerk, and is then told to ask the office.
- Only a report that stands can be corrected, and any number of times. Its new time is checked as a new report's is, and has to differ from the present one. The minute that it leaves is free again.
- Correct's form starts at the report's present time. It shows the reports that would be owed and those that no longer would be, and one whose span would change is in both lists. Unlike a withdrawal, a correction is refused if the report's time isn't what the person saw, and so it is if those lists aren't.
- A corrected report's trip shows "Corrected from" and the time first filed, even once it's been corrected back to that. In the logbook its own entry keeps that time and is marked "Corrected", and each correction gives the time replaced and the new one.

Excuses:
- A clerk can excuse any missing step. The only step that can be excused before it's missing is the unloading of a boat that has arrived, which is then in port.
- An excuse *goes with* the nearest earlier report of its trip, or else the nearest later one. A clerk who corrects that report can move the excuse to another trip.
- An excuse lapses if that report is withdrawn, or if the step's gap no longer overlaps the one that the clerk saw. If the step is reported after all, the report takes the excuse's place.
- An excuse that has lapsed or been replaced applies again if it fits again, as when the report that took its place is withdrawn. Only revoking it ends it for good, which a clerk can do from the logbook whether or not it applies.
- If a clerk's withdrawal joins two trips, both of their excuses may cover one step. The trip shows each, and the step is owed again once all are revoked.
- A doubt is settled by reporting the later trip's departure, or by a clerk revoking each such excuse or withdrawing the unloading.

Requests:
- A request lists all of its boat's wanted reports, even those that are already asked for. It's refused if there are none, or if they aren't the ones that the clerk saw.
- A due time is kept to the minute, and has to be in the future. The form starts at 48 hours ahead.
- A request's message is optional, and may have up to 300 characters. It's shown above the reports, and only while the request covers one.
- A request by mail sends one mail to each person who is then the boat's skipper and isn't disabled. It's refused if there's nobody to mail or the site can't send any. One by phone sends nothing.
- The mail gives each report's own due time, which is an earlier request's if that's sooner. One that fails is tried again, even after a restart, and is dropped if its skipper is off the boat or disabled at a try.
- Ask all makes a request by mail of each boat that has a report not asked for, and skips and names those with nobody to mail. It goes by what's wanted when it arrives.
- A clerk can cancel a request from the logbook, whether or not it covers anything.
