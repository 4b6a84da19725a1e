# Notes

## Open questions
None.

## Rules that always hold
Who may see and do what:
- A visitor sees only the forms for signing in and joining.
- A skipper sees only their own boats, and files reports only for those. Anyone who joins is a skipper with no boats, until a clerk gives them one.
- A clerk sees every boat, and can file a report for any of them, as when a skipper phones it in.
- Only clerks register boats, change them and choose their skippers.
- Only clerks can excuse a step or revoke an excuse, and they must give a reason.
- Only a clerk makes or cancels a request, and a cancellation needs a reason.
- Only those who may see a boat learn of its requests. Mail goes only to people who are its skippers when it's sent.
- No mail goes for a request that was cancelled before the relay was given its text.
- A report can be withdrawn or corrected only by whoever filed it or by a clerk, and they must give a reason.
- Nothing that a skipper does leaves a boat with fewer trips, and no withdrawal of theirs leaves it with fewer reports owed, fewer reports asked for or fewer trips in doubt. Nor can they withdraw the report that an unrevoked excuse of an unloading goes with.
- A skipper's correction never changes which reports make up each trip, moves an excuse to another trip, or settles a doubt. It never leaves fewer reports owed, or ends or postpones one that's asked for.
- Clerks invite skippers and disable them. A head clerk is a clerk who also gives out roles.

Reading the reports:
- Reports are read in the order that things happened, whatever order they came in.
- A trip is a departure, heading home, an arrival and unloading, in that order. Each step that was skipped between two reports is named as missing, and no other.
- A missing report is never given a time. It has only the times of the reports on each side of it.
- A late report fills only the gap that its time falls within.
- A corrected report counts once, at its latest time. The trips, what's owed and where the boat stands follow that time on every screen, without a reload.
- A correction changes the time of that one report, and of no other. The report keeps its step, note and author, and an excuse that goes with it still does.
- An excuse covers one step of one trip, and gives it no time.
- A trip is *in doubt* while it has both an unloading report that stands, and the report that an unrevoked excuse of an unloading goes with. Every trip in doubt, and no other, is shown as such to those who may see its boat.

Asking for reports:
- A report is *wanted* if it's owed, or is a quiet boat's next one.
- Until it's cancelled, a request *covers* each wanted report that has a step it listed, and a gap that overlaps the one listed for that step. Where the listed gap has no end, it covers only gaps that began before it was made.
- A covered report is *asked for*, and is due at the earliest due time of the requests that cover it.
- A report is shown as overdue just when it's wanted and an uncancelled request that covers it is past due. Asking again never postpones that.
- Neither a request nor a cancellation changes a boat's trips, what it owes or what's in doubt, or says when a missing step happened.

Keeping the record:
- Nothing in a boat's logbook is ever changed or removed, and each entry says who wrote it and when.
- No excuse, revocation, withdrawal, correction or cancellation is accepted without a visible letter or digit in its reason.
- Nobody reports what hasn't happened yet. Five minutes are allowed for a clock that's fast.
- No two reports that stand for one boat have the same minute, since nobody could tell which came first.

## Other rules that a user would notice
- Every time is typed and shown in Icelandic time, which is UTC all year, wherever the device is. On a skipper's card and in the Ask form, a time never breaks across lines.
- From 360 pixels up, and with any names, the board and the screen of what's owed show every count, status and button without scrolling sideways. Long names wrap, apart from one's own in the top bar, which is cut short.
- A report is owed only once a later one shows that it was skipped. A boat that has been heading home or unloading for over 24 hours is marked as quiet, and owes nothing for that. Its next report is listed under Quiet.
- If a boat's first report isn't a departure, the earlier steps of that trip are missing.
- No two boats in service have the same mark, whatever its case, spaces or hyphens. If two saved ones do, neither can be edited without changing its mark or retiring it.
- A boat is never deleted. A retired one leaves the board once it has no trip under way or in doubt and owes nothing, and clerks can still open it from Fleet.
- A retired boat still takes reports. "Retired" is beside its name on its card, its rows, its own screen and each of its forms, though not in a mail or in Ask all's list of skipped boats. A skipper's retired boats come after their others.
- A boat may have several skippers. Each sees its whole history for as long as they have it, and none of it afterward.
- A report's time is kept to the minute, and one from before the year 2000 is refused as a slip.
- A report that would leave others missing is filed only once the person has been told which, and between what times. If that changes before it arrives, as when someone else has just reported the same thing, it's refused.
- A report that fills a gap but makes another step's excuse lapse needs that warning too. The gap's own form refuses it, so it has to go through File a report.
- A skipper's withdrawal of their own report is refused just when it would lower the boat's number of trips, of reports owed, of reports asked for or of trips in doubt, or when an unrevoked excuse of an unloading goes with it, whether or not that applies. They're still offered Withdraw, and are then told to ask the office. Withdrawals that are already saved count, whatever they cleared.
- Only a report that stands can be corrected, and any number of times. Its new time is checked as a new report's is, and has to differ from the present one. The minute that it leaves is free again.
- Correct's form starts at the report's present time. It shows the reports that would be owed and those that no longer would be, and one whose span would change is in both lists. It's refused if those lists or the report's time aren't what the person saw.
- A skipper is still offered Correct where it needs a clerk, and is then told to ask the office. Corrections that are already saved count, whatever they moved. It needs a clerk just when:
  - it would move the report past another that stands;
  - an unrevoked excuse goes with any report of its trip, whether or not it applies;
  - fewer reports would be owed; or
  - a report that's asked for would no longer be, or would be due later. That's the same step of the same trip, whatever its span becomes.
- A corrected report's trip shows "Corrected from" and the time first filed, even once it's been corrected back to that. In the logbook its own entry keeps that time and is marked "Corrected", and each correction gives the time replaced and the new one.
- A withdrawal goes ahead even if its report has been corrected since the form was opened.
- A reason's letter or digit may be of any script, but a sign such as ½ or ² is neither. Reasons that are already saved stay as they are, and still count.
- A search of a logbook may be up to 500 characters long.
- A clerk can excuse any missing step. The only step that can be excused before it's missing is the unloading of a boat that has arrived.
- A boat whose unloading has been excused is in port.
- If an excused step is reported after all, the report takes the excuse's place. Only an unloading puts the trip in doubt, whoever filed it and however much later.
- A trip in doubt isn't a report owed, but no screen says that all is well while there is one. It's settled by reporting the later trip's departure, or by a clerk revoking each such excuse or withdrawing the unloading.
- An excuse goes with the nearest earlier report of its trip, or else the nearest later one.
- An excuse lapses if that report is withdrawn, or if the step's gap no longer overlaps the one that the clerk saw. So a skipper can't move an excuse to another trip. A clerk can, by correcting the report that it goes with.
- An excuse that has lapsed or been replaced applies again if it fits again, as when the report that took its place is withdrawn. Only revoking it ends it for good, which a clerk can do from the logbook whether or not it applies.
- If a clerk's withdrawal joins two trips, both of their excuses may cover one step. The trip shows each, and the step is owed again once all are revoked.
- A gap between reports that are one minute apart has no room for a late one. It has to be excused, or one of those withdrawn or corrected.
- A request lists all of its boat's wanted reports, even those that are already asked for. It's refused if there are none, or if they aren't the ones that the clerk saw.
- A due time is kept to the minute, and has to be in the future. The form starts at 48 hours ahead. A message is optional, and may have up to 300 characters.
- The server's clock says what's wanted and what's overdue. A report is still due at its due time, and overdue from then on.
- No screen says that all is well while a report is overdue, even one that isn't owed.
- A request by mail sends one mail to each of the boat's skippers who isn't disabled. It's refused if there's nobody to mail or the site can't send any. One by phone sends nothing.
- The mail is written when the request is made. It gives each report's own due time, which is an earlier request's if that's sooner.
- A mail that fails is tried again until it's sent, even after a restart. It's dropped if its request is cancelled, or if its skipper is off the boat or disabled at a try. Someone who is given the boat after the request gets none.
- Ask all makes a request by mail of each boat that has a report not asked for, and skips and names those with nobody to mail. It goes by what's wanted when it arrives.
- A clerk can cancel a request from the logbook, whether or not it covers anything. Its message is shown above the reports, and only while it covers one.
