# Reviews

## 2027-01-09, at c662bc2
I ran the built server, and the page in scenes. I tried a stranger and a tenant on the crew's and managers' routes, 30 reports at once, a kill and restart, two managers on one form, lost replies, a reload, Back and a double click. I also tried the night that the clocks go back, dates from year 0 to 9999, odd names and apartment numbers in both sheets, changes after a closing, and many dated-back saves in large towers. I found two bugs, and no credit that broke the rules in NOTES.md.

### Bugs
**1. After a few dozen dated-back saves in a large tower, closing a month stops the tower's changes for good.**
- *Input:* 600 homes (floors 1 to 60, ten doors each), with a boiler and a pump that supply them all from the start. Save the boiler 45 times, each time unticking one more home "From an earlier day": December 31, 2026, then December 30, and so on back. Close December. Each of these is accepted. Then report the pump down.
- *Right answer:* the failure is logged. README.md gives 600 and 2,000 homes as sizes that it's run with, and NOTES.md sets no limit on corrections.
- *What it did:* 413, "this needs more than a request's memory limit of 268435456 bytes: nothing was saved, so ask for less at once". Setting the hourly credit, inviting someone, disabling someone and reopening December get a 413 too, and a restart doesn't help. The board still loads, but no outage can be logged, so none is credited. The data folder had grown to 531 MB.
- *Other ways there:* 28 such saves with 2,000 homes. Or saves on days a week apart, in order, and then more "From the start": 15 and 20 with 2,000 homes, or 30 and 35 with 600. The first input still works with 42 saves. With no month closed, its 58th save gets the 413.

**2. On the night that the clocks go back, a new breakdown is refused as overlapping one that was already repaired.**
- *Input:* in New York, log a pump as down on November 1, 2026 from 0:30 to 1:10. Then report it down from 1:40, either still down or repaired at 3:00.
- *Right answer:* a second failure opens. It began after the repair, and README.md called it proved that such a breakdown is never refused as an overlap. The proof doesn't cover how a typed time is read, and README.md now says so.
- *What it did:* "It's already logged as down from Nov 1 at 12:30 AM until Nov 1 at 1:10 AM, and two failures can't overlap. Check the times, or correct that one in the log." Both times are right, so the crew can only get past it by entering a wrong one.

### For the owner to decide
Each of these keeps to NOTES.md, but could cost someone money. The credit is $6.00 an hour.
- **Should the late-listing warning follow the needs?** A boiler is listed "From now on", and its need for a panel "From the start". The panel's four-hour failure in November earns nothing, and neither its page nor Credits warns of it. Closing December then closes November too, as a month that lost nothing.
- **Should a "Final" row of the sheet by tenant be able to change hands?** November was closed with 1A's 24.00 under Bo. Moving Ann in from October made it "Ann, Bo", and gave her empty 2A's 24.00 too, both still "yes". Inviting Bo again under another name, or renumbering an apartment, changes a final row too. If the sheet has been posted, nothing says that it's out of date. And if Ann's date was a slip, it can't be undone without reopening the month.
- **Should changing the time zone warn that logged times will move?** A failure was entered for December 1 from 1:00 to 4:00, before any zone was chosen. Choosing New York made it November 30 from 20:00 to 23:00, and moved each home's 18.00 into November.
- **Should dating back a whole list take a confirmation?** A spare pump has supplied 1A and 2A since today. One manager ticks 3A "From the start", while another saves the same tick "From now on". The first is told to check and try again. Their second Save dates back the whole list, and 1A and 2A lose November's 24.00. The form's note does change to say so, but only 3A was meant.
- **Is a name enough for the rent system?** The sheet by tenant has no email or id. People who join choose their own name, which no screen can correct, and two may choose the same. A basement home such as -1A is written '-1A.
