# Reviews

## 2027-01-09, at c662bc2
I ran the built server, and the page in scenes. I tried a stranger and a tenant on the crew's and managers' routes, 30 reports at once, a kill and restart, two managers on one form, lost replies, a reload, Back and a double click. I also tried the night that the clocks go back, dates from year 0 to 9999, odd names and apartment numbers in both sheets, changes after a closing, and many dated-back saves in large towers. I found two bugs, and no credit that broke the rules in NOTES.md.

### Bugs
**1. After a few dozen dated-back saves in a large tower, closing a month stops the tower's changes for good.**
- *Input:* 600 homes (floors 1 to 60, ten doors each), with a boiler and a pump that supply them all from the start. Save the boiler 45 times, each time unticking one more home "From an earlier day": December 31, 2026, then December 30, and so on back. Close December. Each of these is accepted. Then report the pump down.
- *Right answer:* the failure is logged. README.md gives 600 and 2,000 homes as sizes that it's run with, and NOTES.md sets no limit on corrections.
- *What it did:* 413, "this needs more than a request's memory limit of 268435456 bytes: nothing was saved, so ask for less at once". Setting the hourly credit, inviting someone, disabling someone and reopening December get a 413 too, and a restart doesn't help. The board still loads, but no outage can be logged, so none is credited. The data folder had grown to 531 MB.
- *Other ways there:* 28 such saves with 2,000 homes. Or saves on days a week apart, in order, and then more "From the start": 15 and 20 with 2,000 homes, or 30 and 35 with 600. The first input still works with 42 saves. With no month closed, its 58th save gets the 413.

**2. On the night that the clocks go back, a new breakdown is refused as overlapping one that was already repaired.**
- *Input:* in New York, log a pump as down on November 1, 2026 from 0:30 to 1:10. Then report it down from 1:40, either still down or repaired at 3:00.
- *Right answer:* a second failure opens. It began after the repair, and README.md called it proved that such a breakdown is never refused as an overlap. The proof doesn't cover how a typed time is read, and README.md now says so.
- *What it did:* "It's already logged as down from Nov 1 at 12:30 AM until Nov 1 at 1:10 AM, and two failures can't overlap. Check the times, or correct that one in the log." Both times are right, so the crew can only get past it by entering a wrong one.

### For the owner to decide
Each of these keeps to NOTES.md, but could cost someone money. The credit is $6.00 an hour.
- **Should the late-listing warning follow the needs?** A boiler is listed "From now on", and its need for a panel "From the start". The panel's four-hour failure in November earns nothing, and neither its page nor Credits warns of it. Closing December then closes November too, as a month that lost nothing.
- **Should a "Final" row of the sheet by tenant be able to change hands?** November was closed with 1A's 24.00 under Bo. Moving Ann in from October made it "Ann, Bo", and gave her empty 2A's 24.00 too, both still "yes". Inviting Bo again under another name, or renumbering an apartment, changes a final row too. If the sheet has been posted, nothing says that it's out of date. And if Ann's date was a slip, it can't be undone without reopening the month.
- **Should changing the time zone warn that logged times will move?** A failure was entered for December 1 from 1:00 to 4:00, before any zone was chosen. Choosing New York made it November 30 from 20:00 to 23:00, and moved each home's 18.00 into November.
- **Should dating back a whole list take a confirmation?** A spare pump has supplied 1A and 2A since today. One manager ticks 3A "From the start", while another saves the same tick "From now on". The first is told to check and try again. Their second Save dates back the whole list, and 1A and 2A lose November's 24.00. The form's note does change to say so, but only 3A was meant.
- **Is a name enough for the rent system?** The sheet by tenant has no email or id. People who join choose their own name, which no screen can correct, and two may choose the same. A basement home such as -1A is written '-1A.

## 2027-01-09, at 4027df4
The code is as it was for the review above, so I looked elsewhere, with the built server, scenes and Chromium. I found two more bugs.
- **People:** 2,500 invitations, inviting a taken address, two managers demoting each other at once, a restart while the mail relay was down, and being disabled or demoted with a screen open.
- **Data:** an upgrade from 5ecac12, a folder reached through a link, two servers on one folder, and a log cut short, which the server refuses.
- **Size:** 10,500 homes, 2,000 failures of one pump, and 2,000 homes that each have a heater with a need. No call that I timed took over a quarter of a second.
- **The page:** each signed-in screen loaded by its address, a phone's width, going offline, amounts typed in English and German, half a typed time, and choosing from names that are alike.
- **Time:** a repair or a withdrawal after a second report, and the length of eleven months in all 519 time zones. Twelve zones differ from Python's in one month, by an hour. Its zone data is older (2025b against 2026f), so I didn't count those.

### Bugs
**1. A repair that's logged late cancels a later report that the equipment is still down.**
- *Input:* one pump supplies three homes, at $6.00 an hour, and it's 9:00. Al reported it down from 1:00, and fixed it at 2:00. He now opens "Mark repaired" and types 2:00. Before he sends that, Bea reports it down since 5:00 and not repaired, which joins his failure. Al presses "Log the repair".
- *Right answer:* the pump is still down since 5:00, and each home has 30.00, for five hours. That's what the same entries give if Al's repair arrives first. Stopping Al, to tell him of Bea's report, would do too. A repair at 2:00 can't end a breakdown that began at 5:00, and SPEC.md asks for each home's real time without service.
- *What it did:* "The repair of Main pump is logged." The board says "Everything is running" and offers no repair, and each home has 6.00, with its clock stopped. Neither of them is warned, and Bea's report is left only as a line in the repaired failure's history. The server also accepts the repair if her report came before he opened the form.

**2. Loading the board by its address makes the server panic.**
- *Input:* list one apartment and a pump that supplies it, or load the sample. As a manager, reload "Right now", or open /board from a bookmark.
- *Right answer:* the board is sent, with no panic, as /log and /equipment are.
- *What it did:* the server logs `Panic at site/src/tower_drawing.stet:45 "a first draw can't keep a live value that borrows"`, with a stack trace, and sends the page undrawn. The browser then draws it and it works, and the server was still well after 6,000 loads. So the cost is a later first screen, and panics in the log that could hide a worse one. `stet test --browser src/report_form.tests` fails on it too, but the gate doesn't run that.

### For the owner to decide
Each of these keeps to NOTES.md.
- **Should a false alarm take someone else's report with it?** Al reports the wrong pump from 1:00, and opens "It was a false alarm". While that's open, Bea reports that this pump really has been down since 5:00. His Withdraw isn't stopped, and each home earns 0.00 for her four hours.
- **Should Credits warn of lost time that had no hourly credit?** With none set, February showed four hours lost and $0.00, and closed with no warning. Setting $6.00 "From the start" then began on March 1, so February stays at 0.00 unless it's reopened and the credit is set again. Only Settings and the board's setup list say that none is set.
- **Should disabling a manager end the invitations that they sent?** A manager invited a second address as a manager, and was then disabled. The link still worked, and gave them a manager's account again. People lists the invitation, but not who sent it.
