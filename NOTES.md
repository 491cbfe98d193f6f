# Notes

There is no open question about the spec. README.md has the limits, and the rules that a manager should be warned of.

## Rules that must always hold
Who may see and do what:
- A **tenant** sees whether their own home has water and heat, and the credit that it earned while they lived there. They see nothing of other homes, no equipment's name and no need, and change nothing but their password.
- A **superintendent** sees the equipment, its needs, the failures and which homes are without service, and logs, repairs, corrects and withdraws failures. They don't see who lives where, or any credit but that of a home of their own.
- A **manager** does all that a superintendent does, and sees every credit. Only a manager lists apartments and equipment, saves a need, sets the hourly credit, moves people in and out, gives roles, closes a month and downloads its sheets.
- Someone who has joined but has no home or role yet sees nothing of the tower but its name.

Needs:
- A need lists other pieces, of any kind, and is met while any one of them runs. It doesn't apply while it has no pieces.
- A piece *runs* while it isn't down and all its needs are met, through chains of any length. One that isn't down, but doesn't run, is *stopped*.
- No piece ever needs itself, directly or through others, at any minute, even when two managers save at once.
- Support equipment never has homes.
- While a piece is down or stopped, no save takes it off a home or out of a need for any minute since it last ran, if that leaves the home's service, or the need, with nothing listed in that minute.

Time and money:
- A home is without a service in exactly the minutes when it has equipment for it and none of that runs. So a home that has nothing listed for a service can't lose it.
- Each lost minute earns a sixtieth of the hourly credit that was in force in that minute. It counts once, however many failures overlap, and a minute with neither water nor heat is credited once, though it's shown under both.
- Each tenant has the credit for their own days. People who live together see the same credit, which the home earns once.
- In the sheet by tenant, a row's minutes and credit are just what that home lost and earned between the row's dates. No day of a home is in two rows.
- Changing the hourly credit, a need, or which homes a piece of equipment supplies, changes nothing from before it takes effect. A save that ticks or unticks homes never changes the credit of a home whose tick it left alone.
- A closed month's credits don't change. While it stays closed, no tenant's credit for it goes down.
- No month with time without service becomes final unless the manager closed that very month.

Failures:
- Two reports of the same breakdown open just one failure. One piece of equipment never has two failures at the same time.
- Where an open failure has several reports, no repair or withdrawal cancels another person's unseen.
- No accepted change to the equipment leaves the crew unable to log a failure.
- Nothing fails or is repaired in the future, or is repaired before it failed.
- Every change to a failure is recorded under that failure, with who made it, when, and the times that they gave. That record is never changed.
- The repair that's recommended restores at least as many homes as any other. A repair restores a home if that repair alone would give it back a service, and a home that regains both counts once. It counts even if it still lacks its other service, and the board says how many such homes there are.
- The board never says that a home is being carried by other equipment while it's without a service for which it rests on that piece.

## Other rules that a user would notice
Times:
- All times are the tower's, in whole minutes. Until a manager chooses a time zone, that's UTC. A failure's start can't be set to more than 360 days ago.
- A typed time that the clocks showed twice goes the tenants' way: a failure takes the earlier reading and a repair the later, which can add up to an hour. It takes its other reading, unless that's in the future, in two cases. One is when its reading alone makes two failures overlap, and they don't as they were typed. The other is a repair that's earlier on the clock than a report's start, as 1:10 is before 1:40, which is asked about that report and takes the earlier reading if it's kept. A time that's already saved is never read again.

Reporting and ending a failure:
- When a second report joins a failure, the earlier of the two starts stands. Any other report that would overlap a logged failure, or has just its times, is refused. A failure that's repaired in the minute that it began earns nothing, and doesn't stop another from starting in that minute.
- If a repair is logged or corrected while someone's report form is open, their report of that equipment is stopped once, since it's probably about the same breakdown.
- Being stopped logs no failure, and a stopped piece can still be reported down.
- Correcting or withdrawing a failure takes a reason. A withdrawn failure stays in the log, earns nothing and can't be changed.
- Ending an open failure that has several reports saves nothing until its author has been shown those that it would cancel, and has kept or dropped them. A repair, or a correction that gives a repair time, would cancel each report whose start is later, even the author's own. A withdrawal would cancel those that other people made. If another such report joins meanwhile, they're asked again.
- Keeping reports opens one new failure from the earliest of their starts, and is refused if that failure would be. They're its reports from then on, still under the names of those who made them. The history records each that was kept or dropped. A report has the start that it gave, even if the failure's has been corrected, and a failure that's opened again still has all its reports.

The board:
- Only equipment that's down and in use is offered for repair. Of two repairs that restore as many homes, the one that has waited longer comes first. One that restores none isn't recommended, and the board says so if homes are out and no single repair would restore any.
- A home *rests on* the pieces that supply it, and on all that's in their needs, through chains of any length. On the board, a home that has a service is at risk if anything that it rests on for that service is down. Its tenant's page says that some equipment is down only if a piece that supplies the home is down or stopped.
- A repair's card gives the homes that regain water and those that regain heat, and names the stopped pieces in use that it would set running. If a home would still be without a service for which it rests on that piece, the card names what else is down in the way. That leaves out a piece whose need is met by another, and one that's only another way to supply the home.

Equipment and apartments:
- Equipment is for water, heat or support, and can't be deleted or switched to another kind. A new piece for water or heat has to have a home, so one that only feeds other equipment is listed as support. Calling a piece a backup only changes its label.
- A piece is retired while it has no homes and no piece in use needs it, as new support equipment is until it's put in a need. That takes it off the board, though its failures can still be reported and it can be put in a need.
- A manager saves one need at a time, apart from the piece's homes. A need is removed by unticking all its pieces, and stays on the piece's page while it has a past, so that this can be corrected. A save that would make a loop is refused even if that's in the past, or through a piece that's only an alternative, and the refusal names the pieces of the earliest loop.
- To take away a piece that's down or stopped, by any kind of save, the manager first lists its replacement, from that day or earlier, or else corrects the list after the repair. If the replacement starts too late, the refusal says when the gap ends. A replacement that's running may be taken off again, even if that leaves nothing listed, since that's how a wrong tick on a broken piece is undone.
- No two apartments have the same number, and no two pieces of equipment the same name. Neither case nor how many spaces stand together makes a difference, and a tab or a no-break space counts as a space. A pair that's already saved can keep its names, or be renamed.
- An apartment can't be removed while it has a tenancy, past or present, or any time without service.
- The sample tower can only be loaded before any apartment, equipment or hourly credit is listed, and can't be removed.

Dating back:
- A change to the hourly credit, to a piece's homes or to a need starts now, on an earlier day, or at the start, which means the end of the last closed month. None starts in the future. From then on, an hourly credit replaces any that was set for later, and each home or piece that the save ticks or unticks is listed or not, while the others keep their whole history. The form says whether a save will do that, or date back the whole list. A save that changes a piece's name, its place or whether it's a backup can't be dated back.
- Equipment earns credits only for the time that a home rests on it, so the form for a new piece or a new need suggests "From the start" until any failure has been logged, and then "From now on". A failure from before its equipment first supplied any home or was in any need is accepted. Unless it's withdrawn, its page warns that this time earns nothing until a manager dates the equipment back, and so do the manager's credits for each open month that has some of it. The warning doesn't stop a closing.

Tenancies:
- Moving someone in doesn't move anyone out. Someone who moves out keeps seeing the credits for their own days.
- A tenancy can't be changed or removed if that would take from it a day, in a closed month, on which its home lost service. The refusal names the earliest such month.
- Withdrawing an invitation removes that person's tenancies, so it's refused if one of them can't be removed. Disabling them ends their link and keeps their tenancies.

Months and sheets:
- A home's credit is rounded once a month, and half a cent goes up. Each tenant's part, and each row of the sheet by tenant, is rounded by itself. So the parts may not add up to the home's credit, nor a split stay's rows to its tenant's page.
- A month can be closed once it's over, which fixes the time zone and the currency. That's refused while an earlier open month has any time without service, even if it earned nothing, and the refusal names the earliest. Earlier months with no such time close along with it. Only the latest closing can be undone.
- The sheet by tenant has a row for each unbroken run of days, inside the month, on which a home had the same tenancies or none. So a stay that begins the day after the same person's last has a row of its own, and a day on which one person moves out and the next moves in is shared. Both dates are included, and in a month that isn't over the last may be still to come.
- A row of that sheet names everyone who lived there, even if they're disabled or only invited, with the latest to move in first, as the month's table does. A row with no minutes credited is left out, but one whose minutes earned nothing stays. Apartments are in the order of the other sheet, and their rows go by first day.
- In the sheet by tenant, only a cell that could run as a formula gets a ' before it. The other sheet also marks an apartment that a spreadsheet might take for a number, such as 1E or 007.
