# Notes

## Open questions
- **Does any equipment depend on other equipment,** as a boiler may on a pump? The brief says that a home loses a service only while *all* that supplies it is down, so every piece is taken to be enough by itself. List a chain as one piece. The owner is leaving it so for now.
- **Should a broken piece be kept on its homes until the day that its replacement starts?** Only today's list is checked. If the replacement is listed "From now on" and the broken pump is retired from December 25, the days between earn nothing, and there's no warning. A dated-back save that changes no tick can likewise take a broken piece's past from a home that was unticked before.

## Rules that must always hold
Who may see and do what:
- A **tenant** sees whether their own home has water and heat, and the credit that it earned while they lived there. They see nothing of other homes, and change nothing but their password.
- A **superintendent** sees the equipment, the failures and which homes are without service, and logs, repairs, corrects and withdraws failures. They don't see who lives where, or any credit but that of a home of their own.
- A **manager** does all that a superintendent does, and sees every credit. Only a manager lists apartments and equipment, sets the hourly credit, moves people in and out, gives roles and closes a month.
- Someone who has joined but has no home or role yet sees nothing of the tower but its name.

Time and money:
- A home loses a service only while all the equipment that supplies it is down.
- No minute is counted twice, however many failures overlap. A minute with neither water nor heat is credited once, though it's shown under both.
- Each lost minute earns a sixtieth of the hourly credit that was in force in that minute.
- Each tenant has the credit for their own days. People who live together see the same credit, which the home earns once.
- Changing the hourly credit, or which homes a piece of equipment supplies, changes nothing from before it takes effect.
- A save that ticks or unticks homes never changes the credit of a home whose tick it left alone.
- A closed month's credits don't change. While it stays closed, no tenant's credit for it goes down.
- No month with time without service becomes final unless the manager closed that very month.

Failures:
- Two reports of the same breakdown open just one failure. One piece of equipment never has two failures at the same time.
- Nothing fails or is repaired in the future, or is repaired before it failed.
- Every change to a failure is recorded under that failure, with who made it, when, and the times that they gave. That record is never changed.
- The repair that's recommended restores at least as many homes as any other. A repair restores a home even if it still lacks its other service, and the board says how many such homes there are.

## Other rules that a user would notice
- All times are the tower's, in whole minutes. Until a manager chooses a time zone, that's UTC. A time that the clocks showed twice goes the tenants' way: a failure takes the earlier one and a repair the later.
- A home's credit is rounded once a month, and half a cent goes up. Each tenant's part is rounded by itself, so the parts may be a cent off the whole.
- A home that has no equipment listed for a service can't lose that service.
- A backup counts like any other piece. Calling it one only changes its label.
- When a second report joins a failure, the earlier of the two starts stands. Any other report that would overlap a logged failure, or has just its times, is refused. A failure that's repaired in the minute that it began earns nothing, and doesn't stop another from starting in that minute.
- If a repair is logged or corrected while someone's report form is open, their report of that equipment is stopped once, since it's probably about the same breakdown.
- A failure's start can't be set to more than 360 days ago.
- Correcting or withdrawing a failure takes a reason. A withdrawn failure stays in the log, earns nothing and can't be changed.
- Of two repairs that restore as many homes, the one that has waited longer comes first. One that restores none isn't recommended.
- A change to the hourly credit or to a piece's homes starts now, on an earlier day, or at the start, which means the end of the last closed month. None can be set for the future. An hourly credit replaces any that was set for after that time.
- Each home that a save ticks or unticks is supplied, or not, from that time on, and every other home keeps its whole history. A dated-back save that changes no tick dates back the whole list, for equipment that was listed late. The form says which will happen.
- A save that changes a piece's name, its place or whether it's a backup can't be dated back, since that would date back its homes too.
- Equipment earns credits only for the time that it's listed as supplying a home. The form for a new piece suggests "From the start" until any failure has been logged, and then "From now on".
- A failure from before its equipment first supplied any home is accepted. Unless it's withdrawn, its page warns that this time earns nothing until a manager dates the equipment back. So do the manager's credits for each open month that has some of that time. The warning doesn't stop a closing.
- Equipment can't be deleted or switched to the other service. It's retired by giving it no homes, which takes it off the board, though its failures can still be reported. While it's down, it can't be taken off a home that now has nothing else for that service, whatever date is chosen. The manager lists its replacement first, or corrects the list after the repair.
- No two apartments have the same number, and no two pieces of equipment the same name. Neither case nor how many spaces stand together makes a difference, and a tab or a no-break space counts as a space. A pair that's already saved can keep its names, or be renamed.
- An apartment can't be removed while it has a tenancy, past or present, or any time without service.
- Someone who moves out keeps seeing the credits for their own days.
- A tenancy can't be changed or removed if that would take from it a day, in a closed month, on which its home lost service. The refusal names the earliest such month. Giving someone more days is allowed, even in a closed month.
- Moving someone in doesn't move anyone out. Withdrawing an invitation removes that person's tenancies, so it's refused if one of them can't be removed. Disabling them ends their link and keeps their tenancies.
- A month can be closed once it's over, which fixes the time zone and the currency. That's refused while an earlier open month has any time without service, even if it earned nothing, and the refusal names the earliest. Earlier months with no such time close along with it. Only the latest closing can be undone.
- The sample tower can only be loaded before any apartment, equipment or hourly credit is listed, and can't be removed.
