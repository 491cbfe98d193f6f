# Notes

## Open questions
- **Is a minute with neither water nor heat credited once or twice?** The brief has one hourly credit, and says that overlapping failures count each minute once. So it's credited once. The hours without each service are shown as well.
- **Does any equipment depend on other equipment,** as a boiler may on a pump? The brief says that a home loses a service only while *all* that supplies it is down, so every piece is taken to be enough by itself. List a chain as one piece.
- **Does a repair "restore" a home that still lacks its other service?** Here it does. The board says how many such homes there are.
- **Who has the credit when a home changes hands?** Each tenant sees what the home earned on the days that they lived there. People who live together see the same credit, which the home earns once.

## Rules that must always hold
Who may see and do what:
- A **tenant** sees whether their own home has water and heat, and the credit that it earned while they lived there. They see nothing of other homes, and change nothing but their password.
- A **superintendent** sees the equipment, the failures and which homes are without service, and logs, repairs, corrects and withdraws failures. They don't see who lives where, or any credit but that of a home of their own.
- A **manager** does all that a superintendent does, and sees every credit. Only a manager lists apartments and equipment, sets the hourly credit, moves people in and out, gives roles and closes a month.
- Someone who has joined but has no home or role yet sees nothing of the tower but its name.

Time and money:
- A home loses a service only while all the equipment that supplies it is down.
- No minute is counted twice, however many failures overlap.
- Each lost minute earns a sixtieth of the hourly credit that was in force in that minute.
- Changing the hourly credit, or which homes a piece of equipment supplies, changes nothing from before it takes effect.
- A closed month's credits don't change.

Failures:
- Two reports of the same breakdown open just one failure. One piece of equipment never has two failures at the same time.
- Nothing fails or is repaired in the future, or is repaired before it failed.
- Every change to a failure is recorded with who made it, and that record is never changed.
- The repair that's recommended restores at least as many homes as any other.
