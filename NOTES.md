# Notes

## Open questions about the spec
Each has the answer that the app gives today.

- **Does a boat that reserves late go ahead of second turns that were made earlier?** Yes. Otherwise another boat's larger catch would have made its first turn later.
- **May a count that was entered too low be corrected?** Yes, but the first turn doesn't grow back, since the boats behind it have already been brought forward. The difference goes in the second turn.
- **What if a boat is still at sea when its turn comes?** The next boat at the quay goes ahead, and the late one keeps its place. Second turns go on waiting, even with the crane idle, until that boat has unloaded or the crew has taken it off the line.
- **When does a turn miss the auction?** When its last box is ashore after the auction's start. One that ends on the dot is in time.
- **Can the crane open on the evening before?** No. It opens on the auction's date.

## Rules that must always hold
1. One boat's larger catch never pushes back another boat's first turn.
2. Each boat's turns add up to exactly its real count.
3. A skipper who raises a declaration gives up their place in line.
4. A first turn covers only the boxes declared. Any extra goes to the end, in a second turn.
5. A small catch, or a lowered declaration, brings the boats behind it forward and costs nobody their place.
6. The crane takes one turn at a time, and no second turn goes on it while a first turn is waiting.
7. The boxes of a finished turn never change.
8. Only a boat that the harbor master has admitted can reserve, and it has one place each morning.
9. The logbook is never edited, and neither is a morning that's over.
10. Each person sees and does only what this table says.

| Who | Sees | Does |
|-|-|-|
| A visitor | The sign-in form | Joins, as a skipper |
| A skipper with no admitted boat | Their own boats | Registers a boat, and withdraws it while it waits |
| A skipper | Also every morning's line and logbook, but no other boat's phone number | For their own boats: reserves, changes the declaration, enters the count, leaves the line, and sets the phone number |
| Quay crew | Every line, logbook and boat, with phone numbers | Starts and finishes turns, and undoes that. For any boat: reserves, enters the count, marks it as not at the quay, and takes it off the line. Never changes another's declaration |
| A harbor master | Also everyone's email address | What the crew does. Also plans mornings, admits and suspends boats, invites people and gives roles |

## Other rules
