# Notes

## Open questions about the spec
None.

## Rules that must always hold
A waiting turn has two starts. Its *line start* is what its place in line gives it. Its *likely start* allows for when boats are expected, and can move either way.

1. One boat's larger catch never pushes back another boat's first turn. No count makes that turn's line start later. Its likely start is the same as if no second turn were waiting, and starting one doesn't change it. But a second turn that has started holds the crane like any other, even from a boat that comes in early.
2. Each boat's turns add up to exactly its real count. A first turn covers only the boxes declared, and any extra goes to the end, in a second turn.
3. A skipper who raises a declaration gives up their place in line, and a waiting first turn never grows without going to the back. The one exception is a cleared count. That may push other boats back, as an undo may, but never gives a boat more boxes, or an earlier place, than it had before the count.
4. A small catch, or a lowered declaration, brings forward the line starts of the boats behind it, and costs nobody their place.
5. Within a morning, the crane takes one turn at a time, and a second turn only goes on it if it *fits*: every waiting first turn's boat is at sea, isn't overdue, and is expected no earlier than that second turn would end.
6. A boat's few boxes have to fit too, so they never go ahead of a first turn that needs the crane. Taking them early changes no other turn's boxes, and the turns that they pass keep their order in the line. Until they start, the list's order, place numbers and line starts take no account of who's alongside.
7. The turn on the crane never grows, and a finished first turn never holds more than when it started. No count removes a started turn, or changes its times or its order on the crane.
8. Waiting turns' likely times never overlap each other or the turn on the crane, and no boat at sea is likely to start before its expected time.
9. Giving, changing or removing an expected time changes nobody's place, boxes or line start.
10. Only a boat that the harbor master has admitted can reserve or raise a declaration. It has one place each morning, even if it has changed hands and is in the register twice.
11. The logbook is never edited, and neither is a morning that's over.
12. A finished turn is only undone by someone who has been told what that will do, and has agreed.
13. No form reserves for a morning whose auction has started without saying so.
14. Each person sees and does only what this table says.

| Who | Sees | Does |
|-|-|-|
| A visitor | The sign-in form | Joins, as a skipper |
| A skipper whose boats have never been admitted | Their own boats | Registers a boat, and withdraws it while it waits |
| A skipper | Also every morning's line and logbook, with what each boat declared and landed, but no other boat's phone number | For their own boats: reserves, changes the declaration and the expected time, enters the count, leaves the line, and sets the phone number |
| Quay crew | Every line, logbook and boat, with phone numbers | Starts and finishes turns, and undoes that. For any boat: reserves, changes the expected time, enters the count, clears it, and takes it off the line. Never changes another's declaration |
| A harbor master | Also everyone's email address | What the crew does. Also plans mornings, admits and suspends boats, invites people, gives roles and disables accounts, including another harbor master's |

## Other rules

### Mornings
- There's one morning for each date, and its crane opens on that date. It can't be planned once its auction has started, and it's over 12 hours after that start. Boats can reserve until then. Two open mornings may each have a turn on the crane.
- A new plan changes every waiting turn's times. It's refused if it would end the morning at once.
- The first screen shows the earliest open morning, and moves on to the next, if there's one, an hour into its auction. It stays for a skipper while one of their own boats has a turn left, and for the crew and harbor masters while any boat has.
- The warning of rule 13 names the day, and links to the next open morning if there's one. If the auction starts after a form with no warning is sent, nothing is reserved until it's sent again.

### Times
- Times are by the morning's own time zone, on a 24-hour clock. One that's still to come is rounded up to the minute, and a recorded one is what the server's clock said.
- Line starts count from the crane's opening, or from now if that's later, and assume that each boat at sea arrives in time.
- Likely times come from playing the morning forward, with each boat in at its expected time. A boat that gave no time, or is overdue, counts as in.
- Likely times lead on every screen, and the drawing, the totals and missing the auction go by them. A turn that ends on the dot is in time. A line start is shown too if it reads differently, as "05:30 if every boat is in" for a first turn and "05:30 if turns go in order" for a second.
- The start that's offered before reserving is for a boat that's in by then. The one before raising allows for the boat's expected time.
- A boat at sea may give an expected time when it reserves, or later. Every form for that says that a boat which comes in early waits for the turn on the crane, and the one that changes a time starts at the time given so far. Leaving the line drops the time. A count sets it aside, until that's cleared. Once it has passed, the boat is shown as overdue, and treated as having given none.

### Counts
- Entering a count is what says that a boat is at the quay. Nobody enters one over 24 hours before the crane opens, and a turn can't start without one. Once unloading has begun, the boat can't leave the line.
- A declaration is from 1 to 9,999 boxes, a count is from 0 to 9,999, and a box takes from 0.05 to 60 minutes.
- A count is the whole catch. Once unloading has begun, its dialog says to include the boxes that are ashore, and how many the boat's finished turns hold. It warns of a number below that, which can still be saved.
- Every count, even the same one saved again, fills the first turn first. One that's waiting or on the crane only shrinks. A finished one can grow back to what it held at its latest start, or if an earlier release saved it, at the upgrade. The rest is the second turn's, even if that has finished, so there's never a third.
- A waiting turn that's left with no boxes is given up. A finished one stays on the board with its times, and doesn't miss the auction.
- Clearing a count, with "Not at the quay", clears its corrections too. A boat whose turns have all been undone hasn't begun unloading, so its count can be cleared. Turns that have started meanwhile stand.

### The crane
- Whether a second turn fits is counted from when the crane is next free, and Start checks it again. If no turn may go, the crew is told which boats are awaited, and until when.
- A boat is *alongside* while its first turn is on the crane, or was the last turn on it, and that follows any undo. Its *few boxes* are a waiting second turn of 5 boxes or fewer, by the count as it stands.
- A skipper is told to stay alongside whenever their few boxes are likely to follow straight on from their first turn. "Next up" gives that as its reason only where another turn would otherwise have been offered, and then says nothing of a gap that's too short.
- Undo goes back a step at a time, and once a turn is back in the line, it goes on to the one before.
- "Undo the finish" names the boat, and its question follows the morning while it's open. If the answer or the turn has changed since it opened, the next press undoes nothing, and the crew can press again.

### Boats
- A skipper can have five boats waiting to be admitted. Two admitted boats can't have the same registration, ignoring case, character width, dots, invisible characters, and any kind of space or dash. A phone number is optional.
- A suspended boat keeps its turns, the crew can still clear its count, and its skipper still sees the line.
- Whatever a boat's name, buttons stay inside their panels and dialogs, and a morning's page doesn't scroll sideways. A long name wraps, and is never cut short on a button.
