# Notes

## Open questions about the spec
None.

## Rules that must always hold
A waiting turn has two starts. Its *line start* is what its place gives it, and is the one that rules 1 and 5 are about. Its *likely start* allows for when boats are expected, and can move either way.

1. One boat's larger catch never pushes back another boat's first turn, so entering or correcting a count never does. Clearing one may, as an undo may, but never gives a boat more boxes, or an earlier place, than it had before that count. A second turn that has started holds the crane like any other, even from a boat that comes in early.
2. Each boat's turns add up to exactly its real count.
3. A skipper who raises a declaration gives up their place in line.
4. A first turn covers only the boxes declared. Any extra goes to the end, in a second turn.
5. A small catch, or a lowered declaration, brings the boats behind it forward, and costs nobody their place.
6. Within a morning, the crane takes one turn at a time, and a second turn only goes on it if it *fits*: every waiting first turn's boat is at sea, isn't overdue, and is expected no earlier than that second turn would end.
7. A waiting first turn never grows without going to the back, unless a cleared count gives back what it had. The turn on the crane never grows. A finished first turn never holds more than when it started. No count removes a started turn, or changes its times or its order on the crane.
8. Only a boat that the harbor master has admitted can reserve or raise a declaration, and it has one place each morning, even if it has changed hands and is in the register twice.
9. The logbook is never edited, and neither is a morning that's over.
10. Extra boxes never delay a first turn's likely start. It's the same as if no second turn were waiting, and starting one doesn't change it.
11. Waiting turns' likely times never overlap each other or the turn on the crane, and no boat at sea is likely to start before its expected time.
12. Giving, changing or removing an expected time changes nobody's place, boxes or line start.
13. A boat's few boxes never go ahead of a first turn that needs the crane. Taking them early changes no other turn's boxes, and the turns that it passes keep their order in the line.
14. Until a turn starts, the list's order, place numbers and line starts take no account of who's alongside.
15. A finished turn is only undone by someone who has been told what that will do, and has agreed.
16. No form reserves for a morning whose auction has started without saying so.
17. Each person sees and does only what this table says.

| Who | Sees | Does |
|-|-|-|
| A visitor | The sign-in form | Joins, as a skipper |
| A skipper whose boats have never been admitted | Their own boats | Registers a boat, and withdraws it while it waits |
| A skipper | Also every morning's line and logbook, but no other boat's phone number | For their own boats: reserves, changes the declaration and the expected time, enters the count, leaves the line, and sets the phone number |
| Quay crew | Every line, logbook and boat, with phone numbers | Starts and finishes turns, and undoes that. For any boat: reserves, changes the expected time, enters the count, clears it, and takes it off the line. Never changes another's declaration |
| A harbor master | Also everyone's email address | What the crew does. Also plans mornings, admits and suspends boats, invites people and gives roles |

## Other rules
- Times are a forecast, and slip while the crane is idle or a turn overruns. Line starts run back to back from the crane's opening, or from now if that's later, and assume that each boat at sea arrives in time.
- Likely times come from playing the morning forward. Whenever the crane would be open and free, it takes the first turn that's earliest in line among the boats that are in by then, where one with no expected time counts as in. Failing that it takes the few boxes of the boat that would be alongside if they fit, or else the earliest second turn that fits, and failing that it waits for the next boat.
- Likely times lead on every screen. The drawing, the totals and missing the auction go by them. A line start is shown too if it reads differently, as "05:30 if every boat is in" for a first turn. A second turn's says "if turns go in order" instead, since having every boat in may not bring it about. The list's order and place numbers are the line's.
- The start that's offered before reserving is for a boat that's in by then. The one before raising allows for the boat's expected time.
- A boat at sea may have an expected time, given when it reserves or later. It's a time on the morning's date, read as a plan's times are, and has to be after now and before the morning is over. The form that changes it starts at the time given so far.
- An expected time stays the same moment through a changed declaration or plan, even one that ends the morning before it. Leaving the line drops it. While there's a count it's ignored and can't change, and clearing the count brings it back.
- Once its expected time has passed, a boat at sea is shown as overdue, and treated as having given none.
- Times are by the morning's own time zone, on a 24-hour clock. A forecast is rounded up to the minute.
- A turn misses the auction if its last box is ashore after the auction's start. One that ends on the dot is in time.
- If a boat is still at sea when its turn comes, the next boat at the quay goes ahead, and the late one keeps its place. If it has no expected time, second turns go on waiting, even with the crane idle, until it gets one, has unloaded or is taken off the line.
- A boat is *alongside* while its first turn is on the crane, or was the last turn on it, and that follows any undo. A boat with only a second turn never is. Its *few boxes* are a waiting second turn of 5 boxes or fewer, by the count as it stands.
- Of the second turns that fit, counting from when the crane is next free, the crew is offered the few boxes of the boat that's alongside, or else the earliest in line. Start checks that again. Those passed over keep their places, though one may no longer fit what's left of a gap. If none fits, the crew is told which boats are awaited, and until when.
- "Next up" says that a boat is alongside only where another turn would otherwise have been offered, and then says nothing of a gap that's too short.
- A skipper is told to stay alongside whenever their few boxes are likely to follow straight on from their first turn, even if they pass nobody.
- A boat that comes in early waits for the turn on the crane. Every form that takes an expected time says so.
- A boat that reserves late goes ahead of every waiting second turn. One that's already on the crane holds it up until it's finished, however large it is.
- Declaring too much costs nothing, since the turn shrinks when the count comes in. Everyone can see what each boat declared and what it landed.
- A count that was too low can be corrected, but a first turn that's waiting or on the crane doesn't grow back. The difference goes in the second turn.
- Entering a count is what says that a boat is at the quay. Nobody enters one over 24 hours before the crane opens, and a turn can't start without one.
- A count of 0 gives up a turn that hasn't started, unless it's cleared. Declarations are from 1 to 9,999 boxes, and a box takes from 0.05 to 60 minutes.
- Once there's a count, the declaration can't change. Once unloading has begun, only the crew can correct the count, and the boat can't leave the line.
- Second turns stand in line in the order that they were made. One that grows before it has started goes to the end again. One that grows after it has finished keeps its place, should it be undone.
- A finished turn that's left with no boxes stays on the board with its times, and doesn't miss the auction. Its boat can't leave or reserve again. Undo, on reaching such a turn, removes it.
- A first turn that's undone back into the line keeps the boxes that it holds then, and can later grow back only to what it holds at its next start.
- Clearing a count clears its corrections too, so the boat gets back its whole declaration. A boat whose turns have all been undone hasn't begun unloading, so its count can be cleared.
- A turn's recorded times are what the server's clock said. If that's set back, a turn can seem to end before it began, but the turns stay in the order that they went on the crane.
- The crew can undo only the turn that was last on the crane, a step at a time. Once that's back in the line, they can undo the one before it. A finished second turn goes back on the crane if it still fits, counting from its recorded start, and otherwise in the line.
- "Undo the finish" asks first, naming the boat and saying whether its turn would go back on the crane, go back in the line and lose its times, or be removed. The question follows the morning while it's open. If the answer or the turn has changed since it opened, the next press undoes nothing, and the crew can press again. Start, Finish and "Undo the start" take one tap.
- There's one morning for each date. It can't be planned once its auction has started, and it's over 12 hours after that start. Boats can reserve until then.
- The crane opens on the auction's date, and never on the evening before.
- Two open mornings may each have a turn on the crane, so a turn that nobody marked as finished doesn't block the next day.
- A new plan keeps everyone's place and changes their times. A morning can be called off only while no boat is in its line.
- The first screen shows the earliest open morning, and moves on to the next, if there's one, an hour into its auction. It stays for a skipper while one of their own boats has a turn left, and for the crew and harbor masters while any boat has.
- From the auction's start, every form that reserves warns of that, names the day, and links to the next open morning if there's one. If the auction starts after a form with no warning is sent, nothing is reserved until it's sent again.
- A skipper can have five boats waiting to be admitted. Two admitted boats can't have the same registration, ignoring case, character width, dots, invisible characters, and any kind of space or dash.
- A suspended boat keeps its turns, and its skipper still sees the line. It may lower its declaration, change its expected time, enter its count and leave, and the crew can clear its count. If its registration is admitted again for a new skipper, they can't reserve in a morning that has the old entry in its line. A boat that has been admitted can't be renamed, removed or given to another skipper.
- Whatever a boat's name, buttons stay inside their panels and dialogs, and a morning's page doesn't scroll sideways. A long name wraps, and is never cut short on a button.
- A phone number is optional. Nobody is sent mail or a message when their time changes.
