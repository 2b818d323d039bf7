# Reviews

## 2027-01-09, at 572c7ea

I found one small bug, in what the page says. I found no lost data, panic, wrong order or leak.

### What I tried
- 30,000 random steps through the built server, with 12 kills. After each step, a model written for this review agreed with the board's likely times, line starts, offer and "stay alongside", and every boat's turns added up.
- A visitor, a newcomer, another skipper and the crew, each calling what isn't theirs. Sixteen reservations of one boat at once, two harbor masters demoting each other at once, and an invited person joining by the form.
- 500 boats of 9,999 boxes at 60 minutes a box, whose board took 0.04 s. Mornings up to the year 9999, and odd time zones, page sizes and cursors.
- On the page: double presses, a lost reply, forms left open while someone else saves, Back with a dialog open, odd numbers and phone numbers, a morning that ends on screen, and pictures at two widths.

Each example is a new morning that opens at 05:00, with the auction at 07:00, at 1 minute a box. Boats reserve at 04:00 in the order given, unless it says otherwise.

### Bugs
1. **"If every boat is in" can give a time that having every boat in doesn't bring about.**
   - Input: Coot declares 10, expected at 05:31. Auk declares 20 and counts 40. Brent declares 10 and counts 13.
   - What it did: Auk's second turn reads "05:40 if every boat is in", and Brent's reads "06:00 if every boat is in". Coot then counts its 10, still at 04:00, so every boat is in. They're now likely at 05:43 and 05:40, in the other order.
   - Right answer: words that are true, such as the "if turns go in order" that appears once Coot is in. NOTES.md has that wording for just this reason, but its rule misses a boat that would only stay alongside if every boat were in. No turn or likely time is wrong.

### For the owner to decide
I saw each of these. README.md or NOTES.md allows the first eight, but they could hurt someone.
1. **Extra boxes can hold up a first turn for hours, once they're on the crane.** Auk declares 20 and counts 140, and its second turn starts at 05:20. Brent reserves and counts 10 at 05:21. It's likely at 07:20, and misses the auction. A boat that comes in before its expected time waits in the same way. SPEC.md says "never".
2. **A small catch can make another boat miss the auction.** Auk declares 20. Brent declares 10, expected at 05:15. Coot declares and counts 110. Brent is likely at 05:20. Auk counts 10, which frees the crane for Coot at 05:10, and Brent is now likely at 07:00.
3. **Boxes that are still aboard can be recorded as ashore.** Brent's turns of 10 and 3 have finished, and the crew corrects its count to 60. The finished second turn holds 50, and the other 47 boxes get no time on the crane.
4. **One boat with no expected time stops every second turn.** Auk counts 40 of 20 declared, and Brent 13 of 10. Coot reserves, gives no time and doesn't come. The crane is idle from 05:30, and at 06:55 the crew still can't start either second turn unless they take Coot off the line or give it a time.
5. **A boat's few boxes can change the order in which the turns that they pass go on the crane,** though their place numbers stay. The ticket says that they keep their order. With the auction at 06:10, Auk counts 40 of 20 declared, and Dunlin 11 of 5. Brent declares 10, and Coot 10, expected at 05:56. If Brent counts 10, Auk's second is likely at 05:35 and Dunlin's at 06:06. If it counts 13, Dunlin's is at 05:38 and Auk's at 06:06, which misses the auction by 16 minutes.
6. **A boat with a few boxes left still casts off if another waits for its first turn.** That's the open question in NOTES.md. Add Coot, at the quay with 10, to the ticket's case 2, and Brent's 3 boxes are likely at 06:00, and not at 05:30.
7. **Declaring too much costs nothing,** so a skipper need never raise a declaration. Auk declares 9,999, and Brent, behind it, is told that it misses the auction by 9,889 minutes. Auk then counts 60, and still goes first.
8. **Undoing a mistaken Finish can lose a turn's start.** Auk's second turn of 120 starts at 05:20, and Brent, expected at 07:30, comes in at 05:21. The crew presses Finish by mistake and undoes it. All 120 boxes go back in the line, the crane is shown as free, and Brent is offered.
9. **On a phone, two boats with the same name look alike.** The line hides registrations there, and "Next up", the count dialog and the logbook never show them. So the crew could count or start the wrong Auk.
10. **A turn can seem to end on the dot and still miss the auction.** With the auction at 05:20, one that's finished at 05:20:20 shows an end of 05:20 and "Missed by 1 min".
