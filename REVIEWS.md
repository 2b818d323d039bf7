# Reviews

## 2027-01-09, at 572c7ea

I found one small bug, in what the page says. I found no lost data, panic, wrong order or leak.

### What I tried
- 30,000 random steps through the built server, with 12 kills. After each step, a model written for this review agreed with the board's likely times, line starts, offer and "stay alongside", and every boat's turns added up.
- A visitor, a newcomer, another skipper and the crew, each calling what isn't theirs. Sixteen reservations of one boat at once, two harbor masters demoting each other at once, and an invited person joining by the form.
- 500 boats of 9,999 boxes at 60 minutes a box, whose board took 0.04 s. Mornings up to the year 9999, and odd time zones, page sizes and cursors.
- On the page: double presses, a lost reply, forms left open while someone else saves, Back with a dialog open, odd numbers and phone numbers, a morning that ends on screen, and pictures at two widths.

Each example is a new morning that opens at 05:00, with the auction at 07:00, at 1 minute a box. Boats reserve at 04:00 in the order given, unless it says otherwise.

### Bugs
1. **"If every boat is in" can give a time that having every boat in doesn't bring about.**
   - Input: Coot declares 10, expected at 05:31. Auk declares 20 and counts 40. Brent declares 10 and counts 13.
   - What it did: Auk's second turn reads "05:40 if every boat is in", and Brent's reads "06:00 if every boat is in". Coot then counts its 10, still at 04:00, so every boat is in. They're now likely at 05:43 and 05:40, in the other order.
   - Right answer: words that are true, such as the "if turns go in order" that appears once Coot is in. NOTES.md has that wording for just this reason, but its rule misses a boat that would only stay alongside if every boat were in. No turn or likely time is wrong.

### For the owner to decide
I saw each of these. README.md or NOTES.md allows the first eight, but they could hurt someone.
1. **Extra boxes can hold up a first turn for hours, once they're on the crane.** Auk declares 20 and counts 140, and its second turn starts at 05:20. Brent reserves and counts 10 at 05:21. It's likely at 07:20, and misses the auction. A boat that comes in before its expected time waits in the same way. SPEC.md says "never".
2. **A small catch can make another boat miss the auction.** Auk declares 20. Brent declares 10, expected at 05:15. Coot declares and counts 110. Brent is likely at 05:20. Auk counts 10, which frees the crane for Coot at 05:10, and Brent is now likely at 07:00.
3. **Boxes that are still aboard can be recorded as ashore.** Brent's turns of 10 and 3 have finished, and the crew corrects its count to 60. The finished second turn holds 50, and the other 47 boxes get no time on the crane.
4. **One boat with no expected time stops every second turn.** Auk counts 40 of 20 declared, and Brent 13 of 10. Coot reserves, gives no time and doesn't come. The crane is idle from 05:30, and at 06:55 the crew still can't start either second turn unless they take Coot off the line or give it a time.
5. **A boat's few boxes can change the order in which the turns that they pass go on the crane,** though their place numbers stay. The ticket says that they keep their order. With the auction at 06:10, Auk counts 40 of 20 declared, and Dunlin 11 of 5. Brent declares 10, and Coot 10, expected at 05:56. If Brent counts 10, Auk's second is likely at 05:35 and Dunlin's at 06:06. If it counts 13, Dunlin's is at 05:38 and Auk's at 06:06, which misses the auction by 16 minutes.
6. **A boat with a few boxes left still casts off if another waits for its first turn.** That's rule 13 in NOTES.md. Add Coot, at the quay with 10, to the ticket's case 2, and Brent's 3 boxes are likely at 06:00, and not at 05:30.
7. **Declaring too much costs nothing,** so a skipper need never raise a declaration. Auk declares 9,999, and Brent, behind it, is told that it misses the auction by 9,889 minutes. Auk then counts 60, and still goes first.
8. **Undoing a mistaken Finish can lose a turn's start.** Auk's second turn of 120 starts at 05:20, and Brent, expected at 07:30, comes in at 05:21. The crew presses Finish by mistake and undoes it. All 120 boxes go back in the line, the crane is shown as free, and Brent is offered.
9. **On a phone, two boats with the same name look alike.** The line hides registrations there, and "Next up", the count dialog and the logbook never show them. So the crew could count or start the wrong Auk.
10. **A turn can seem to end on the dot and still miss the auction.** With the auction at 05:20, one that's finished at 05:20:20 shows an end of 05:20 and "Missed by 1 min".

## 2027-01-09, at abeae94

This looks where the review above didn't, and the code is the same. I found three small bugs. I found no panic, wrong order or leak, and no turn was lost in an upgrade or from a damaged file.

### What I tried
- Upgrades from each of the five earlier releases, and through all of them in turn: 36 random mornings, then 200 more steps in each. Turns, places, recorded times and logbook entries were all kept.
- Each data file cut short, changed by a bit, emptied and removed, and a second server on the same folder. The server either had every turn or refused to start.
- Mail through a relay on this machine that refused, stalled or was down over a kill. Links that were used, replaced or withdrawn, odd addresses, and a changed ADMIN_EMAIL.
- Chromium against the built server: taps, rows that move under an open dialog, a boat that leaves an open list, long names, and four languages and device time zones.
- The afternoon before a morning, the night that the clocks go back, a phone that's offline, and a year of mornings with 59 boats each, whose first screen's query took 0.01 s.

I couldn't try `stet deploy docker`, out/backup or the verifying part of `stet release --verify`, since their tools aren't installed here. Nor did I try a relay with TLS or a login.

Examples are set up as in the review above, unless they say otherwise.

### Bugs
1. **On a phone, a second tap on Finish can undo it, and erase the turn's times.**
   - Input: the screen is 390 pixels wide. Golden Harvest declares 10 and counts 30, and its second turn is on the crane. Brent then reserves and counts 10. One of the crew taps the word "Harvest" on "Finish Golden Harvest", and taps the same spot again 0.6 s later.
   - What it did: the second tap pressed "Undo the finish", which had appeared there, and nothing asked or warned. The 20 boxes went back in the line behind Brent, the turn lost its times, and the totals read "10 of 40" ashore. A first turn goes back on the crane instead, as it also did when a second person tapped there 1 s after someone else's Finish.
   - Right answer: the turn stays finished, with 30 of 40 ashore. The page means to keep Undo "where a second tap on Finish can't land on it" (crane_panels.stet). That holds for a short name such as Auk, and a tap after only 0.2 s is dropped.
2. **When the clocks go back, a time that's still to come is refused as past.**
   - Input: the morning of 31 October 2027 in Europe/Oslo, which opens at 02:00 with the auction at 04:00. The clocks have gone back, and show 02:10 for the second time. Auk reserves, expected at 02:40.
   - What it did: it refused, with "Give a time that's still to come."
   - Right answer: Auk is expected in 30 minutes. That's on the morning's date, after now and before the morning is over, as NOTES.md asks.
3. **A long boat name pushes the crew's buttons off a phone's screen.**
   - Input: "Nuestra Señora de la Esperanza", which is 30 of the 40 characters allowed, is on the crane. The screen is 390 pixels wide.
   - What it did: Finish runs out of its panel and off the screen, and the page becomes 414 pixels wide. With a name of 40 characters it's 494. Start runs out of its panel too. Most of each button is still on screen.
   - Right answer: the buttons fit, as the name above them does.

### For the owner to decide
I saw each of these. No rule forbids them, but they could hurt someone.
1. **A second turn that fits its gap exactly is shown as in time until the crane opens, and then isn't.** Auk declares 20 and counts 60. Brent declares 60, expected at 06:00. Until 05:00, Auk's second turn is likely at 05:20, and in time. One second after 05:00 it's likely at 07:00, and misses the auction by 40 minutes. Unless the first turn ends early, the crane stands idle from 05:20 to 06:00 for want of those seconds. Round numbers make such ties likely.
2. **The count's field says "Boxes aboard", though it wants the boxes ashore too.** Auk has landed 20 of its 30, and the crew finds 12 still aboard, not 10. They correct the count and type 12. The finished turn shrinks to 12 and the second turn is removed, so those boxes have no turn. The dialog says that this will happen, but not that it wants 32.
3. **One boat that never comes keeps today on everyone's first screen until 19:00.** Auk reserves and doesn't come. At 16:00 Brent's skipper opens the app to reserve for tomorrow, and the form there reserves for today, starting at 16:21. The date is in the heading, but the form doesn't say that the auction is long past. Brent has no place tomorrow.
4. **A boat can't say that it'll be in the evening before, and may be given the wrong day.** At 16:00 the day before, Brent reserves, expected at 18:00. That's saved as 18:00 on the morning's date, 11 hours after the auction, and the form names no day. 23:30 is refused with "The morning is over by then."
5. **The harbor master can't tell an impostor's boat from the real one.** Anyone can join under any name. Two accounts named Ann Buchan each register Auk, PD 340, and their rows in the register are identical, with no email address. If the wrong one is admitted and then suspended, it still sees every catch, until that account is disabled. A skipper who joins as "Harbor master" is also signed that way in the logbook.
6. **A boat's name can't be put right once it's admitted.** It can't be renamed, and even after it's suspended, its skipper is told "You've already registered that boat." That also stops a skipper whose new boat has the old one's registration.
7. **Correcting a morning's time zone moves every expected time on the clock, but not the plan's.** Auk is expected at 05:40, and the harbor master changes UTC to Europe/Oslo. The crane still opens at 05:00, and Auk is now expected at 06:40. The logbook's old entry now says that its skipper gave 06:40, and the dialog doesn't warn of this.
