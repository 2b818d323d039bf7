# Turns at the Landing Crane

This web app keeps the order in which a fishing harbor's boats unload for the morning auction. A harbor master plans each morning. Skippers reserve a turn for the boxes that they expect to land, and enter the real count when they arrive. A small catch brings the boats behind it forward, and any extra boxes get a second turn at the end. The quay crew starts and finishes the turns, and everyone can see which will miss the auction.

SPEC.md is the owner's brief. NOTES.md has the rules, and says who may do what.

## Running a first morning
You need Stet, and Node 22.15 or later. Start the app in this folder:

    ADMIN_EMAIL=you@example.com ADMIN_PASSWORD=a-long-password stet run --watch

Open http://127.0.0.1:8081, and sign in with that address and password. You're the harbor master, who can also own boats and work the crane, so you can play every part.

1. Go to **Boats**. Register a boat named Auk with the registration PD 1, and one named Brent with PD 2. Press **Admit** beside each.
2. Go to **Line**, and press **Plan a morning**. Change the date to today's, have the crane open at 00:00 and the auction start at 23:59, and leave it at 1 minute per box. Press **Open for reservations**. The crane is now open, whatever the hour. If it's already 23:59, wait a minute and plan the new day.
3. In Auk's panel, type 20 under **Boxes you expect**, and press **Reserve a turn**. Then reserve 10 for Brent. Brent starts 20 minutes after Auk.
4. In Auk's panel, press **I'm in: enter the count**, type 26, and press **Save the count**. Brent still starts 20 minutes after Auk, and Auk's other 6 boxes get a second turn behind Brent's.
5. Enter a count of 10 for Brent.
6. Press **Start Auk** and **Finish Auk**. Do the same for Brent, and then for Auk's second turn. The totals now say that 36 of 36 boxes are ashore.

In a real harbor, skippers create their own accounts and register their boats, which you admit. You invite the crew under **People**. `stet run` prints the mail that it would send.

## What's proved and what's only tested
A waiting turn has two starts. Its *line start* is what its place in line gives it. Its *likely start*, which the screens lead with, allows for the time that each boat at sea says it will be in. **A likely start is only a forecast, and can move either way.**

The proofs stop at the server's reply, and trust Stet's store. Those about what's saved also cover any kind of change that's added later, but say nothing of rows that an earlier release saved.

### The three promises
1. **One boat's larger catch never pushes back another boat's first turn.** It's proved that no boat's declaration or count makes the line start of another boat's first turn later, unless the crew is clearing that count. It's also proved that waiting second turns make no difference to a first turn's likely times, and that starting one doesn't change them at that moment. But a second turn that's on the crane does hold up a boat that then reserves or comes in early. A line start can also slip because of an idle crane, an overrun, an undo, a new plan, a turn going ahead of a boat at sea, or a boat's last few boxes going ahead of other second turns.
2. **Each boat's turns add up to exactly its real count.** No other value can be saved, and nor can a first turn of more boxes than were declared. The function that shares out a count is proved to fill the first turn as far as NOTES.md allows, and to take any count unless it would empty or enlarge the turn that's on the crane. That each request goes through it is only tested.
3. **A skipper who raises a declaration gives up their place in line.** It's proved that a first turn goes behind all the others if it's new, if its declaration is raised, or if it grows before it has finished, other than by clearing a count. Every other first turn keeps its place, even through a count of 0.

### Also proved of every change that's saved
- **Second turns.** One goes behind all the others if it's new, or grows before it has finished, and otherwise keeps its place.
- **The crane.** A morning has one turn on the crane at a time. A second turn only goes on if it *fits*, which means that every boat waiting for its first turn is at sea, isn't overdue, and is expected no earlier than that turn would end. Turns keep the order in which they went on, even if the clock is set back.
- **Turns that have started.** A turn never grows on the crane, and a finished first turn never grows past what it started with. A count never removes, finishes or undoes such a turn, and nothing else removes one unless it's finished and empty. Its recorded times stay until it's undone or removed.
- **Declarations and counts.** While a boat is in the line, only its skipper changes its declaration, and only while it has no count. Only the crew clears a count, and that gives the boat no more boxes than it had, in the place that it had. If an earlier release kept no place for it, it goes to the back.
- **Expected times.** A new one is after now, and before the morning is over. While a boat is in the line, its time only changes if it has no count, and nothing else changes with it. So it outlasts a declaration, a count and a new plan.
- **Skippers and boats.** A skipper changes only their own boats' turns and times, and only until they begin unloading. Only an admitted boat reserves, raises its declaration or moves from a place that it holds, and none reserves while another with its registration is in that line. A boat that was admitted is never removed, renamed or given to another skipper.
- **The harbor master.** Nobody else plans a morning, admits or suspends a boat, or sets another person's name. A morning is only added or called off with an empty line, and never changes while the server's clock says that it's over. No entry in the logbook is changed or removed.

Each of these is also checked before a change is saved. So is one rule that isn't proved: only a harbor master changes someone else's phone number.

### Also proved of the server's replies
- **The board** lists all of the morning's turns and no others, each with its boxes and times. Until the morning is over, a turn is marked as missing the auction exactly if it has boxes and ends, or is likely to, after the auction's start, and a waiting turn's starts are rounded up to the minute.
- **Likely times** allow for all of a turn's boxes, and overlap no other waiting turn's. They're never before the crane opens, before now, before the turn on the crane ends, or before a boat at sea said that it would be in. That they're no later than they should be is only tested.
- **Undoing a finish** only succeeds if the request says what will then happen to the turn, and **reserving after the auction's start** only if the request says that the form gave its warning. That the page says so truly, and that an up-to-date request goes through, are only tested.

### Also proved of the functions that decide
It's only tested that each request goes through these functions, and that "Next up" shows the turn that they offer.
- **Line starts** run back to back, with every second turn behind every first turn. When a count or a lower declaration shrinks a waiting first turn, the first turns behind it gain all the time that's saved.
- **A wrong count can be put right.** If a boat's first turn has finished and its second isn't on the crane, the real count leaves each turn the boxes that it would have had anyway, though the second turn may have lost its place. A count can be cleared exactly when the boat has one and hasn't begun unloading. The boat then has its whole declaration and no second turn, and only the first turns behind it wait longer, by just the boxes that it gets back.
- **A turn is offered** whenever one may go. It's the earliest first turn whose boat is at the quay. Failing that, it's a second turn of 5 boxes or fewer whose boat's first turn was last on the crane, if it fits, or else the earliest second turn that fits. Only that turn can start, and it can exactly when the crane is open and free.
- **Starting, finishing and undoing** change no turn's boxes or order in line. A turn can be finished exactly when it's on the crane, and only the one that's on it, or else was last on it, can be undone. Undoing an empty turn removes it. Undoing a second turn's finish puts it back on the crane if it still fits, counting from its recorded start, and otherwise in the line.
- **Permissions.** Until their boat begins unloading, a skipper who can see the morning may lower its declaration, give a time, enter its count and leave, even if it's suspended. If it's admitted, they may also reserve and raise. A phone number is only looked up for the skipper who saved it, the crew or a harbor master, and the menu's count of waiting boats is 0 for anyone but a harbor master.

### Only tested
- Everything on the page is only tested. That includes its totals and drawing, the questions and warnings in its forms, and who's told to stay alongside. Long names are tried in Chromium, on screens from 320 to 1,280 pixels wide. That a name is drawn over the auction's line was only checked in pictures.
- So is the rest of what a board says: that likely times are just those of playing the morning forward, its order, places, statuses and names, who's overdue, how many minutes a turn is late by, the start that's offered before reserving or raising, and which morning is on the first screen.
- So is how a time is read and written in the harbor's zone, which spellings count as the same registration, and that each change is in the logbook in the right words.
- So is who may read what: that a newcomer can't see the line, that email addresses and waiting boats stay hidden, and that someone who is disabled or demoted loses their access.
- So is putting right a count that an earlier release saved, for which the tests build such rows by hand.

A plain model of the line has to agree with the real one through generated mornings. Other tests have races, stale screens, lost replies, crashes, a morning of 200 boats, and the first morning above.

## Limits that you may meet
- **A second turn that has started holds up a boat that comes later,** however long that takes. Skippers should reserve early, and give the earliest time that they might be in. The crew can also undo the start, which puts the whole turn back in the line.
- **A small catch can let a long turn pass a boat at sea,** since it frees the crane before that boat is in. The crew can wait for the boat before they press Start.
- **A second turn that fits a gap exactly stops fitting if the crane is a second late.** Give the awaited boat a time that's a minute or two later.
- **One boat at sea with no expected time, or that's overdue, stops every second turn,** even with the crane idle. Give it a time, or take it off the line. A boat that never comes also keeps that morning on the crew's first screen until it's taken off.
- **A boat's last few boxes never pass a first turn,** so it may have to cast off and come back. When they pass another second turn, that may no longer fit its gap, and a shorter one behind it may go first.
- **The app can't tell whether recounted boxes are ashore.** Those that are added to a finished turn get no time on the crane, and those over what the first turn can take get a second turn, even if they came ashore with the first. If the finished turn was the last on the crane, undo it back into the line before you correct the count.
- **Undoing a mistaken Finish can lose a second turn's times,** if the turn no longer fits. The question says so first, and the crew can cancel.
- **Declaring too much costs nothing,** and the boats behind are shown later starts until the count is in. Everyone can see what each boat declared and landed.
- **Two boats or skippers of the same name can look alike.** "Next up", the count dialog, the logbook and a phone's line show no registration, so check the line on a wider screen. Anyone can join under any name, and the register shows no email address, so ask the skipper before you admit a boat. If the wrong one gets in, suspend it and disable its account, or it still sees every catch.
- **An admitted boat can't be renamed,** and its skipper can't register that registration again. Check the name before you admit it. Otherwise suspend it, and have it registered from another account.
- **An expected time is on the morning's own date,** so it can't be the evening before. A boat that's in by then should give no time, and enter its count when it arrives.
- **When the clocks go back, a time in the repeated hour is taken the first time.** Give one just after that hour.
- **A new time zone moves every expected time on the clock,** in the logbook too, though the plan's times read as before. Give each boat its time again.
- **A turn that finishes seconds after the auction starts** shows an end on the dot, and "Missed by 1 min".
- **Nobody is sent a message when their time changes.** Keep the page open, or have the crew call the boat.

## Working on it

    stet test --scripts    # runs the tests, some of them in Chromium
    stet prove             # proves the claims
    stet accept            # records the saved types, after they change

- The rules of the line are plain functions, in share/landing.stet and in src/morning.stet, timetable.stet, forecast.stet and crane.stet. The page uses share/ too.
- src/state.stet has the saved data, and lists the rules for every change, which are in state_rules.stet and fair_play.stet. src/access.stet says who may see and do what.
- A claim stands on the function that it's about. The spec functions and lemmas of a module are in its file that ends in _proofs.stet, and those of a board are in board_claims.stet.
- The page reads src/board.stet, and writes through line.stet, quay.stet and mornings.stet. It starts in site/src/app.stet.
- A module's tests are beside it. src/scenes/ has a file for each feature or part of the page, and src/kit/ has the helpers that tests share.

The access test prints two "not tested" notes, since it looks for a name in `register/waiting_count`'s reply, which is a number, and for a read that takes an id, which this app doesn't have. src/access.tests has scenes for both.

The page uses Stet's look, data tables, dialogs, menus, toasts, tooltips and combobox. It leaves out extra/sortable, since nobody may drag a boat up the line, and tabs, since each morning has an address and is reached by a link.

## Putting it online
Stet's pages are experimental.

For a hosting service, run `stet release --verify --target x86_64-linux-gnu` and then `stet deploy docker`, which adds a Dockerfile and out/backup. Ship everything in out/, and give it these settings. `stet doc DEPLOY BACKUPS` has the rest.
- HOST=0.0.0.0 serves other machines, and PORT is 8080 by default. HOSTS lists the names that people call it by, separated by commas, such as notes.example.com or a router's nas.lan or nas.fritz.box. The server refuses any other, apart from an address or a local name such as localhost.
- STET_BEHIND_PROXY=https says that a proxy in front of it handles TLS. With no proxy, as on a local network, set it to `none`. Passwords and cookies then travel unencrypted.
- DATA is the folder that it saves in, which has to be on a disk that lasts. After the first start, set DATA_THERE=1, so that it won't start empty if that disk is missing. Back it up with `out/backup --from FOLDER --to NEW_FOLDER`, and never with cp.
- ADMIN_EMAIL and ADMIN_PASSWORD add a harbor master, and the server has none until it's given them. Use an address that's yours, since its mail can reset the password. If no harbor master can sign in, a new address adds another.
- SMTP is the mail relay's HOST:PORT, and SMTP_LOGIN is user:password@HOST if it needs a login. MAIL_FROM is the sender's address, and SITE_URL is where a mail's links lead.
