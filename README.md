# Turns at the Landing Crane

A fishing harbor's unloading order for the morning auction. Skippers reserve a turn for the boxes that they expect, and enter the real count on arrival. A small catch brings the boats behind it forward, and any extra gets a second turn at the end. A boat at sea can say when it'll be in, and second turns use the gaps that leaves. The quay crew starts and finishes turns, and every screen shows which will miss the auction. NOTES.md has the rules, and who may do what.

## Likely times and line starts
Every screen leads with a turn's *likely start*, from playing the morning forward with each boat in at its expected time. A boat that gave no time, or is overdue, counts as in. Where it differs, the *line start* is shown too, as "05:30 if every boat is in". That's what the turn's place gives it, and it's the start that no count pushes back.

A likely start is only a forecast, and that's its limit: **it can move either way.** A boat ahead may come in early or change its time, or a small catch may free the crane before a boat is in, and let a longer turn go ahead of it.

A second turn may start while first turns wait, if it would end before any of their boats is expected. A boat that then comes in early waits for it, as does one whose time is brought forward, or that reserves meanwhile.

## A boat's last few boxes
A boat is *alongside* while its first turn is on the crane, or was the last turn on it. If its second turn is 5 boxes or fewer, that's offered ahead of the other second turns, so the boat needn't cast off. Likely times allow for this, and its skipper is told to stay alongside. Places and line starts don't change until it starts, and a second turn's line start meanwhile reads "05:30 if turns go in order".

**The few boxes never go ahead of a first turn that needs the crane,** since a larger catch mustn't push one back. So they follow straight on only after the last first turn, or in a gap before a boat is expected. NOTES.md asks whether that's what is wanted.

## Putting a wrong count right
The app can't know whether recounted boxes are already ashore, so it goes by these rules, and they're its limit.
- Until the morning is over, the crew can save any count from 0 to 9,999, unless it would empty or enlarge the turn that's on the crane. They finish or undo that turn first.
- A count fills the first turn first. A finished first turn can grow back, up to what it held when it started, or for one that an earlier release saved, what it held at the upgrade. One that's waiting or on the crane only shrinks.
- The rest is the second turn's. If that has finished, it takes all the rest, however many, and there's no third turn.
- Saving the same count again shares it out by these rules too.

So boxes that are added to a finished turn are recorded as ashore, even if they're still aboard. And a count above what the first turn can take queues a second turn, even if those boxes came ashore with the first.

Before a boat begins unloading, the crew can clear its count, even a 0, with "Not at the quay". The boat gets back its declaration and its place, and loses any second turn. The boats behind lose the time that the count gave them, and turns that have started meanwhile stand. A boat whose 0 was saved by an earlier release goes to the back.

## Starting it

    ADMIN_EMAIL=you@example.com ADMIN_PASSWORD=a-long-password stet run --watch

Open http://127.0.0.1:8081, sign in as that harbor master, and plan a morning. Skippers create their own accounts and register their boats, which you admit under Boats. Invite the crew under People. `stet run` prints the mail that it would send, and needs Node 22.15 or later. The server starts with no settings too, but has no harbor master until it's given those two.

Harbor masters can demote or disable each other.

    stet prove             # proves the claims
    stet test --scripts    # runs the tests, some of them in Chromium
    stet accept            # records the saved types, after they change

## What's proved
For every mutation, including any that's added later:
- When one boat's declaration or count changes, or its count is shared out again, no other boat's first turn has longer to wait for its line start. The only exception is a cleared count.
- A first turn that's new, that grows before it has finished, or whose declaration is raised goes behind every other first turn. A second turn that's new, or that grows before it has finished, goes behind every other second turn. Any other turn keeps its place, and so does a first turn that's given back by clearing a count. That place is held through a count of 0, and new turns go behind it. If an earlier release kept none, the boat goes to the back.
- A turn that has started only grows once it has finished, and a first turn no further than what it held when it started. It's only removed if it's finished and was already empty, and never by a count. A count leaves its stage and times alone, and a recorded time stays as it is until the turn is taken back a stage or removed.
- A turn only goes on the crane if no other turn of that morning is on it, and a second turn only if it fits: every waiting first turn's boat is at sea, isn't overdue, and is expected no earlier than it would end. Turns keep the order in which they went on it, whatever the clock says.
- A new expected time is after now, and before the morning is over. While a boat is in the line, its time only changes if it has no count, and nothing else in the morning changes with it. So it outlasts a declaration, a count, a clearing and a new plan, and moves no place, box or line start.
- While a boat is in the line, only its skipper changes its declaration. Nobody does from a count's entry to its clearing, so clearing never gives a boat more boxes, or an earlier place, than it had. Only the crew clears a count.
- A skipper changes only their own boats' turns and expected times, and only until they begin unloading. Only an admitted boat can reserve, and not while a boat with the same registration is in that line. A suspended boat's declaration is never raised, and it never moves from a place that it holds.
- Only a harbor master plans a morning, admits a boat or suspends one. A morning is only added or called off with an empty line, and never changes while the server's clock says that it's over.
- A boat that was admitted is never removed, renamed or given to another skipper.
- No entry in the logbook is changed or removed.

For every board that the server sends:
- It lists each of the morning's turns, and no other, with its boxes, its start and its end. A waiting turn's line start is when its wait is up, counting from the crane's opening or from now. Until the morning is over, both of its starts are printed as the next whole minute, and a turn is marked as missing the auction exactly if it has boxes and ends, or is likely to, after the auction's start.
- So between two boards for the same moment, one from before a boat's declaration or count changed and one from after, no other boat's waiting first turn has a later line start, exactly or to the minute, unless that count was cleared.
- A waiting turn's likely times span all of its boxes, and overlap no other waiting turn's. They come after the crane's opening, now, the turn on the crane, and the time that its boat gave if that's at sea.
- At any one moment, every first turn's likely times are the same whichever second turns are waiting, and the same just after one has started as just before. That they're as early as they can be is only tested.

For the functions that decide, which the mutations are only tested to call:
- The line takes any count for a boat that's in it, unless that would empty or enlarge the turn on the crane. Its turns then add up to exactly that count, with the first filled first, and no more in it than was declared. The limits that are worked out for the count dialog are just those.
- While a boat's first turn is finished and its second isn't on the crane, a wrong count and then the real one leave the same boxes in each turn as the real one alone.
- A count can be cleared exactly when the boat has one and hasn't begun unloading. It gets back its whole declaration and any place that was kept, and has no second turn. Each first turn behind it then waits longer by just the boxes that are given back, and no other first turn does.
- A smaller count or declaration, before unloading begins, shortens the wait in line of each first turn behind it by all the time that's saved.
- A waiting turn's wait in line includes the whole of each waiting turn ahead of it, and a second turn is behind every first turn. It starts just as the waiting turn directly ahead ends, and has no wait if the crane is free and none is ahead.
- A turn only starts on a crane that's open and free, with no boat at the quay ahead of it, apart from second turns that don't fit, or that a boat's few boxes pass while it's alongside. If a turn may go, one is offered, and an open, free crane takes that one and no other.
- If a boat that's alongside has a second turn of 5 boxes or fewer waiting, and it fits, that's the one that's offered. No second turn is offered while a boat at the quay waits for its first. Starting the few boxes changes no other turn's boxes or order in line, as with any start.
- A turn can be finished exactly when it's on the crane. Only the turn on the crane can be undone, or else the one that was last on it. Starting, finishing and undoing each change that turn's stage and its place in the crane's order, and nothing else, except that undoing an empty turn removes it. Undoing a second turn's finish puts it back on the crane exactly if it still fits, counting from its recorded start.
- The skipper of an admitted boat isn't refused permission to reserve, declare, give a time, count or leave before it begins unloading. Nor is a suspended boat's, to lower, give a time, count or leave.
- A saved phone number can be opened only for its skipper, the crew or a harbor master. The count of waiting boats is 0 for anyone but a harbor master.

The proofs stop at the server's reply, and trust Stet's store. Those for every mutation are about changes, so they say nothing of rows that an earlier release saved. A line start can still slip for other reasons than a count, such as an idle crane, an overrun, an undo, a cleared count, a new plan, a first or second turn going ahead of a boat at sea, or a boat's few boxes going ahead of other second turns.

## What's checked on every change
The rules for every mutation are also checked before anything is saved. So are two that aren't proved: only a harbor master sets someone else's name, or changes someone else's phone number. That a boat's turns add up is a `where` on the saved type, so no other value can be saved.

## What's only tested
- Everything on the page, including its totals and drawing. That a name is drawn over the auction's line was only checked in pictures.
- That likely times are just those of playing the morning forward, and are the line's if no boat has an expected time, but for the last boat's few boxes.
- Who's told to stay alongside, and when the crew is given that as the reason.
- How a time is read and put into words, in the harbor's zone. Also the board's order, places and statuses, who's shown as overdue, how many minutes a turn is late by, and the start that's offered to a boat before it reserves or raises.
- That data from an earlier release follows the rules for putting a count right. Tests build such rows by hand.
- That each change is written in the logbook, and its wording.
- Which spellings count as the same registration.
- Who may read what: that a newcomer can't see the line, that email addresses and waiting boats stay hidden, and that someone who is disabled or demoted loses their access.

A plain model of the line has to agree with the real one through generated mornings, with turns on the crane, expected times, gaps, boats alongside, corrected and cleared counts, undos, new plans and a clock that's set back. Nine races each run from 128 seeds under `--thorough`. Other tests have stale screens, lost replies, crashes, and a morning of 200 boats.

The access test prints two "not tested" notes, since it looks for a name in `register/waiting_count`'s reply, which is a number, and for a read that takes an id, which this app doesn't have. src/access.tests has scenes for both.

## Reading the code
- The rules of the line are plain functions, in src/landing.stet, morning.stet, timetable.stet, forecast.stet and crane.stet.
- src/state.stet has the saved data and what every change has to obey, with src/fair_play.stet. src/access.stet says who may see and do what.
- src/board_claims.stet says what's proved of a board's times, and forecast_proofs.stet that extra boxes delay no likely start.
- The page reads src/board.stet, and writes through line.stet, quay.stet and mornings.stet. It starts in site/src/app.stet.

The page uses Stet's look, data tables, dialogs, menus, toasts, tooltips and combobox. It leaves out extra/sortable, since nobody may drag a boat up the line, and tabs, since each morning has an address and is reached by a link.

## Putting it online
Stet's pages are experimental.

For a hosting service, run `stet release --verify --target x86_64-linux-gnu` and then `stet deploy docker`, which adds a Dockerfile and out/backup. Ship everything in out/, and give it these settings. `stet doc DEPLOY BACKUPS` has the rest.
- HOST=0.0.0.0 serves other machines, and PORT is 8080 by default. HOSTS lists the names that people call it by, separated by commas, such as notes.example.com or a router's nas.lan or nas.fritz.box. The server refuses any other, apart from an address or a local name such as localhost.
- STET_BEHIND_PROXY=https says that a proxy in front of it handles TLS. With no proxy, as on a local network, set it to `none`. Passwords and cookies then travel unencrypted.
- DATA is the folder that it saves in, which has to be on a disk that lasts. After the first start, set DATA_THERE=1, so that it won't start empty if that disk is missing. Back it up with `out/backup --from FOLDER --to NEW_FOLDER`, and never with cp.
- ADMIN_EMAIL and ADMIN_PASSWORD add a harbor master. Use an address that's yours, since its mail can reset the password. If no harbor master can sign in, a new address adds another.
- SMTP is the mail relay's HOST:PORT, and SMTP_LOGIN is user:password@HOST if it needs a login. MAIL_FROM is the sender's address, and SITE_URL is where a mail's links lead.
