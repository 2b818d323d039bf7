# Turns at the Landing Crane

A fishing harbor's unloading order for the morning auction. Skippers reserve a turn for the boxes that they expect, and enter the real count on arrival. A small catch brings the boats behind it forward, and any extra gets a second turn at the end. A boat at sea can say when it'll be in, and second turns use the gaps that leaves. The quay crew starts and finishes turns, and every screen shows which will miss the auction. NOTES.md has the rules, and who may do what.

## Likely times and line starts
Every screen leads with a turn's *likely start*, from playing the morning forward with each boat in at its expected time. A boat that gave no time, or is overdue, counts as in. Where it differs, the *line start* is shown too, as "05:30 if every boat is in", or for a second turn, "05:30 if turns go in order". That's what the turn's place gives it, and for a first turn it's the start that no count pushes back.

A likely start is only a forecast, and that's its limit: **it can move either way.** A boat ahead may come in early or change its time, or a small catch may free the crane before a boat is in, and let a longer turn go ahead of it.

A second turn may start while first turns wait, if it would end before any of their boats is expected. A boat that then comes in early waits for it, as does one whose time is brought forward, or that reserves meanwhile.

## A boat's last few boxes
A boat is *alongside* while its first turn is on the crane, or was the last turn on it. If its second turn is 5 boxes or fewer, that's offered ahead of the other second turns, so the boat needn't cast off. Likely times allow for this, and its skipper is told to stay alongside. Places and line starts don't change until it starts.

**The few boxes never go ahead of a first turn that needs the crane,** since a larger catch mustn't push one back. So they follow straight on only after the last first turn, or in a gap before a boat is expected.

## Putting a wrong count right
A count is the whole catch, so its field is "Boxes in all". Once unloading has begun, the dialog says to include the boxes that are ashore, and how many the boat's finished turns hold. It warns of a number below that, which can still be saved.

The app can't know whether recounted boxes are already ashore, so it goes by these rules, and they're its limit.
- Until the morning is over, the crew can save any count from 0 to 9,999, unless it would empty or enlarge the turn that's on the crane. They finish or undo that turn first.
- A count fills the first turn first. A finished first turn can grow back, up to what it held when it started, or for one that an earlier release saved, what it held at the upgrade. One that's waiting or on the crane only shrinks.
- The rest is the second turn's. If that has finished, it takes all the rest, however many, and there's no third turn.
- Saving the same count again shares it out by these rules too.

So boxes that are added to a finished turn are recorded as ashore, even if they're still aboard. And a count above what the first turn can take queues a second turn, even if those boxes came ashore with the first.

Before a boat begins unloading, the crew can clear its count, even a 0, with "Not at the quay". The boat gets back its declaration and its place, and loses any second turn. The boats behind lose the time that the count gave them, and turns that have started meanwhile stand. A boat whose 0 was saved by an earlier release goes to the back.

## Starting it

    ADMIN_EMAIL=you@example.com ADMIN_PASSWORD=a-long-password stet run --watch

Open http://127.0.0.1:8081, sign in as that harbor master, and plan a morning. Skippers create their own accounts and register their boats, which you admit under Boats. Invite the crew under People. `stet run` prints the mail that it would send, and needs Node 22.15 or later. The server starts with no settings too, but has no harbor master until it's given those two.

Harbor masters can demote or disable each other.

    stet prove             # proves the claims
    stet test --scripts    # runs the tests, some of them in Chromium
    stet accept            # records the saved types, after they change

## What's proved
**The promises about waiting are about line starts,** unless they name likely times. A line start can still slip for other reasons than a count: an idle crane, an overrun, an undo, a cleared count, a new plan, a turn going ahead of a boat at sea, or a boat's few boxes going ahead of other second turns. In particular, a second turn that's on the crane holds up a boat that then reserves or comes in early.

A second turn *fits* if every boat that's waiting for its first turn is at sea, isn't overdue, and is expected no earlier than that second turn would end.

The proofs stop at the server's reply, and trust Stet's store.

### Of every change that's saved
These also cover any kind of change that's added later. They say what can't happen, and say nothing of rows that an earlier release saved.
- One boat's declaration or count never makes another boat's first turn wait longer, unless that count is being cleared.
- A first turn goes behind all the other first turns if it's new, if its declaration is raised, or if it grows before it has finished, other than by clearing a count. A second turn goes behind all the other second turns if it's new, or grows before it has finished. Every other turn keeps its place.
- A boat's place is held through a count of 0, and clearing a count gives back its first turn in that place. If an earlier release held none, the boat goes to the back.
- Only the crew clears a count, and that never gives a boat more boxes, or an earlier place, than it had before the count.
- A turn never grows while it's on the crane. A finished first turn never grows past what it held when it started.
- A count never removes, finishes or undoes a turn that has started. Nothing else removes one either, unless it's finished and empty. Its recorded times stay until it's undone or removed.
- A morning has one turn on the crane at a time, and a second turn only goes on if it fits. Turns keep the order in which they went on, whatever the clock says.
- A new expected time is after now, and before the morning is over. While a boat is in the line, its time only changes if it has no count, and nothing else changes with it. So it moves no place, box or line start, and it outlasts a declaration, a count and a new plan.
- While a boat is in the line, only its skipper changes its declaration, and only while it has no count.
- A skipper changes only their own boats' turns and expected times, and only until they begin unloading.
- Only an admitted boat can reserve, and not while a boat with the same registration is in that line. A suspended boat never raises its declaration, and its first turn never moves from a place that it holds.
- Only a harbor master plans a morning, admits a boat or suspends one. A boat that was admitted is never removed, renamed or given to another skipper.
- A morning is only added or called off with an empty line. It never changes while the server's clock says that it's over.
- No entry in the logbook is changed or removed.

### Of every board that the server sends
- It lists all of the morning's turns and no others, each with its boxes, start and end.
- A waiting turn's line start is when its wait is up, counting from the crane's opening, or from now if that's later. So at the moment that one boat's declaration or count changes, no other boat's first turn is shown a later line start, unless that count is being cleared.
- A waiting turn's likely times allow for all of its boxes, and overlap no other waiting turn's. They're never before the crane opens, before now, before the turn on the crane ends, or before a boat at sea said that it would be in. That they're no later than they should be is only tested.
- Waiting second turns make no difference to any first turn's likely times. Starting one doesn't change them at that moment either.
- Until the morning is over, a turn is marked as missing the auction exactly if it has boxes and ends, or is likely to, after the auction's start. A waiting turn's starts are shown rounded up to the minute.

### Of undoing a finish, and reserving late
The page sends what it told the person, and the server holds it to that. That the page says so truly, and that a request which is up to date goes through, are only tested.
- A request to undo a finish only succeeds if it says whether the turn would go back on the crane, go back in the line or be removed, and that's what then happens.
- From the auction's start, a reservation is only saved if its request says that the form gave the warning.

### Of the functions that decide
It's only tested that each request goes through these functions, and that "Next up" shows the turn that they offer.
- A boat in the line can be given any count, unless that would empty or enlarge the turn on the crane. The count dialog's limits are worked out to be just those.
- The boat's turns then add up to exactly that count. The first turn takes as much as "Putting a wrong count right" allows, and never more than was declared.
- If a boat's first turn has finished and its second isn't on the crane, a wrong count followed by the real one leaves the same boxes in each turn as the real one alone. The second turn may have lost its place.
- A count can be cleared exactly when the boat has one and hasn't begun unloading. The boat gets back its whole declaration, and has no second turn. The first turns behind it wait longer by just the boxes that are given back, and no other first turn does.
- When a count or a lower declaration shrinks a waiting first turn, the first turns behind it gain all the time that's saved.
- A turn waits for the whole of each waiting turn ahead of it, and a second turn is behind every first turn. It's due just as the one directly ahead ends, or at once if the crane is free and none is ahead.
- If any turn may go, one is offered. Only that turn can start, and it can exactly when the crane is open and free.
- The turn that starts is the earliest first turn whose boat is at the quay. If there's none, it's the few boxes of the boat that's alongside, if they fit, or else the earliest second turn that fits.
- Starting, finishing or undoing a turn changes no turn's boxes or order in line. A turn that a few boxes have passed may no longer fit its gap, though, and a shorter one behind it may then go first.
- A turn can be finished exactly when it's on the crane. Only the turn on the crane can be undone, or else the one that was last on it.
- Undoing an empty turn removes it. Undoing a second turn's finish puts it back on the crane if it still fits, counting from its recorded start, and otherwise in the line.
- Until their boat begins unloading, a skipper who can see the morning has permission to lower its declaration, give a time, enter its count and leave. If it's admitted, they may also reserve and raise.
- A phone number is only ever looked up for the skipper who saved it, the crew or a harbor master. The menu's count of boats waiting to be admitted is 0 for anyone but a harbor master.

## What's checked on every change
The rules for every change are also checked before anything is saved. So are two that aren't proved: only a harbor master sets someone else's name, or changes someone else's phone number. That a boat's turns add up is a `where` on the saved type, so no other value can be saved.

## What's only tested
- Everything on the page, including its totals and drawing. That a name is drawn over the auction's line was only checked in pictures.
- That likely times are just those of playing the morning forward, and are the line's if no boat has an expected time, but for the last boat's few boxes.
- That "Undo the finish" asks first, that each form warns of an auction that has started, and that both keep up while they're open. Also what the count's dialog says is ashore.
- Which morning is on each person's first screen.
- That long names fit, which is tried in Chromium with five names, on screens from 320 to 1,280 pixels wide.
- Who's told to stay alongside, and when the crew is given that as the reason.
- How a time is read and put into words, in the harbor's zone. Also the board's order, places, statuses and boat names, who's shown as overdue, how many minutes a turn is late by, and the start that's offered to a boat before it reserves or raises.
- That data from an earlier release follows the rules for putting a count right. Tests build such rows by hand.
- That each change is written in the logbook, and its wording.
- Which spellings count as the same registration.
- Who may read what: that a newcomer can't see the line, that email addresses and waiting boats stay hidden, and that someone who is disabled or demoted loses their access.

A plain model of the line has to agree with the real one through generated mornings, with turns on the crane, expected times, gaps, boats alongside, corrected and cleared counts, undos, new plans and a clock that's set back. Nine races each run from 128 seeds under `--thorough`. Other tests have stale screens, lost replies, crashes, and a morning of 200 boats.

The access test prints two "not tested" notes, since it looks for a name in `register/waiting_count`'s reply, which is a number, and for a read that takes an id, which this app doesn't have. src/access.tests has scenes for both.

## Reading the code
- The rules of the line are plain functions, in src/landing.stet, morning.stet, timetable.stet, forecast.stet and crane.stet.
- src/state.stet has the saved data and what every change has to obey, with src/fair_play.stet. src/access.stet says who may see and do what.
- src/board_claims.stet says what's proved of a board's times, and forecast_proofs.stet that extra boxes delay no likely start.
- The page reads src/board.stet, and writes through line.stet, quay.stet and mornings.stet. It starts in site/src/app.stet.

The page uses Stet's look, data tables, dialogs, menus, toasts, tooltips and combobox. It leaves out extra/sortable, since nobody may drag a boat up the line, and tabs, since each morning has an address and is reached by a link.

## Putting it online
Stet's pages are experimental.

For a hosting service, run `stet release --verify --target x86_64-linux-gnu` and then `stet deploy docker`, which adds a Dockerfile and out/backup. Ship everything in out/, and give it these settings. `stet doc DEPLOY BACKUPS` has the rest.
- HOST=0.0.0.0 serves other machines, and PORT is 8080 by default. HOSTS lists the names that people call it by, separated by commas, such as notes.example.com or a router's nas.lan or nas.fritz.box. The server refuses any other, apart from an address or a local name such as localhost.
- STET_BEHIND_PROXY=https says that a proxy in front of it handles TLS. With no proxy, as on a local network, set it to `none`. Passwords and cookies then travel unencrypted.
- DATA is the folder that it saves in, which has to be on a disk that lasts. After the first start, set DATA_THERE=1, so that it won't start empty if that disk is missing. Back it up with `out/backup --from FOLDER --to NEW_FOLDER`, and never with cp.
- ADMIN_EMAIL and ADMIN_PASSWORD add a harbor master. Use an address that's yours, since its mail can reset the password. If no harbor master can sign in, a new address adds another.
- SMTP is the mail relay's HOST:PORT, and SMTP_LOGIN is user:password@HOST if it needs a login. MAIL_FROM is the sender's address, and SITE_URL is where a mail's links lead.
