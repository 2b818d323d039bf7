# Turns at the Landing Crane

A fishing harbor's unloading order for the morning auction. Skippers reserve a turn for the boxes that they expect, and enter the real count on arrival. A small catch brings the boats behind it forward, and any extra gets a second turn at the end. The quay crew starts and finishes turns, and every screen shows which will miss the auction. NOTES.md has the rules, and who may do what.

## Starting it

    ADMIN_EMAIL=you@example.com ADMIN_PASSWORD=a-long-password stet run --watch

Open http://127.0.0.1:8081, sign in as that harbor master, and plan a morning. Skippers create their own accounts and register their boats, which you admit under Boats. Invite the crew under People. `stet run` prints the mail that it would send, and needs Node 22.15 or later. The server starts with no settings too, but has no harbor master until it's given those two.

Harbor masters can demote or disable each other.

    stet prove             # proves the claims
    stet test --scripts    # runs the tests, some of them in Chromium
    stet accept            # records the saved types, after they change

## What's proved
For every mutation, including any that's added later:
- When one boat's declaration or count changes, no other boat's first turn has longer to wait.
- A first turn that's new, that grows, or whose declaration is raised goes behind every other first turn. Any other keeps its place.
- No entry in the logbook is changed or removed.

For the functions that decide, which the mutations are only tested to call:
- The line can always take the count of a boat that's in it and hasn't begun unloading. Its turns then add up to exactly that count, with no more in the first than was declared.
- A smaller count or declaration, before unloading begins, shortens the wait of each first turn behind it by all the time that's saved.
- A waiting turn's wait includes the whole of each waiting turn ahead of it, and a second turn is behind every first turn.
- A turn only starts on a crane that's open and free, with no boat at the quay ahead of it, and a second turn only if no first turn is waiting.
- Only a boat's skipper can change its declaration, and only they or the crew can do anything else for it. Only an admitted boat can reserve.
- A saved phone number can be opened only for its skipper, the crew or a harbor master.

These proofs are about waits, as src/timetable.stet adds them up. That the sum is no longer than it should be, and the clock time that it becomes, are only tested, against a plain model and by hand.

## What's checked on every change
A change saves nothing if a boat's turns wouldn't add up, the crane would hold two turns, a morning that's over would change, a skipper would act for another's boat, or anyone but a harbor master would plan a morning or admit a boat.

## What's only tested
Everything on the page, including its times, totals and drawing. Also time zones, which turns are shown as missing the auction, the logbook's wording, and that a newcomer can't see the line. The tests include stale screens, people acting at once, lost replies, crashes, and a morning of 200 boats.

## Reading the code
- The rules of the line are plain functions, in src/landing.stet, morning.stet, timetable.stet and crane.stet.
- src/state.stet has the saved data and what every change has to obey, with src/fair_play.stet. src/access.stet says who may see and do what.
- The page reads src/board.stet, and writes through line.stet, quay.stet and mornings.stet. It starts in site/src/app.stet.

The page uses Stet's look, data tables, dialogs, menus, toasts, tooltips and combobox. It leaves out extra/sortable, since nobody may drag a boat up the line, and tabs, since each morning has an address and is reached by a link.

## Putting it online
Stet's pages are experimental.

For a hosting service, run `stet release --verify --target x86_64-linux-gnu` and then `stet deploy docker`, which adds a Dockerfile and out/backup. Ship everything in out/, and give it these settings. `stet doc DEPLOY BACKUPS` has the rest.
- HOST=0.0.0.0 serves other machines, and PORT is 8080 by default. HOSTS lists the names that people call it by, separated by commas, such as notes.example.com or a router's nas.lan or nas.fritz.box. The server refuses any other, apart from an address or a local name such as localhost.
- STET_BEHIND_PROXY=https says that a proxy in front of it handles TLS. With no proxy, as on a local network, set it to `none`. Passwords and cookies then travel unencrypted.
- DATA is the folder that it saves in, which has to be on a disk that lasts. After the first start, set DATA_THERE=1, so that it won't start empty if that disk is missing. Back it up with `out/backup --from FOLDER --to NEW_FOLDER`, and never with cp.
- ADMIN_EMAIL and ADMIN_PASSWORD add a harbor master. Use an address that's yours, since its mail can reset the password. If no harbor master can sign in, a new address adds another.
- SMTP is the mail relay's HOST:PORT, and SMTP_LOGIN is user:password@HOST if it needs a login. MAIL_FROM is the sender's address, and SITE_URL is where a mail's links lead.
