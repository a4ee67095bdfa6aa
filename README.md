# Unused Water Rights

A river authority's ledger. It shows how much of each water permit is lapsing through nonuse, and how much use this year would save it.

- **Holders** see their own permits, each with a chart of its years and a planner for this one. They report their use, and can ask for a year to be excused.
- **Officers** keep the register, answer those requests, and excuse a year for one permit or a whole river. They see what that would change before they decide.
- **Admins** are officers who also give out roles. Any admin can demote or disable another.

NOTES.md has the rules, and the questions that the brief left open.

## Starting it
It's written in Stet, and needs Node 22.15 or later to develop and test.

    ADMIN_EMAIL=you@example.com ADMIN_PASSWORD=… stet run --watch

Open http://127.0.0.1:8081 and sign in. Invite a holder under People, and then enter their permit. `stet run` prints each mail instead of sending it. Holders can also join by themselves, unless share/joining.stet says otherwise, and see nothing until they're given a permit.

    stet prove              # proves the claims
    stet test --scripts     # runs the tests, and tries the built server
    stet accept             # records the saved types, after they change

Start reading at share/lapse.stet, which works out the figures. src/state.stet has the tables and their rules, and src/access.stet says who may do what. The screens are in site/src/.

## What's proved
Of the calculation, for any volume and any list of years:
- The safe and lapsing volumes add up exactly to the permit.
- Water is lapsing just when it has gone unused for five counted years running, unless use this year has saved it. With no use yet this year, that's whatever exceeds the highest use in the last five counted years.
- An excused year that has ended changes nothing, whatever was used in it.
- Using what the app asks for keeps the whole permit when the year ends, and any less doesn't.
- Using more this year never makes more lapse.

Gathering a permit's reports and excuses into that list, and showing the answer, are only tested.

Of every mutation:
- Only its holder reports on a permit or asks for an excuse.
- Only an officer changes a permit or excuses a year, and never on a permit of their own.
- Nothing is reported or excused for a year that hasn't begun, or on a closed permit.
- Every change to a permit or its years adds to its history, and the history is never changed. That the entry says the right thing is only tested.

A permit opens for its holder and for officers, and for nobody else. Its reports, excuses, requests and history can only be read once it has been opened. The permit's own details, and which years have an entry, aren't locked away like that, so that no query gives those away is only tested.

## What's checked or tested
The server checks on every change that permit numbers differ, that each holder has an account, that nothing is on record before a permit's first year, and that each private row is saved under its own permit.

Nothing about the page is proved. Tests read back its figures, tables and chart, and try screens that are out of date, people acting at once, lost replies, crashes and the turn of the year. A script runs the built server with 3,000 permits. The register is sent whole, so one that's far larger would need paging.

## Stet's parts
The page uses the starter's look, extra/data_table, and the dialog, toasts, tabs, menus, tooltips and combobox widgets. The chart is drawn by hand, since there's no part for one. The table's editable grid is left out, because each report is saved by itself, with a note and a check that nobody else has changed it.

## Putting it online
Stet's pages are experimental, and `stet doc KNOWN.pages` lists their known bugs.

For a hosting service, run `stet release --verify --target x86_64-linux-gnu` and then `stet deploy docker`, which adds a Dockerfile and out/backup. Ship everything in out/, and give it these settings. `stet doc DEPLOY BACKUPS` has the rest.
- HOST=0.0.0.0 serves other machines, and PORT is 8080 by default. HOSTS lists the names that people call it by, separated by commas, such as notes.example.com or a router's nas.lan or nas.fritz.box. The server refuses any other, apart from an address or a local name such as localhost.
- STET_BEHIND_PROXY=https says that a proxy in front of it handles TLS. With no proxy, as on a local network, set it to `none`. Passwords and cookies then travel unencrypted.
- DATA is the folder that it saves in, which has to be on a disk that lasts. After the first start, set DATA_THERE=1, so that it won't start empty if that disk is missing. Back it up with `out/backup --from FOLDER --to NEW_FOLDER`, and never with cp.
- ADMIN_EMAIL and ADMIN_PASSWORD add an admin. Use an address that's yours, since its mail can reset the password. If no admin can sign in, a new address adds another.
- SMTP is the mail relay's HOST:PORT, and SMTP_LOGIN is user:password@HOST if it needs a login. MAIL_FROM is the sender's address, and SITE_URL is where a mail's links lead.
