# Unused Water Rights

This is a river authority's ledger of water permits. It shows how much of each permit is being lost through nonuse, and how much use this year would save it.

A permit lets its holder take so many acre-feet of water a year. Any part that goes unused for five years running is *lapsing*, which means that the authority can take it back. The rest is *safe*. So if a permit is for 100 acre-feet, and its highest use in the last five years was 60, then 60 is safe and 40 is lapsing. Using all 100 this year saves it as soon as that's reported. Water that's safe today, but will be lapsing when this year ends, is *at risk*.

Three kinds of people sign in:
- **Holders** see their own permits and report each year's use. They can ask for a year to be *excused* for drought or conservation, so that it isn't counted among the five.
- **Officers** enter the permits and excuse years, for one permit or for many at once. If a past year's report is wrong, they enter a *finding*, which counts in its place.
- **Admins** are officers who also give out roles. Any admin can demote or disable another.

To take lapsing water back, an officer serves a *notice*, which gives the holder 60 to 365 days to answer. After that, an officer can *reclaim* what's still lapsing, unless the notice has grown too old or one of its years is excused. A reclaim can be *reversed*, as after an appeal. The holder is emailed at each step. NOTES.md has the exact rules.

## Trying it
You need Stet, and Node 22.15 or later. Start the server from this folder:

    ADMIN_EMAIL=admin@example.com ADMIN_PASSWORD=try-the-ledger stet run

It saves in data/, and prints each mail in the terminal instead of sending it. Once it says that it's ready:

1. Open http://127.0.0.1:8080, and sign in as `admin@example.com` with the password `try-the-ledger`.
2. Under **People**, press **Invite someone**. Enter `Ann` and `ann@example.com`, and press **Invite**.
3. Under **Permits**, press **New permit**. Give it the number `A-1`, and pick Ann as its holder. Enter `Hill Farm`, `Elk Creek`, `100` acre-feet a year and `2019` as its first year, and press **Add permit**.
4. Find Ann's invitation in the terminal, and open its link. Set the password `anns-own-password`, press **Sign in with it**, and sign in as `ann@example.com`.
5. Open **Hill Farm**. All 100 acre-feet is lapsing, since a year with no report counts as no use.
6. In the table of years, press **Report** in last year's row. Enter `60`, and press **Save report**.

Ann now reads that 60 acre-feet is safe and 40 is lapsing. In 2027, her screen says:

> Use 100 acre-feet in 2027 to keep the whole permit.

If she types `75` in the planner, under "What would more use save?", it answers "That saves 15 acre-feet."

Holders can also join by themselves, unless share/joining.stet says otherwise. They see nothing until they're given a permit.

## What's proved
The proofs cover the calculation and the server, for every input. They don't cover the page. They say what happens if a change is accepted, and not that a valid one will be. They trust Stet's store and sign-in, and say nothing of a call that panics.

**The figures follow the five-year rule** (share/lapse.stet and share/years.stet). Safe and lapsing water add up exactly to the permit. Water is lapsing just when it has gone unused for five counted years running, and this year's use hasn't saved it. An excused year is skipped, and using more this year never makes more lapse. The use that a holder is asked for keeps the whole permit, and any less doesn't, so long as no year's use or excuse is then changed. The year by which a safe permit has to be used in full is the last one that would do.

**The server sends what's on record** (src/on_record.stet). The list has just the permits that the user may see. Each comes with its own figures and open notice, and a row of the drought table has its own figures too. A permit's years, past notices and history are all there, once each.

**Previews come true** (src/previews.stet). The figures that are worked out before an excuse, a drought, a finding, an edit, a reclaim or a reversal are those that the permit then has. If a holder reports the total that they tried in the planner, and nothing else happens, it was right about next year. An excuse or a finding whose preview has no warning never makes more lapse later, going by the use on record. A reclaim leaves as much water safe as there was. A sale moves no figure, and nor does a report for a year with a finding.

**A holder learns nothing of anyone else's permit** from a reply or a refusal, when they read, report, ask or answer (src/privacy.stet). This doesn't cover mail, other people's names and addresses, how long a reply takes, or joining and signing in. The compiler also checks that a permit's years, notices and history are only read for its holder or an officer.

**Every saved change keeps these rules** (src/state.stet and src/rules/). They're also checked as each change is saved, and they bind code that's added later.
- Only its holder reports on a permit, asks for an excuse or answers a notice. Only an officer decides about a permit, and never about their own. They end a request only by excusing its year or giving a reason.
- Nothing is saved for a year that the permit doesn't have, and a finding is only for one that has ended.
- A permit is never deleted, and its holder has an account. A closed one changes only by being reopened or getting water back.
- A notice gives 60 to 365 days to answer, and isn't served in an excused year. While it's open, its permit stays open and keeps its volume. A buyer gets it unanswered, with its whole time again.
- A reclaim comes in the 365 days after its notice's last day, with none of the notice's years excused, and takes no more than that named. It's reversed once at most, which returns just what it took. Any other change of volume has a reason.
- Every change to a permit is in its history, with who made it and when, and the history is never altered. A holder adds at most 300 entries to it in a day.

**Each of today's changes has claims of its own,** which one that's added later would lack. A decision is refused if the permit has changed, or the year has turned, since the version that it's sent with. A report or an answer is saved as it was typed, and only over the one that the holder saw. A notice names no more than is lapsing. A reclaim takes the lesser of that amount and what's still lapsing, and is refused while a request that was made in time is waiting.

## What's only tested
- **The page** is tested by reading back its figures, tables and chart. That includes reading the planner's total from its field, and which buttons someone is offered.
- **That valid changes are accepted** is tested by taking random steps on both the server and a plain model (src/ledger.tests).
- **The officers' screens** for requests and notices are only tested, and so is which permits the drought table offers.
- **Accounts and roles** are only tested. src/access.tests checks that the officers' routes refuse a holder, and that no decision about one permit shows to another's holder. That only an officer sets someone else's name is checked on every change.
- **Mail** is tested for who gets it, what it says, and that it's sent after an outage. The wording of the history is only tested too.
- **Permit numbers** are proved not to look like another when they're entered, but what counts as looking alike is only tested.
- **Mishaps** are tested too, such as people acting at once, lost replies and crashes. So is opening the data of earlier releases.
- **Size** is tested by scripts that run the built server with 3,000 permits and notices, and with a history of 80,000 entries. None of them reclaims, since that takes 60 days. Only the history is sent a page at a time, so far longer lists would need paging.

## Working on it
    stet prove              # proves the claims
    stet test --scripts     # runs the tests, and tries the built server
    stet accept             # records the saved types, after they change

The test of a long history takes a few minutes, so it's run by hand:

    stet build && PORT=8090 PROGRAM=tmp/main slow/long_history.mjs

Start reading at share/lapse.stet, which works out the figures. src/state.stet has the tables, src/rules/ has their rules, and src/access.stet says who may do what. The screens are in site/src/. AGENTS.md says what to keep in mind when you change any of it.

## Stet's parts
The page uses the starter's look, extra/data_table, and the dialog, toasts, tabs, menus, tooltips and combobox widgets. The chart is drawn by hand, since there's no part for one. The table's editable grid is left out, because each report is saved by itself, with a note and a check that nobody else has changed it. A permit's history and its past notices are plain lists, since their entries are sentences and not columns.

## Putting it online
Stet's support for web pages is still experimental.

For a hosting service, run `stet release --verify --target x86_64-linux-gnu` and then `stet deploy docker`, which adds a Dockerfile and out/backup. Ship everything in out/, and give it these settings.
- HOST=0.0.0.0 serves other machines, and PORT is 8080 by default. HOSTS lists the names that people call it by, separated by commas, such as notes.example.com or a router's nas.lan or nas.fritz.box. The server refuses any other, apart from an address or a local name such as localhost.
- STET_BEHIND_PROXY=https says that a proxy in front of it handles TLS. With no proxy, as on a local network, set it to `none`. Passwords and cookies then travel unencrypted.
- DATA is the folder that it saves in, which has to be on a disk that lasts. After the first start, set DATA_THERE=1, so that it won't start empty if that disk is missing. Back it up with `out/backup --from FOLDER --to NEW_FOLDER`, and never with cp. Do that before each new release too, since an older one may refuse what it saves.
- ADMIN_EMAIL and ADMIN_PASSWORD add an admin. Use an address that's yours, since its mail can reset the password. If no admin can sign in, a new address adds another.
- SMTP is the mail relay's HOST:PORT, and SMTP_LOGIN is user:password@HOST if it needs a login. MAIL_FROM is the sender's address, and SITE_URL is where a mail's links lead. No notice can be served without these.
