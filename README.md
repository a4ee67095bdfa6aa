# Unused Water Rights

A river authority's ledger. It shows how much of each water permit is lapsing through nonuse, and how much use this year would save it.

- **Holders** see their own permits, each with a chart of its years and a planner for this one. They report their use, can ask for a year to be excused, and can answer a notice.
- **Officers** keep the register, answer those requests, and excuse a year for one permit or a whole river. For a year that has ended they can enter a *finding* of its use, which counts in place of the holder's report. They see what that would change before they decide. To take back lapsing water they serve a *notice*, and *reclaim* it once the holder has had 60 to 365 days to answer. A notice goes with a permit that's sold, and its time starts again for the buyer. A reclaim can be *reversed*, as after an appeal. The holder is emailed at each step.
- **Admins** are officers who also give out roles. Any admin can demote or disable another.

A notice has two limits. It can take nothing while any year from its serving up to this one is excused, so none is served in an excused year. Nor can it take anything once more than 365 days have passed since its last day. After a sale, both go by the day of the sale and the new last day. Such a notice stays open until it's withdrawn or the permit is closed.

A permit has one volume, which reclaims and corrections change, and all its years are compared with that. So the app doesn't say whether a year that has ended went over the permit, and only remarks "Above today's volume". Just this year is flagged "Over the permit", and that goes by today's volume too.

NOTES.md has the rules, and any question that's still open.

## Starting it
It's written in Stet, and needs Node 22.15 or later to develop and test.

    ADMIN_EMAIL=you@example.com ADMIN_PASSWORD=… stet run --watch

Open http://127.0.0.1:8081 and sign in. Invite a holder under People, and then enter their permit. `stet run` prints each mail instead of sending it. Holders can also join by themselves, unless share/joining.stet says otherwise, and see nothing until they're given a permit.

    stet prove              # proves the claims
    stet test --scripts     # runs the tests, and tries the built server
    stet accept             # records the saved types, after they change
    stet build && PORT=8090 PROGRAM=tmp/main slow/long_history.mjs

Start reading at share/lapse.stet, which works out the figures. src/state.stet has the tables and their rules, with those about notices in src/notice_rules.stet, and src/access.stet says who may do what. The screens are in site/src/.

## What's proved
Three limits apply to all of it:
- The proofs cover the calculation and the server, and not the page. What a screen draws, how it words it, and what it passes to the calculation or sends to the server are only tested.
- They say what happens if a change is accepted. That a valid change is accepted is only tested.
- They trust Stet's store and sign-in, and say nothing of a call that panics.

**Of the calculation,** for any volume and any list of years (share/lapse.stet and share/years.stet):
- The safe and lapsing volumes add up exactly to the permit.
- Water is lapsing just when it has gone unused for five counted years running, unless use this year has saved it. With no use yet this year, that's whatever exceeds the highest use in the last five counted years.
- An excused year that has ended changes nothing, whatever was used in it.
- Using what the app asks for keeps the whole permit when the year ends, and any less doesn't. That assumes that no year's excuse or use is changed afterward. Excusing this year cancels its use.
- Using more this year never makes more lapse.
- The year in "use the full volume in one year by the end of …" is the last safe one. Nothing lapses until it has ended, and something does then, unless a year has had full use or been excused meanwhile.

**Of what the server sends,** compared with what's saved (src/on_record.stet):
- A permit's years are all there, once each and in order, each with its own report, finding, excuse and request.
- The figures in the list, on a permit's screen and in the drought table are those of the permit that they're sent with, and go by a year's finding if it has one.
- The open notice and the total reclaimed that a permit is sent with are its own. The notice is marked as too old, or with an excused year, just when that's so. Its past notices are all there, once each, with how each ended.
- The list has each permit that the user may see, once, and no other. A permit and its history open for its holder and for officers, and for nobody else.
- A history comes 100 entries at a time. Its pages have every entry of that permit, once, and no other.

The officers' Requests and Notices screens are only tested, including their figures and previews. So are which permits the drought table offers, and which buttons someone is offered.

**Of previews, and what then happens** (src/previews.stet):
- If a holder reports the total that they tried in the planner, and nothing else happens, what it said is what's lapsing when the next year begins. That goes for a total below what they've already reported too. Reading the total from its field is only tested.
- While a year has a finding, no report for it moves a figure on the permit's screen or in the list, then or later.
- A preview has the figures that the permit has once the change is made. That covers excusing a year or taking that back, a drought, any change to a finding, and a new volume or first year.
- A reclaim takes what the notice was shown to take today. It and a reversal each leave the volume and the figures that their preview had, and close or reopen the permit just when that said so.
- A reclaim leaves as much water safe as there was, and as much at risk.
- Changing only the holder moves none of the permit's figures. An open notice keeps its amount and its reason, and gets the last day that the form names on that day.
- If a permit is sold with an open notice, and nothing else happens, a reclaim is refused for the next 60 days.
- If the preview of a decision about an excuse or a finding has no warning, it never makes more lapse in any year to come, going by the use that's on record.

**Of what a holder can learn** (src/privacy.stet):
- No reply or refusal that a holder gets depends on anyone else's permit. That covers their list, a permit, its history, the count of requests, their own name, reporting, asking, withdrawing a request and answering. A new export needs a proof of its own.

This doesn't cover mail, other people's names and addresses, how long a reply takes, or joining and signing in. That the officers' routes refuse a holder, and that an officer's change copies nothing from one permit to another, are only tested.

**Of every change that's saved,** even by code that's added later (src/state.stet):
- Only its holder reports on a permit or asks for an excuse.
- Only an officer changes a permit, excuses a year, declines a request, makes, changes or withdraws a finding, serves or ends a notice, or reverses a reclaim, and never on a permit of their own.
- An officer ends a request only by excusing its year, or by declining it with a reason that isn't blank.
- Nothing is reported, excused or asked for a year that hasn't begun, or for one before the permit's first. A finding is only for one of its years that has ended. An excused year has no request.
- A permit is never deleted, and its holder has an account. A closed one, and its years, can't be changed until it's reopened, except that a reversal returns its water. One that a reclaim closed is reopened just when that reclaim is reversed.
- A permit has one open notice at most, which is served with 60 to 365 days to answer, and not in an excused year. While it's open, the permit stays open and keeps its volume.
- Apart from a sale, nothing in an open notice changes but its holder's answer. That isn't blank, and comes by the end of the last day.
- A change of holder leaves an open notice open, with its amount and its reason and with no answer. The buyer gets as many days as it first gave, counted from the sale.
- A notice ends once, and is kept as it was. It ends in a reclaim only after its last day, and that takes no more than it named. A reclaim is reversed once at most, and not while a notice is open.
- No reclaim comes more than 365 days after its notice's last day, or while any year from its serving, or its latest sale, up to this one is excused.
- What a reclaim takes goes from the volume to the permit's total reclaimed, and a reversal moves just that back. Nothing else moves that total. Any other change of volume has a reason in the history.
- A request is dated the day that it's made, and declining it doesn't change that.
- A new permit number has only plain characters, and looks like no other permit's. What counts as plain, and as looking alike, is only tested (src/numbers.stet). Numbers that were saved before this rule aren't covered.
- Every change to a permit, its years or its notices adds to its history, with who made it and when. No entry comes without such a change, and the history is never changed. The entry's wording is only tested.
- A holder adds at most 300 entries a day to a permit's history, and nothing but those entries moves their count.

**Of today's decisions, reports and answers,** but not of any that are added later:
- A decision is refused if the permit's history has grown, or the year has turned, since the version of the permit that it's sent with. Editing a permit is a decision too.
- A report saves what was typed, and only if the saved report is the one that the holder saw.
- A finding is saved as it was typed, and is saved or withdrawn only with a reason. Neither touches a report or another year's finding.
- A notice is saved as it was typed, with a reason, for more than 0 and at most what's lapsing. An answer is saved as it was typed, and only over the notice and the answer that the holder saw. Serving, answering and withdrawing move no figure.
- A reclaim takes the lesser of its notice's amount and what's lapsing, and closes the permit just if that's everything. It's refused while a request for any of the permit's years, made by the end of the last day or before requests were dated, is waiting.
- Withdrawing, reclaiming and reversing each need a reason, and touch no year.
- Editing a permit touches no year. It asks for one mail about the permit if it passes a notice to a new holder, and otherwise for none. Who gets that mail, and what it says, are only tested. An earlier mail that's still waiting goes to whoever held the permit then.

**The compiler checks** that a permit's reports, findings, excuses, requests, notices and history are only read for its holder or an officer. It also checks that each rule in src/state.stet is proved never to refuse a change, so no refusal from one can tell of another's permit. The one exception is the rule about names, which sees no permit.

## What's checked or tested
The rules about every change are also checked as each change is saved. That only an officer sets someone else's name is checked then, and isn't proved.

Tests check that valid changes are accepted, as by taking random steps on both the server and a plain model (src/ledger.tests). Accounts, roles and the reasons that other decisions need are only tested. src/access.tests tries each route as a stranger, and compares what an outsider is sent with and without another's permit, report, finding, excuse, request, notice, answer, reclaim, reversal or change of holder. It lists the count of requests as not tested, since that has no name in it to look for. It's proved to be 0 for a holder.

The rest of the mail is only tested: who gets it, what it says, that serving is refused without it, and that it's sent after an outage and a restart. So is opening earlier releases' data, of which test/support/old_register and old_sale have small copies.

Tests read back the page's figures, tables and chart, and try screens that are out of date, people acting at once, lost replies, crashes and the turn of the year. They compare the planner with reporting whatever was typed in it, and check that each change stops Edit permit just once. Scripts run the built server with 3,000 permits, with a notice on each, 1,000 past ones on one, a sale of each and a drought for all, and with a request and a finding for every year since 1900. None of them reclaims, since that takes 60 days. One in slow/, which is run by hand, has an officer give a permit a history of 80,000 entries, which takes a few minutes. The register, the requests, the open notices and a permit's past notices are sent whole, so far larger ones would need paging.

## Stet's parts
The page uses the starter's look, extra/data_table, and the dialog, toasts, tabs, menus, tooltips and combobox widgets. The chart is drawn by hand, since there's no part for one. The table's editable grid is left out, because each report is saved by itself, with a note and a check that nobody else has changed it. A permit's history and its past notices are plain lists, since their entries are sentences and not columns.

## Putting it online
Stet's pages are experimental, and `stet doc KNOWN.pages` lists their known bugs.

For a hosting service, run `stet release --verify --target x86_64-linux-gnu` and then `stet deploy docker`, which adds a Dockerfile and out/backup. Ship everything in out/, and give it these settings. `stet doc DEPLOY BACKUPS` has the rest.
- HOST=0.0.0.0 serves other machines, and PORT is 8080 by default. HOSTS lists the names that people call it by, separated by commas, such as notes.example.com or a router's nas.lan or nas.fritz.box. The server refuses any other, apart from an address or a local name such as localhost.
- STET_BEHIND_PROXY=https says that a proxy in front of it handles TLS. With no proxy, as on a local network, set it to `none`. Passwords and cookies then travel unencrypted.
- DATA is the folder that it saves in, which has to be on a disk that lasts. After the first start, set DATA_THERE=1, so that it won't start empty if that disk is missing. Back it up with `out/backup --from FOLDER --to NEW_FOLDER`, and never with cp. Do that before each new release too, since an older one may refuse what it saves.
- ADMIN_EMAIL and ADMIN_PASSWORD add an admin. Use an address that's yours, since its mail can reset the password. If no admin can sign in, a new address adds another.
- SMTP is the mail relay's HOST:PORT, and SMTP_LOGIN is user:password@HOST if it needs a login. MAIL_FROM is the sender's address, and SITE_URL is where a mail's links lead. No notice can be served without these.
