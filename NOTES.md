# Notes

## Rules that must always hold
Who may see and do what:
- A holder sees only their own permits. Someone else's looks as if it didn't exist. Officers see every permit.
- Only a permit's holder reports its use. Not even an officer can.
- Only a permit's holder answers its notice, and only until the notice's last day ends.
- Only an officer enters or changes a permit, excuses a year, takes an excuse back, makes, changes or withdraws a finding, serves or withdraws a notice, reclaims water or reverses that. No officer does any of it to a permit that they hold themselves.
- An officer ends a request only by excusing its year, or by declining it with a reason.
- An admin is an officer who also gives out roles.

The figures:
- The safe and lapsing volumes add up exactly to the permit, and neither is negative.
- Water is lapsing just when it has gone unused for five counted years running. That's whatever exceeds the highest use in the last five, unless it has been used this year.
- A year's use is its finding if it has one, and otherwise its report. That goes for every figure, chart, preview and flag, so no report moves a figure while its year has a finding.
- An excused year neither advances nor resets the count of unused years, even if it has a finding.
- A holder who uses what the app tells them to has nothing lapsing when the year ends.
- Using more water never makes more of a permit lapse.
- The planner's figures are always those of the total in its field.

Reclaiming:
- A permit has one open notice at most, and a closed one has none.
- Water is reclaimed only once for each notice, and only after the permit's present holder has had that notice's whole time to answer.
- Water is never reclaimed more than 365 days after a notice's last day, or while one of its years is excused. Its years run from its serving up to this one. After any sale, even a sale back, they run from that sale.
- A reclaim never changes the safe volume, and never takes more than its notice named.
- A permit's volume plus what stands reclaimed from it changes only when an officer corrects the volume.
- A reclaim is reversed once at most. A permit that a reclaim closed is reopened only by reversing that reclaim.
- A sale, which changes only the holder, moves no figure. The buyer gets the permit's years, its history and any open notice. That keeps its amount and its reason, and has no answer until they give their own. They get as many days as it first gave, counted from the sale, even if its last day had passed or they've held the permit before.
- A decision about a notice or a reclaim is mailed to whoever holds the permit on that decision, and to nobody else, even if the mail is held up. The sale of a permit with an open notice is one, and its mail goes to the buyer.

The record:
- Nothing is reported or excused for a year that hasn't begun, or for one before the permit's first.
- A finding is only for one of the permit's years that has ended, and never alters a report.
- No two permits have the same number. Case, doubled or outer spaces and invisible characters don't make a number different, though O and 0, or l and 1, do.
- Every permit has a holder with an account.
- Every change to a permit, its years or its notices is in its history, with who made it and when, and no entry comes without such a change. The history is never changed.
- A holder makes at most 300 changes to one permit in a day, by UTC. Each report, request, withdrawal and answer that adds to the history is one. Officers' decisions are neither counted nor limited.
- Nobody overwrites a report, or decides about a permit, over a change that they haven't seen or been stopped for. A report goes by its figure and its note, so one that was changed and changed back is unchanged. A decision goes by the turn of the year and by every entry in the history, even one that moves no figure. It's stopped once, even if the change has reached the officer's open screen.

## Other rules that a user would notice
Years and volumes:
- Years are calendar years, and this one isn't among the last five until it ends. Years and days go by UTC. Volumes have two decimal places.
- Part of a year counts as a whole one. A permit that's granted in December has that year counted, unless it's entered from the next, which is possible only once January has come.
- A permit's first year can't be moved past a year that has a report, a finding, an excuse or a request.
- A permit has one volume, which all its years are compared with. So an increase can be lapsing at once, unless it's entered as a new permit. Water that a reversal returns can be lapsing at once too.
- Use above the volume is accepted, and saves no more than the volume. This year's is flagged "Over the permit", and an earlier year's has the plain remark "Above today's volume".

Numbers and names:
- A permit's number is made of letters from A to Z with or without accents, digits, spaces and the punctuation of a plain keyboard. A permit may keep an older number that isn't. "A-1" and "A - 1" are different numbers, and so are two whose accents are only alike, such as Ș and Ş.
- A permit's form names a holder by address and name. The register and the history show only names, so they don't tell namesakes apart.
- Inviting someone again before they've accepted replaces their name and role, with no entry in any history.

Reports and findings:
- A report is the year's total, and can be made late or corrected at any time. A total "so far" becomes the year's total when that ends, and isn't flagged, even if it was reported in March.
- A year with neither a report nor a finding counts as no use, and is flagged.
- A year needs no report to have a finding. If it has one, that's shown beside the finding, and the holder can still change it and is told that this moves no figure. Saving the same finding again changes nothing.
- This year's report can't have a finding until the year ends, so a false one each January puts off a reclaim.
- The planner answers for a total below what's reported too, and says that it's less. One that a report's form would refuse gets that form's message and no answer, and an empty field gets neither.
- A holder who has reached the day's limit is told when they can go on, and a save that changes nothing is still accepted. The count is their own, so a buyer doesn't inherit the seller's.

Excuses and requests:
- Use in an excused year saves no water, so excusing a holder's best year can hurt them.
- An officer is warned if a decision about an excuse or a finding would hurt the holder, even if the loss would only come later. The warning goes by what's on record so far, so excusing this year early also cancels whatever is used in the rest of it.
- A request changes no figure, and excusing its year for any reason settles it. One that's declined shows the officer's reason, and can be made again.
- A request's card gives the year's use by itself, the volume as today's, and what stands reclaimed, if anything does.
- If one of a drought's permits is refused, none is excused.

Decisions:
- A decision needs a reason, which the holder sees. The exceptions are entering or reopening a permit, excusing a year, and an edit that leaves the volume as it is.
- Editing a volume is a correction, and never counts as reclaimed.
- A corrected volume, a new first year and a closing send no mail.
- When Edit permit is stopped, it marks the fields that have changed, and keeps those changes. If both officers changed one field, it saves only once one of the two has been chosen.
- A permit is never deleted. A closed one keeps its number and its record, and is left out of the download and of every total but what's reclaimed. Until it's reopened, only a reversal changes it. The years for which it was closed then count like any others.

Notices and reclaims:
- A notice is for more than 0 and at most what's lapsing. It moves no figure, and time alone never ends it. None is served while this year is excused.
- While a notice is open, the volume can't be edited, even along with the holder, and no reclaim can be reversed.
- A notice's time runs even while its holder's account is disabled or their mail can't be delivered. Neither stops a reclaim.
- An answer has up to 500 characters and isn't blank. It can be changed but not taken back.
- A notice that's too old, or that has an excused year, stays open, and can be answered until its last day. The screens say why it can take nothing, in place of what it would take and when to report. They give its age first, and otherwise the earliest such year. Taking the excuse back lifts that, with no new time to answer, and so can a sale.
- The form, the history and the buyer's mail each say that a notice goes with a sale, and give its new last day. The mail doesn't say that an excused year stops the notice.
- Closing a permit ends its notice, after a warning to the officer. Reopening it doesn't revive the notice.
- A reclaim takes the lesser of the notice's amount and what's lapsing at that moment, so use that's reported after the last day still counts until then. Nothing that's reported, found or excused afterwards gives any back. Taking everything closes the permit, with a volume of 0.
- A reclaim is refused if nothing is lapsing, or while a request that was made by the end of the last day still waits, whichever year it's for and whoever held the permit. A request that's withdrawn or declined, and made again after the last day, is late. One from before notices existed is in time.
- A reversal returns the reclaim's amount to the volume, and its notice stays ended. It doesn't reopen a permit that something else closed. It's refused if the volume would pass 1,000,000,000 acre-feet, which only a correction can bring about.
- Serving is refused if the site has no mail set up. A withdrawal, a reclaim, a reversal and a sale stand, and their mail waits until it has. Mail is retried until it's sent, so it can come twice or out of order, and each says the day of its decision.
- The officers' list of notices includes those on their own permits, which another officer has to decide.
- The register marks each permit that has an open notice, whether or not anything is still lapsing.
- The register's totals follow the search and the filters. Its total reclaimed includes the closed permits that match them.
