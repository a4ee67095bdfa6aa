# Notes

## Open questions
- **After a sale back, does a year count in which the holder had the notice before?** Ann has a notice in 2027, which is excused. In 2028 the permit goes to Bo and back to her. The ticket says that both limits go by the day of the sale, and that a sale back starts the time again, so today 2027 no longer stops a reclaim. She is mailed and gets the whole time again, as with a new notice. Read to the letter, "a year in which the present holder has had it" would include 2027.

## Rules that must always hold
Who may see and do what:
- A holder sees only their own permits. Someone else's looks as if it didn't exist.
- Only a permit's holder reports its use. Not even an officer can.
- Only an officer enters or changes a permit, excuses a year, takes an excuse back, makes, changes or withdraws a finding, serves or withdraws a notice, reclaims water or reverses that. Officers see every permit.
- No officer does any of that to a permit that they hold themselves.
- An officer ends a request only by excusing its year, or by declining it with a reason.
- Only a permit's holder answers its notice, and only until the notice's last day ends.
- An admin is an officer who also gives out roles.

The figures:
- The safe and lapsing volumes add up exactly to the permit, and neither is negative.
- A year's use is its finding if it has one, and otherwise its report. That goes for every figure, chart, preview and flag.
- While a year has a finding, nothing that the holder reports for it moves any figure.
- Whatever exceeds the highest use in the last five counted years is lapsing, unless it has been used this year.
- Nothing is lapsing until it has gone unused for five counted years running.
- An excused year neither advances nor resets the count of unused years, even if it has a finding.
- A holder who uses what the app tells them to has nothing lapsing when the year ends.
- Using more water never makes more of a permit lapse.
- The planner's figures are always those of the total in its field.

Reclaiming:
- A reclaim never changes the safe volume, and never takes more than its notice named.
- Water is reclaimed only once for each notice, and only after the permit's present holder has had that notice's whole time to answer.
- Water is never reclaimed under a notice while a year in which the present holder has had it is excused, or more than 365 days after its last day. Their years run from its serving, or from the latest sale, up to this one.
- A permit's volume plus what stands reclaimed from it changes only when an officer corrects the volume.
- A permit has one open notice at most, and a closed one has none.
- A reclaim is reversed once at most. A permit that a reclaim closed is reopened only by reversing that reclaim.
- A decision about a notice or a reclaim is mailed to whoever holds the permit on that decision, and to nobody else, even if the mail is held up. The sale of a permit with an open notice is one, and its mail goes to the buyer.
- Changing only the holder moves no figure, and never changes a notice's amount.

The record:
- Nothing is reported or excused for a year that hasn't begun, or for one before the permit's first.
- A finding is only for one of the permit's years that has ended, and never alters a report.
- No two permits have the same number. Case, doubled or outer spaces and invisible characters don't make a number different, though O and 0, or l and 1, do.
- Every permit has a holder with an account.
- Every change to a permit is in its history, with who made it and when. The history is never changed.
- Every entry in a permit's history comes with a change to that permit, its years or its notices.
- A holder makes at most 300 changes to one permit in a day, by UTC. Each report, request, withdrawal and answer that adds to the history is one. Officers' decisions are neither counted nor limited.
- Nobody overwrites a report that has been changed since they saw it, or decides about a permit over a change that they haven't seen or been stopped for. For a decision, that's any entry in its history, even one that moves no figure, and also the turn of the year.

## Other rules that a user would notice
Years and volumes:
- Years are calendar years, which turn at midnight UTC. Volumes are acre-feet, to two decimal places.
- This year isn't one of the last five counted years until it ends, but water that's reported for it is saved at once. What's safe today and will be lapsing when it ends is shown as "at risk".
- Use in an excused year saves no water, so excusing a holder's best year can hurt them. The officer is warned, even if the loss would only come later. The warning goes by what's on record so far, so excusing this year early also cancels whatever is used in the rest of it.
- A year with neither a report nor a finding counts as no use, and is flagged. A late report is accepted at any time.
- A total "so far" is the year's total once the year ends, and isn't flagged, even if it was reported in March.
- Part of a year counts as a whole one. A permit that's granted in December has that year counted, unless it's entered from the next.
- The planner answers for a total below what's reported too, and says that it's less. One that a report's form would refuse gets that form's message and no answer, and an empty field gets neither.
- A permit has one volume, which all its years are compared with. So an increase can be lapsing at once, unless it's entered as a new permit.

Numbers and names:
- A permit's number is made of letters from A to Z with or without accents, digits, spaces and the punctuation of a plain keyboard. One that was saved before this rule stays until an officer changes it. "A-1" and "A - 1" are different numbers, and so are two whose accents are only alike, such as Ș and Ş.
- The register and the history show only names, so they don't tell namesakes apart. Inviting someone again before they've accepted replaces their name and role, with no entry in any history.

Reports and decisions:
- A report is the year's total. This year's can be updated as the year goes on, and any year's can be corrected.
- A report that was changed and then changed back counts as unchanged for the holder's next save, which is compared with the figure and the note that they saw. For a decision it has changed, since that goes by the history.
- Use above the permit's volume is accepted. This year's is flagged "Over the permit", and an earlier year's has the plain remark "Above today's volume". It saves no more than the volume.
- A permit that changes hands takes its years and its history with it. The new holder sees all of that, and the old one none.
- A permit's first year can't be moved past a year that has a report, a finding, an excuse or a request.
- A year needs no report to have a finding. If it has one, that's shown beside the finding, and the holder can still change it and is told that this moves no figure.
- Entering, changing or withdrawing a finding is a decision, with a preview, a warning and a reason that the holder sees. Saving the same total and reason again changes nothing. A finding leaves any request for its year as it is.
- Editing a volume is a correction. It needs a reason that the holder sees, and never counts as reclaimed.
- Taking an excuse back needs a reason, which the holder sees in the history.
- A permit is never deleted. A closed one keeps its number and its record, and is left out of the download and of every total but what's reclaimed. Until it's reopened, only a reversal changes it. The years for which it was closed then count like any others.
- A holder can ask for a year to be excused. That changes no figure until an officer approves it. A request that's declined shows the officer's reason, and can be made again.
- A request's card gives the year's use by itself, the volume as today's, and what stands reclaimed, if anything does.
- A change that reaches an officer's open screen stops their next decision there once, since they may not have noticed it. Edit permit also marks the fields that have changed, and keeps those changes. If both officers changed one field, it saves only once one of the two has been chosen. It names a holder by address and name.
- A holder who has reached the day's limit is told when they can go on, and a save that changes nothing is still accepted. The count is their own, so a buyer doesn't inherit the seller's.
- A drought can be excused for many permits at once. If one of them is refused, none is excused.
- Excusing a year, for any reason, settles a request for it.

Notices and reclaims:
- Serving, withdrawing, reclaiming and reversing are decisions, and each needs a reason that the holder sees. Days go by UTC.
- A notice is for more than 0 and at most what's lapsing, and its last day is 60 to 365 days from the day that it's served. It moves no figure, and time alone never ends it. None is served while this year is excused.
- A notice that's too old, or that has an excused year, stays open, and can be answered until its last day. The screens say why it can take nothing, in place of what it would take and when to report. They give its age first, and otherwise the earliest such year. Taking the excuse back lifts that, with no new time to answer, and so can a sale.
- Closing a permit ends its notice, after a warning to the officer and with no mail. Reopening it doesn't revive the notice.
- An open notice goes with a permit that changes hands, with its amount and its reason. The form and the history say so, and the new holder is mailed. A notice that a sale ended under the earlier rule stays ended.
- The new holder gets as many days as the notice first gave, counted from the sale, even if its last day had passed or they've held the permit before. So a sale on the day of serving leaves the last day as it is. Whatever goes by the last day goes by the new one.
- A notice's time runs even while its holder's account is disabled or their mail can't be delivered. Neither stops a reclaim.
- While a notice is open, the volume can't be edited, even along with the holder, and no reclaim can be reversed.
- An answer has up to 500 characters and isn't blank. It can be changed but not taken back. After a sale it's only in the history, and the notice is unanswered until the new holder gives their own.
- A reclaim takes the lesser of the notice's amount and what's lapsing at that moment, so use that's reported after the last day still counts until then. Nothing that's reported, found or excused afterwards gives any back.
- A reclaim is refused if nothing is lapsing, or while a request that was made by the end of the last day still waits, whichever year it's for and whoever held the permit. One that's made again counts from then, and one from before notices existed is in time.
- Taking everything closes the permit, with a volume of 0.
- A reversal returns the reclaim's amount to the volume, and its notice stays ended. It doesn't reopen a permit that something else closed. It's refused if the volume would pass 1,000,000,000 acre-feet, which only a correction can bring about.
- Serving is refused if the site has no mail set up. The other three decisions and a sale stand, and their mail waits until it has. Mail is retried until it's sent, so it can come twice or out of order, and each says the day of its decision.
- The officers' list of notices includes those on their own permits, which another officer has to decide.
- The register marks each permit that has an open notice, whether or not anything is still lapsing. The download doesn't.
- The register's total reclaimed follows the search and the filters, as its other totals do, and includes the closed permits that match them.
