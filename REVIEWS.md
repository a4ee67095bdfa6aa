# Reviews

## 9 January 2027, at 62e7bda
Three bugs, all in what the page says. I found no wrong saved figure, lost data, leak or panic.

Each input starts with Ann's permit for 100 acre-feet from 2019, with 60 reported for each of 2019 to 2026. Olga is an officer. "The notice" is hers for 40, served on 1 March 2027, with 30 April as its last day.

### Bugs, worst first
**1. After a reclaim, a request misstates what the permit was in that year, and can accuse the holder of overuse.**
- Input: Olga serves the notice. On 2 May Ann asks for 2026 to be excused for conservation. Olga reclaims 40, and opens Requests. Ann then corrects 2026 to 90.
- Right: the permit was 100 throughout 2026, so the card shouldn't say that it was 60 that year. README.md says that the app doesn't say whether a year that has ended went over the permit, and only remarks "Above today's volume", as the permit's own table does.
- Seen: before the reclaim, "They used 60 of their 100 acre-feet that year." After it, "They used 60 of their 60 acre-feet that year", so the officer who decides reads that Ann conserved nothing. After the correction, "They used 90 of their 60 acre-feet that year."

**2. The planner answers for another total than the one in its field, and doesn't say so.**
- Input: Ann has reported 90 for 2027, and finds that it was really 70. She types 70 in the planner, and then corrects her report to 70.
- Right: 70 safe and 30 lapsing in 2028, or a word that it doesn't plan below what's reported. README.md called it proved that reporting the total that was tried gives what the planner said.
- Seen: with 70 in the field, "Safe in 2028: 90" and "Lapsing in 2028: 10", with no remark. On 1 January 2028, 70 is safe and 30 lapsing. A test in src/permits.tests expects the planner's figures, so they're deliberate, but neither the page nor NOTES.md gives that rule.

**3. When two officers sell a permit at once, the second is shown an account's id in place of the buyer.**
- Input: Olga opens Edit permit and picks Cy as the holder. Another officer gives the permit to Bo. Olga presses Save permit.
- Right: the form names Bo, as its Holder field would, since she has to choose between the two.
- Seen: "This changed to “m0668a13e0f205020e29d059fb036af7a” while you were editing", with Keep mine and Use theirs. The save is rightly stopped, and Bo's name is in the heading behind the dialog.

### For the owner to decide
Each of these follows NOTES.md, and could hurt someone. I ran each.
1. **Should a notice outlive the lapse that it was served for?** After the notice, Ann reports 100 for 2027, as she's told to, and nothing is lapsing. Nobody withdraws it.
   - On 1 August Olga excuses 2027 for drought, and reclaims 40 the same day. Ann can no longer answer, and her lawful 100 is then flagged "Over the permit".
   - Or Ann reports nothing more. On 1 January 2033 Olga reclaims 40 under the notice of 2027, with no new time to answer.
2. **Should held-up mail still go to someone who no longer holds the permit?** While mail is down, Olga serves the notice, gives the permit to Bo by mistake, and then gives it to Cy. When mail works again, all three get the amount and the reason, and are told that they have until 30 April to answer. NOTES.md allows that, but also says that mail about a notice that has changed hands goes to the new holder "and to nobody else".
3. **Should a mistaken sale be undoable?** Ann has answered, and on 2 May the notice is ready. Olga gives the permit to Bo, and straight back. The notice now has no answer, and runs to 1 July. This is the open question in NOTES.md.
4. **Should an officer be able to dispute this year's report?** On 2 May Ann reports 100 for 2027, whatever she used, and a finding is refused until the year ends. On 1 January she reports 100 for 2028. Olga's finding of 0 for 2027 is then saved, but the reclaim is refused, since nothing is lapsing. Ann can do that every year.

The owner has already settled two more, which still cost a holder water. A total "so far" from March becomes the year's total with no flag, even in the form that serves a notice. A fully used permit that's closed by mistake and reopened five years later is all lapsing.

### What I tried
- **Scenes:** sales from stale screens, to a disabled account, back to the seller, and with lost, late and offline requests. Reclaims and reversals around sales and reports. Screens left open over midnight and the new year. The edges of a notice's last day, odd numbers, invisible reasons and bad addresses for a screen. The register's totals under each filter with a closed permit, and its download with a formula and quotes.
- **The built server, with a real mail relay:** odd and international addresses, a long reason, 400 refused mails among good ones, and a sale with no mail set up and then a restart. Also a stranger, a seller after the sale, 40 races of a sale with a withdrawal, and a kill and restart.
- **Chromium, in Honolulu's time zone,** with 3,000 permits that each had a notice and a request: the register, the notices, the requests, and a drought for 2,999. The slowest was opening Requests, at under 4 seconds. I also looked at a permit at a phone's width.

## 9 January 2027, a second look, at cb84f29
Two small bugs, both on the page. I found no wrong saved figure, lost data, leak or panic. The code hasn't changed since the review above, so its bugs stand. Inputs start as they do there.

### Bugs, worst first
**1. The planner gives a wrong answer, with no warning, for a total that it can't read.**
- Input: Ann has reported nothing for 2027. She types `99.999` in the planner, or `100 ac-ft`, as the page itself writes volumes, and leaves the field.
- Right: no figures, and a word on what's wrong, as the report's form gives: "Enter a plain number such as 1.50, with at most 2 decimal places." Either total would keep all or nearly all of the permit.
- Seen: "Use has to pass 60 acre-feet to save any", with 60 safe and 40 lapsing in 2028, and the field isn't marked. `99.99` gives "That saves 39.99 acre-feet". Unlike bug 2 above, the total is more than what's reported.

**2. One change by another officer stops Edit permit twice.**
- Input: Olga opens Edit permit and types a new place of use. Another officer changes the river, and that reaches her screen. She presses Save permit, checks the marked field, and presses it again.
- Right: the second press saves. NOTES.md says that a change stops an officer's next decision once, and a holder's report in its place does just that.
- Seen: the second press is refused too, with "this has changed since you opened it", though nothing more has changed and no field is marked. The third saves. A reversal that changes the volume does the same.

Smaller things: a long link in a request runs behind the next card on Requests, and is cut off in the table of years. At 820 pixels, a tablet's width, an officer's Sign out is off the edge of the screen. Searching for "Notice open" in the register, or "No answer" in the notices, finds none of the rows that say so.

### For the owner to decide
Each of these follows NOTES.md, and could hurt someone. I ran each.
1. **Should the years for which water was wrongly taken count against it?** Ann used 100 in 2022, but a faulty meter gives a finding of 60, and Olga reclaims 40 on 1 May 2027. Ann uses all of the 60 that's left. In February 2028 she wins her appeal, so Olga withdraws the finding and reverses the reclaim. The 40 comes back already lapsing, since 2022 has dropped out, and a new notice for it is accepted that day. The reversal's preview shows the figures, but nothing excuses 2027.
2. **Should a notice run in a year that's excused?** Olga excuses 2027 for drought, and then serves the notice. No use can now save the water, and Ann reads "2027 is excused, so use this year doesn't count. Report use by April 30, 2027." She reports 100, and loses 40 on 1 May.
3. **Should a permit be enterable from next year?** NOTES.md says that one granted in December has that year counted "unless it's entered from the next", but on 20 December 2027 a first year of 2028 is refused. Entered from 2027 and unused, it's all lapsing on 1 January 2032, after four years and 12 days, and is reclaimed whole on 2 March. The officer has to remember to come back in January.
4. **Should a holder be told when safe water goes by another route than a reclaim?** With all 100 safe, Olga corrects the volume to 1, and then closes the permit. Neither sends mail. On a permit from 2024 with 60 used each year, she moves the first year to 2019. She's warned that this takes away 40 of safe water, but no reason is asked for and no mail is sent.
5. **Should a holder be warned before giving up a request that was in time?** Ann asks in March for 2026 to be excused, which holds up the reclaim. On 2 May she wants to add a detail. A request can't be edited, so she withdraws it, in one click, and asks again. Nothing says that it's now late. Olga reclaims 40, in a dialog that doesn't mention the request.
6. **Should a notice's time run for someone whose invitation has expired?** Cy is invited and given the permit, and doesn't accept within the week. He gets the notice's mail, but joining is refused and Forgot your password sends nothing, so he can't answer until an officer invites him again. Neither the permit's screen nor the form that serves the notice says that he has never signed in. The reclaim goes through. This is near to what's settled for disabled accounts.
7. **Should the history tell people apart by more than a name?** A sale between namesakes is recorded as "Changed the holder from ann to ann". Inviting Cy's address again as "Dee" changes the permit's holder to Dee, while its history still ends with the sale to Cy.

### What I tried
- **Accounts:** inviting again and withdrawing across ranks, an invited address that joins or resets its password, ADMIN_EMAIL set to a holder's address, and a demotion while a screen is open. Also a session that ends in a form, and then the same or another person signing in.
- **Scenes:** one report edited in two tabs, an edit during a reversal, typing left in a dialog across a reload or another permit, and a drought whose ticked permit is excused meanwhile. Numbers in a German browser, rivers with punctuation in the register's filter, and 60 runs of 150 random steps.
- **The built server:** races of two admins demoting each other, of two look-alike numbers, and of a withdrawn invitation with a new permit. Four reports at once up to the day's limit, and then the order of that history. A second server on the same data, and a log that's cut short, altered or missing. It refused to start on each, except on a log that was cut after a kill, where it starts without the end and logs that.
- **Chromium, with 5,000 people and 15,000 permits:** People, the register, its search, picking a holder, and one drought for all of them. Each step took under a second. I also looked at long notes on a desktop and a tablet.
