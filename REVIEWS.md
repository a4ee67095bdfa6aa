# Reviews

## 9 January 2027, at 62e7bda
Three bugs, all in what the page says. I found no wrong saved figure, lost data, leak or panic.

Each input starts with Ann's permit for 100 acre-feet from 2019, with 60 reported for each of 2019 to 2026. Olga is an officer. "The notice" is hers for 40, served on 1 March 2027, with 30 April as its last day.

### Bugs, worst first
**1. After a reclaim, a request misstates what the permit was in that year, and can accuse the holder of overuse.**
- Input: Olga serves the notice. On 2 May Ann asks for 2026 to be excused for conservation. Olga reclaims 40, and opens Requests. Ann then corrects 2026 to 90.
- Right: the permit was 100 throughout 2026, so the card shouldn't say that it was 60 that year. README.md says that the app doesn't say whether a year that has ended went over the permit, and only remarks "Above today's volume", as the permit's own table does.
- Seen: before the reclaim, "They used 60 of their 100 acre-feet that year." After it, "They used 60 of their 60 acre-feet that year", so the officer who decides reads that Ann conserved nothing. After the correction, "They used 90 of their 60 acre-feet that year."

**2. The planner answers for another total than the one in its field, and doesn't say so.**
- Input: Ann has reported 90 for 2027, and finds that it was really 70. She types 70 in the planner, and then corrects her report to 70.
- Right: 70 safe and 30 lapsing in 2028, or a word that it doesn't plan below what's reported. README.md called it proved that reporting the total that was tried gives what the planner said.
- Seen: with 70 in the field, "Safe in 2028: 90" and "Lapsing in 2028: 10", with no remark. On 1 January 2028, 70 is safe and 30 lapsing. A test in src/permits.tests expects the planner's figures, so they're deliberate, but neither the page nor NOTES.md gives that rule.

**3. When two officers sell a permit at once, the second is shown an account's id in place of the buyer.**
- Input: Olga opens Edit permit and picks Cy as the holder. Another officer gives the permit to Bo. Olga presses Save permit.
- Right: the form names Bo, as its Holder field would, since she has to choose between the two.
- Seen: "This changed to “m0668a13e0f205020e29d059fb036af7a” while you were editing", with Keep mine and Use theirs. The save is rightly stopped, and Bo's name is in the heading behind the dialog.

### For the owner to decide
Each of these follows NOTES.md, and could hurt someone. I ran each.
1. **Should a notice outlive the lapse that it was served for?** After the notice, Ann reports 100 for 2027, as she's told to, and nothing is lapsing. Nobody withdraws it.
   - On 1 August Olga excuses 2027 for drought, and reclaims 40 the same day. Ann can no longer answer, and her lawful 100 is then flagged "Over the permit".
   - Or Ann reports nothing more. On 1 January 2033 Olga reclaims 40 under the notice of 2027, with no new time to answer.
2. **Should held-up mail still go to someone who no longer holds the permit?** While mail is down, Olga serves the notice, gives the permit to Bo by mistake, and then gives it to Cy. When mail works again, all three get the amount and the reason, and are told that they have until 30 April to answer. NOTES.md allows that, but also says that mail about a notice that has changed hands goes to the new holder "and to nobody else".
3. **Should a mistaken sale be undoable?** Ann has answered, and on 2 May the notice is ready. Olga gives the permit to Bo, and straight back. The notice now has no answer, and runs to 1 July. This is the open question in NOTES.md.
4. **Should an officer be able to dispute this year's report?** On 2 May Ann reports 100 for 2027, whatever she used, and a finding is refused until the year ends. On 1 January she reports 100 for 2028. Olga's finding of 0 for 2027 is then saved, but the reclaim is refused, since nothing is lapsing. Ann can do that every year.

The owner has already settled two more, which still cost a holder water. A total "so far" from March becomes the year's total with no flag, even in the form that serves a notice. A fully used permit that's closed by mistake and reopened five years later is all lapsing.

### What I tried
- **Scenes:** sales from stale screens, to a disabled account, back to the seller, and with lost, late and offline requests. Reclaims and reversals around sales and reports. Screens left open over midnight and the new year. The edges of a notice's last day, odd numbers, invisible reasons and bad addresses for a screen. The register's totals under each filter with a closed permit, and its download with a formula and quotes.
- **The built server, with a real mail relay:** odd and international addresses, a long reason, 400 refused mails among good ones, and a sale with no mail set up and then a restart. Also a stranger, a seller after the sale, 40 races of a sale with a withdrawal, and a kill and restart.
- **Chromium, in Honolulu's time zone,** with 3,000 permits that each had a notice and a request: the register, the notices, the requests, and a drought for 2,999. The slowest was opening Requests, at under 4 seconds. I also looked at a permit at a phone's width.
