# Reviews

## 2027-01-09, at cbdc4ea
**No bug found.**

### What was tried
- 10,000 random histories (1.46 million events of every kind, under random policies) went through
  the command. Every report matched a separate day-by-day model, and so did the journal's lines,
  whose order wasn't compared.
- About 90 odd inputs: numbers, dates, nulls, repeated and unknown fields, deep nesting, control
  characters in names, byte order marks, line endings, other encodings, and a file that's cut short
  or given twice. Also the largest amounts, on the calendar's last day.
- Through the library, stepping a day at a time with refused events in between gave the same standing
  and journal as skipping ahead.
- Eight heavy histories, six of them of about a million events. The slowest, a million trades that
  all become overdue, took 6 seconds and 1.1 GB.

### For the owner to decide
Each of these follows the rules as they're written, but could hurt. The worst come first. All were run
with the example's policy, and start on 4 January 2027: Metals forecasts copper (USD 1,000), contract
A is for 2,000, both are due on 31 March, and L1 ties 600 of A to copper. In 1 to 4,
`failures_to_suspend` is 1, and there's a second trade, tin.

1. **A suspended department can get a new hedge by lending its trade out.** Metals cancels tin on
   10 January, and is suspended until 10 April. On 1 February, reassign copper to a new department,
   Spare, link 400 more, and reassign it back. Metals is still suspended, and copper's cover has gone
   from 600 to 1,000. Only the journal shows how. Should a link made that way count?
2. **A department can hand off a failure that it sees coming.** Reassign tin to Spare and cancel it,
   both on 10 January. Spare is suspended, and Metals has no failure. The ticket asks for this, but
   any new name will do, so a department need never be suspended.
3. **A waiting link is lost by a move into a suspended department,** though the ticket says that links
   go along as they are. L2 is for 400 from 1 March, and Softs is suspended by canceling tin. Move
   copper to Softs and straight back on 1 February. On 1 March copper has 600 covered, and not 1,000.
   This is the open question in NOTES.md.
4. **An invisible character escapes a suspension.** With Metals suspended as in 1, reassign copper to
   `"Metals\u200e"`, and a link of 400 qualifies. The report drops that mark, so it lists copper
   under the suspended "Metals", and the journal says "moves from Metals to Metals". U+200B looks the
   same on screen. An earlier ticket set this limit for forecasts.
5. **A new link gets round `max_rolls`.** With a limit of 0, roll copper to contract R, and L1 breaks.
   A new link of 600 from R to copper qualifies on the same day, with no rolls counted.
6. **A shrink can give up cover and keep a link that hasn't started.** With `oldest_first`, and L2 for
   400 from 1 March, resize copper to 800 on 1 February. L1 releases 200, so cover falls to 400.

These were also seen to work as README.md or NOTES.md warns, and earlier tickets or the notes settle
them:
- An invoice of 400 with no id, entered twice, leaves 200 to pay.
- A resize to 10,000 that's corrected to 1,000 on the same day fails the forecast for good.
- Copper, paid in full on time and enlarged to 1,400 on 1 June, fails as too late.
- With `max_shrink_percent` at 100, a trade that's nine months late doesn't fail.
- A delay that's recorded before its roll loses the hedge.

## 2027-01-09, a second review, at bac95dd
**No bug found.** This one looked where the first didn't.

### What was tried
- 12,000 random histories (684,000 events) went through the command and a new model. This time the
  order of the report's rows and of the journal's lines was compared too, except among what time
  brings on one day and among the links that one suspension breaks. The only difference is cosmetic:
  a final invoice can release one link in two lines, such as 400 and then 200.
- 11,797 of them were run again with one mistake put in, before or after `--as-of`. Each exited with
  1, named the right line and printed no report.
- 6,000 of them also went through a build from before reassignments (3935406) or before rolls
  (122f9c5). The output was the same, byte for byte, as both tickets require.
- Files reached through links, pipes and a slow writer, one replaced while in use, the example cut at
  every byte, the report piped back in, closed output, odd policies, and fields that are escaped,
  nested or written as `70.000`.
- A library caller couldn't change a book's fields or build one by hand. A copy of a book was
  independent of it, and 300,000 refused events didn't move its date.
- Eleven heavy histories, seven of about a million events: dates in reverse order, equal ids of every
  kind, all 17,576 currencies, 250,000 suspended departments and 10,000 links rolled one by one. The
  slowest took 7 seconds. The most memory was 2 GB, for 200,000 reassignments to new departments of
  trades with 50 waiting links each, which is what README.md predicts.

### For the owner to decide
These follow the written rules, and add to the six above. They start with the same copper, A and L1,
under the example's policy.

1. **A forecast that has failed once can fail for free from then on.** On the 10th of January,
   February and March, cancel copper. Each time, resize it to 1,000 the next day and link it again.
   That's three cancellations, where two failures suspend, but Metals has one failure and all three
   links qualify. A department that reuses that id is never suspended. Should a reopened forecast be
   able to fail again?
2. **A roll that's a day too late loses the bank's new contract.** With no delay recorded, roll
   copper to R on 16 April, due on 30 April. Time broke L1 that morning, so there's no R, and all
   2,000 of A has "matured without a trade", though the bank moved 600. On 15 April it works.
   README.md warns only of a delay. If the roll names L1 and a link of 400 that's still live, R is
   for 400 and not 1,000, and no line says that the roll passed L1 over. Should the report say so?
3. **A stricter policy can make a good history unreadable.** Roll copper to R on 12 April, due on
   30 April, and close out R on 1 May. That's accepted. With `max_gap_days` at 10, the roll moves
   nothing, and the command stops with "line 5: there's no contract called R", even as of 31 January.
   A policy has no dates, so tightening it means editing the past, and the message doesn't say why.
4. **A history that's empty, or cut at the end of a line, passes for a whole one.** An empty file
   gives "Totals: none" and exits with 0, as if nothing were exposed. A cut inside a line is always
   refused. Should the report give the number of events read, and the last one's date?
