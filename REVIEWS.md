# Reviews

## 2027-01-09, at cbdc4ea
**No bug found.**

### What was tried
- 10,000 random histories (1.46 million events of every kind, under random policies) went through
  the command. Every report matched a separate day-by-day model, and so did the journal's lines,
  whose order wasn't compared.
- About 90 odd inputs: numbers, dates, nulls, repeated and unknown fields, deep nesting, control
  characters in names, byte order marks, line endings, other encodings, and a file that's cut short
  or given twice. Also the largest amounts, on the calendar's last day.
- Through the library, stepping a day at a time with refused events in between gave the same standing
  and journal as skipping ahead.
- Eight heavy histories, six of them of about a million events. The slowest, a million trades that
  all become overdue, took 6 seconds and 1.1 GB.

### For the owner to decide
Each of these follows the rules as they're written, but could hurt. The worst come first. All were run
with the example's policy, and start on 4 January 2027: Metals forecasts copper (USD 1,000), contract
A is for 2,000, both are due on 31 March, and L1 ties 600 of A to copper. In 1 to 4,
`failures_to_suspend` is 1, and there's a second trade, tin.

1. **A suspended department can get a new hedge by lending its trade out.** Metals cancels tin on
   10 January, and is suspended until 10 April. On 1 February, reassign copper to a new department,
   Spare, link 400 more, and reassign it back. Metals is still suspended, and copper's cover has gone
   from 600 to 1,000. Only the journal shows how. Should a link made that way count?
2. **A department can hand off a failure that it sees coming.** Reassign tin to Spare and cancel it,
   both on 10 January. Spare is suspended, and Metals has no failure. The ticket asks for this, but
   any new name will do, so a department need never be suspended.
3. **A waiting link is lost by a move into a suspended department,** though the ticket says that links
   go along as they are. L2 is for 400 from 1 March, and Softs is suspended by canceling tin. Move
   copper to Softs and straight back on 1 February. On 1 March copper has 600 covered, and not 1,000.
   This is the open question in NOTES.md.
4. **An invisible character escapes a suspension.** With Metals suspended as in 1, reassign copper to
   `"Metals\u200e"`, and a link of 400 qualifies. The report drops that mark, so it lists copper
   under the suspended "Metals", and the journal says "moves from Metals to Metals". U+200B looks the
   same on screen. An earlier ticket set this limit for forecasts.
5. **A new link gets round `max_rolls`.** With a limit of 0, roll copper to contract R, and L1 breaks.
   A new link of 600 from R to copper qualifies on the same day, with no rolls counted.
6. **A shrink can give up cover and keep a link that hasn't started.** With `oldest_first`, and L2 for
   400 from 1 March, resize copper to 800 on 1 February. L1 releases 200, so cover falls to 400.

These were also seen to work as README.md or NOTES.md warns, and earlier tickets or the notes settle
them:
- An invoice of 400 with no id, entered twice, leaves 200 to pay.
- A resize to 10,000 that's corrected to 1,000 on the same day fails the forecast for good.
- Copper, paid in full on time and enlarged to 1,400 on 1 June, fails as too late.
- With `max_shrink_percent` at 100, a trade that's nine months late doesn't fail.
- A delay that's recorded before its roll loses the hedge.
