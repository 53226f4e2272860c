Standing on 2027-03-31
Events up to that day: 14, the last on 2027-03-31

Totals
Currency  Covered  Exposed
GBP             0  200,000
USD        70,000   50,000

Open trades
Trade   Department  Due         Currency  Covered  Exposed
copper  Metals      2027-03-31  USD        70,000        0
sugar   Softs       2027-04-15  USD             0   50,000
cocoa   Softs       2027-05-20  GBP             0  200,000

Qualifying links
Link  Trade   Contract  Starts      Amount
L2    copper  FX-2      2027-01-05  70,000

Contracts that need attention
Contract  Matures     Currency   Amount  Why
FX-3      2027-03-15  GBP       200,000  matured without a trade
FX-2      2027-04-07  USD       130,000  not linked to a trade
FX-2      2027-04-07  USD        70,000  matures soon, and its trade is unpaid

Suspended departments
Department  May link again
Softs       2027-05-30

Journal
Date        Decision
2027-01-05  link L1 qualifies for 300,000
2027-01-05  link L2 qualifies for 200,000 of the 250,000 asked for
2027-01-05  link L3 qualifies for 200,000
2027-02-10  link L2 releases 80,000 of FX-2: less of the trade is left
2027-02-20  link L3 breaks, freeing 200,000 of FX-3: the payment is too far from maturity
2027-02-20  forecast cocoa fails: it's too late
2027-03-01  forecast sugar fails: it shrank too much
2027-03-01  department Softs is suspended
2027-03-02  link L4 is turned down: the department is suspended
2027-03-31  link L1 settles 300,000 of FX-1
2027-03-31  link L2 settles 50,000 of FX-2
