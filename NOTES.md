# Notes

## Rules that must always hold
1. No institution pays more than it owes.
2. Creditors of equal rank recover the same fraction, and a later rank gets nothing until the
   earlier ones are paid in full.
3. An institution that has failed stays failed, so the failed set only grows from round to round.
4. Each failure is listed once, and is contagion just when the institution would have survived with
   its debtors paying in full and nobody else selling. So a failure that takes others' sales to
   bring about is contagion, and one that its own sale is enough for is direct. That sale is the
   fewest units that would cover what it has due now, or all if none would.
5. The result is an equilibrium: those who can pay in full do, those who can't pay all that they
   have, and the price is the one that the forced sales lead to. All that an institution has and
   owes counts towards whether it can pay, but a survivor only sells for what's due now.
6. The shock that's reported to bring down the committee's bank does so, and no smaller tested one
   does.
7. No report says that the committee's bank survives a shock at or above the one that it gives as
   fatal.
8. Losses add up: to within rounding, each institution's capital after is its capital before, less
   what `--hit` took, the fall in its holdings' worth and its credit loss.
9. A larger run never saves an institution, except where rounding hides its failure.
10. With no `percent_due`, no `loan_book` and no run, every debt is due at once and nobody borrows.
11. Raising the floor never brings down an institution, unless rounding was hiding its failure.
12. A floor of 0 is the same as none, and changes nothing in the report.
13. No report is printed if the value of one of its options was ignored.

## Other rules
- A shock is a percentage off the asset's price, or off the cash and the loan books of the
  institutions that are named.
- A loan book is never sold, and counts in full towards what creditors get.
- A debt's `percent_due` of it is due now, rounded down to a cent for each debt. A run raises that
  percentage on debts that are owed outside the network, and is the same for every tested shock.
- Being due gives a debt no priority. Its creditor gets the recovery on the due part now, even from
  a failed debtor.
- A survivor that can't cover what's due by selling all its units borrows the rest from outside,
  which changes no other figure. An institution sells all its units once it's listed as failed.
- Capital is rounded down to a cent, and borrowing up.
- A shortage that rounding hides shows as a capital of 0.00, and is left out of any borrowing. That
  goes for capital before too, which is the same whatever the shock.
- The summary's line for a hidden failure takes precedence over the one for borrowing.
- The price falls in a straight line with the units sold, down to a stated fall if every unit in the
  network is sold. Every sale is made at the price that the market settles at.
- Sales never take the price below the floor, and never raise it. That goes for the lone sale in
  rule 4 too. The floor changes neither the price after the shock nor who fails in round 1, and is
  the same for every tested shock. The central bank that buys at it is in no table.
- If the shock takes the price below the floor, the price stays where the shock left it.
- A floor is from 0 to the asset's price in the file, with up to 6 decimal places. Any other is a
  wrong option. One above 0 is given on the report's first line, whether or not it's reached.
- An institution that's insolvent before any shock is a direct failure, and not an error.
- If there are several equilibria, the best one for everybody is reported. A panic that only
  fulfills itself isn't.
- The price is quoted in millionths and rounded up, and a recovery has 18 decimal places. Both are
  enough, and README.md has to give both limits. The report uses no exact fractions, and never says
  "too close to call".
- Where a large cycle magnifies rounding, the order of the institutions and debts may change a
  payment. README.md has to give that limit too.
- An institution that can pay exactly what it owes survives.
- Names are matched without regard to case or to spaces at either end. A name that's blank, is
  listed twice or has control characters is refused, and so is "(outside)", which is reserved.
- Matching doesn't ignore zero-width characters, so "Harbor" with a U+200B added is another name.
- A name is blank if it has nothing but spaces and zero-width characters. Those are the ones that
  take no column, such as U+200B or an accent with no letter, or that Unicode calls ignorable.
- A debt to oneself and an unknown field are refused. A debt of 0 is allowed, and one whose
  `creditor` is null is owed outside the network.
- Debts between the same two institutions are kept apart, and never netted.
- An institution's cash, its loan book, the total of all debts, the number of units held and their
  total worth can each be at most 10¹⁵, and the price at most 10¹². That's what the exact arithmetic
  has room for.
- Within a round, failures are listed in the file's order.
- A recovery is shown rounded down, so only a debt that's paid in full shows 100.00%. A debt of 0
  shows "-", whatever its rank recovers.
