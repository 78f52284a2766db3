# Notes

## Rules that must always hold
1. No institution pays more than it owes.
2. Creditors of equal rank recover the same fraction, and a later rank gets nothing until the
   earlier ones are paid in full.
3. An institution that has failed stays failed, so the failed set only grows from round to round.
4. Each failure is listed once, and is contagion just when the institution would have survived with
   its debtors paying in full and nobody else selling. So a failure that takes others' sales to
   bring about is contagion, and one that its own sale is enough for is direct. That sale is the
   fewest units that would cover what it has due now, or all if none would.
5. The result is an equilibrium: those who can pay in full do, those who can't pay all that they
   have, and the price is the one that the forced sales lead to. All that an institution has and
   owes counts towards whether it can pay, but a survivor only sells for what's due now.
6. The shock that's reported to bring down the committee's bank does so, no smaller tested one does,
   and the report never says that the bank survives a shock of that size or more.
7. Losses add up: to within rounding, each institution's capital after is its capital before, less
   what `--hit` took, the fall in its holdings' worth and its credit loss.
8. A larger run never saves an institution, and a higher floor never brings one down, except where
   rounding hides a failure.
9. No report is printed if the value of one of its options was ignored.

## Other rules
- Names are matched without regard to case or to spaces at either end. But Turkish capitals don't
  match, so "İŞ BANKASI" isn't "İş Bankası", and zero-width characters count, so "Harbor" with a
  U+200B added is another name. A name is refused if it's listed twice, has control characters, or
  has nothing but spaces and zero-width characters. Those are the ones that take no column, such as
  U+200B or an accent with no letter, or that Unicode calls ignorable.
- A debt to oneself and an unknown field are refused. A debt of 0 is allowed, and one whose
  `creditor` is null is owed outside the network.
- Debts between the same two institutions are kept apart, and never netted.
- An institution's cash, its loan book, the total of all debts, the number of units held and their
  total worth can each be at most 10¹⁵, and the price at most 10¹². That's what the exact arithmetic
  has room for.
- An institution that's insolvent before any shock is a direct failure, and not an error.
- A floor above 0 is given on the report's first line, whether or not it's reached.
- Within a round, failures are listed in the file's order.
- A recovery is shown rounded down, so only a debt that's paid in full shows 100.00%. A debt of 0
  shows "-", whatever its rank recovers.
- A shortage that rounding hides shows as a capital of 0.00, before the shock as well as after it.
  The summary's line for a hidden failure takes precedence over the one for borrowing.
- The limits that README.md gives on rounding and on the file's order are accepted, and it has to go
  on giving them. The report uses no exact fractions, and never says "too close to call".
