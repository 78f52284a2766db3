# Notes

## Open questions
- **Should matching names ignore zero-width characters?** It doesn't. So "(outside)" or "Harbor"
  with a U+200B added is accepted as a different name, and looks the same in the report.

## Rules that must always hold
1. No institution pays more than it owes.
2. Creditors of equal rank recover the same fraction, and a later rank gets nothing until the
   earlier ones are paid in full.
3. An institution that has failed stays failed, so the failed set only grows from round to round.
4. Each failure is listed once, and is contagion just when the institution would have survived with
   its debtors paying in full and nobody else selling. So a failure that takes others' sales to
   bring about is contagion, and one that its own sales are enough for is direct.
5. The result is an equilibrium: those who can pay in full do, those who can't pay all that they
   have, and the price is the one that the forced sales lead to.
6. The shock that's reported to bring down the committee's bank does so, and no smaller tested one
   does.
7. No report says that the committee's bank survives a shock at or above the one that it gives as
   fatal.

## Other rules
- A shock is a percentage off the asset's price, or off the cash of the institutions that are named.
- The price falls in a straight line with the units sold, down to a stated fall if every unit in the
  network is sold. Every sale is made at the price that the market settles at.
- An institution that's insolvent before any shock is a direct failure, and not an error.
- If there are several equilibria, the best one for everybody is reported. A panic that only
  fulfills itself isn't.
- The price is quoted in millionths and rounded up, and a recovery has 18 decimal places. Both are
  enough, and README.md has to give both limits. The report uses no exact fractions, and never says
  "too close to call".
- An institution that can pay exactly what it owes survives.
- Names are matched without regard to case or to spaces at either end. A name that's blank, is
  listed twice or has control characters is refused, and so is "(outside)", which is reserved.
- A name is blank if it has nothing but spaces and zero-width characters. Those are the ones that
  take no column, such as U+200B or an accent with no letter, or that Unicode calls ignorable.
- A debt to oneself and an unknown field are refused. A debt of 0 is allowed, and one whose
  `creditor` is null is owed outside the network.
- Debts between the same two institutions are kept apart, and never netted.
- An institution's cash, the total of all debts, the number of units held and their total worth can
  each be at most 10¹⁵, and the price at most 10¹². That's what the exact arithmetic has room for.
- Within a round, failures are listed in the file's order.
- A recovery is shown rounded down, so only a debt that's paid in full shows 100.00%.
