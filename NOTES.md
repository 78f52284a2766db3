# Notes

## Open questions
The spec is a brief. These are the choices that most affect the answers.

- **What is a shock?** It's taken to be a percentage off the asset's price, or off the cash of
  institutions that the user names.
- **How does the price fall?** In a straight line with the units sold, down to a stated fall if
  every unit in the network is sold. Every sale is made at the price that the market settles at.
- **Is a failure by fire sale direct?** No. Only an institution that the shock would bring down
  with every debt to it paid, and nothing sold, is a direct failure. All others are contagion.
- **Is an institution that's insolvent before any shock an error?** No, it's a direct failure.
- **Which equilibrium, if there are several?** The best one for everybody, which is the one that's
  reached by iterating down from full payment. A panic that only fulfills itself isn't reported.

## Rules that must always hold
1. No institution pays more than it owes.
2. Creditors of equal rank recover the same fraction, and a later rank gets nothing until the
   earlier ones are paid in full.
3. An institution that has failed stays failed, so the failed set only grows from round to round.
4. Each failure is listed once, as direct if the shock alone causes it, and otherwise as contagion.
5. The result is an equilibrium: those who can pay in full do, those who can't pay all that they
   have, and the price is the one that the forced sales lead to.
6. The shock that's reported to bring down the committee's bank does so, and no smaller tested one
   does.
