# Default Cascade Equilibrium

`cascade` shows how one shock spreads through a network of fictional lenders. It iterates
proportional repayments and forced sales down to a clearing equilibrium. It reports the failures by
round, as direct or by contagion, each institution's shortfall, the payments, the asset's price, and
the smallest tested shock that brings down your own bank.

## Running it
Build it with `stet release -o out/cascade`. Then:

    out/cascade examples/lenders.json --shock 30
    out/cascade examples/lenders.json --shock 80 --hit "Birch Trust" --step 0.01

The first of those begins and ends like this ([the whole report](test/lenders-30.out)):

    Shock: 30% off the asset's price
    Asset price: 100 before, 70 after the shock, 59.5 at equilibrium
    Failures: 3 of 5 (1 direct, 2 by contagion)
    Harbor Bank survives.

    Failures by round
    Round  Institution    Cause      Asset price
        1  Alder Capital  direct       70.000000
        2  Birch Trust    contagion    59.850000
        3  Cedar Savings  contagion    59.500000
    ...
    Smallest tested shock that brings down Harbor Bank (in steps of 1%):
    42%, at which it fails by contagion in round 3

| Option | Meaning |
|-|-|
| `--shock PERCENT` | How much is taken off the asset's price. The default is 0. |
| `--hit NAME` | Takes the shock off this institution's cash instead. It may be repeated. |
| `--step PERCENT` | The gap between the shocks that are tested on your bank. The default is 1. |

The file may be `-`, for standard input. The exit code is 0 whoever fails, 1 for a mistake in the
network, 2 for a wrong option or a file that can't be read, and 3 if output was lost.

## The network file
```json
{
  "own_bank": "Harbor",
  "asset": {"price": 100, "fall_if_all_sold": 20},
  "institutions": [{"name": "Harbor", "cash": 50}, {"name": "Alder", "holdings": 10}],
  "debts": [
    {"debtor": "Harbor", "amount": 400},
    {"debtor": "Alder", "amount": 200},
    {"debtor": "Alder", "creditor": "Harbor", "amount": 500, "rank": 2}
  ]
}
```
- `fall_if_all_sold` is the percentage that the price loses if every unit in the network is sold.
- `cash` and `holdings`, which are whole units of the asset, are 0 if they're left out.
- A debt with no `creditor` is owed outside the network, for example to depositors.
- `rank` is 1 if it's left out. Rank 1 is paid first.
- Money and percentages have up to 2 decimal places, and the price up to 6.

## The model
All debts fall due at once. An institution pays from its cash and what it's paid, and sells the
fewest units that cover the rest. It fails if selling them all isn't enough, and then pays all that
it has, rank by rank, and in proportion within a rank. The price falls in a straight line with the
share of all holdings that's sold, and every sale is made at the price that results.

Round 1 has the direct failures: those who can't pay at the shocked price, even with every debt to
them paid. After each round, the failed institutions' payments and everyone's sales settle, and
whoever can't pay then fails by contagion in the next. So a fire sale can cause failures in round 2
when round 1 had none. Each failure is shown with the price at which it was judged.

A larger shock never helps anyone, so the smallest fatal one is found by bisection, among the
multiples of the step, the `--shock` and 100%.

Recoveries are kept to 18 decimal places and the price to 6, and both are rounded up, so rounding
never causes a failure. But a gap of less than one part in 10¹⁸ of a debt goes unnoticed. In a cycle
of debts that are about a billion times the money that enters or leaves it, that can overstate
payments, or hide the failure of an institution with no capital at all. Payments are rounded down to
a cent in the report, so an institution's may be a few cents below its means.

A network of 10,000 institutions and 210,000 debts takes a second or two. One in which nearly all
fail and owe nothing outside is slower: about 8 seconds for 1,000 institutions.

## What's proved
These are proved for every run that finishes:
- No payment is more than its debt, and no institution pays more than it owes in all.
- Creditors of equal rank recover the same fraction, to within a cent. A later rank gets nothing
  until the earlier ones are paid in full.
- The list of failures only grows from round to round, and has nobody twice. Those on it are just
  the ones who don't end up paying in full.
- A failure is direct only if the shock alone leaves the institution short, and everyone else could
  pay at that point. At the end, nobody who has failed could pay in full, and nobody pays more than
  it has. "Could pay" and "has" allow for rounding, by one part in 10¹⁸ of what's owed. These go by
  each institution's debts as they've been grouped by rank and creditor, and the grouping is only
  tested.
- Your bank fails at the reported shock, and survives the tested shock before it. If none is
  reported, it survives the largest.

## What's only tested
- That the failed pay all that they have, that the shock and the price follow the model above, and
  that the equilibrium is the best one. These are compared with a plain model on 2,300 random
  networks, along with each failure's round, each payment and each sale.
- That your bank survives every smaller tested shock, and not just the one before.
- That the iteration ends, and ends soon when a cycle of debts drains slowly.
- Reading the file and the options, and writing the report.

Overflow is checked at run time, and the largest amounts that a file may have are tested.
