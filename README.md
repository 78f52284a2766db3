# Default Cascade Equilibrium

`cascade` shows a bank's risk committee how one shock could spread through its counterparties. You
describe some made-up lenders, their debts to one another, and their holdings of an asset whose
price falls when it's sold. The command works out the payments and the price at which that network
settles. It reports who fails in each round, whether each failure is direct or caused by contagion,
how much each institution is short, and the smallest tested shock that brings down your own bank.

## The network file
A network is a JSON file. This one, examples/banks.json, has three banks that owe their depositors,
and one of them also owes another.

```json
{
  "own_bank": "Harbor",
  "asset": {"price": 100, "fall_if_all_sold": 20},
  "institutions": [
    {"name": "Harbor", "cash": 1000, "holdings": 30, "loan_book": 5500},
    {"name": "Alder", "cash": 1000, "holdings": 40, "loan_book": 5000},
    {"name": "Birch", "cash": 2000, "holdings": 30, "loan_book": 5000}
  ],
  "debts": [
    {"debtor": "Harbor", "amount": 9300, "percent_due": 5},
    {"debtor": "Alder", "amount": 9000, "percent_due": 5},
    {"debtor": "Alder", "creditor": "Harbor", "amount": 500, "rank": 2, "percent_due": 0},
    {"debtor": "Birch", "amount": 9000, "percent_due": 10}
  ]
}
```

- `own_bank` names your bank.
- The `asset` has a `price`, and `fall_if_all_sold` is the percentage that the price loses if every
  unit in the network is sold.
- An institution may have `cash`, `holdings`, which are whole units of the asset, and a `loan_book`,
  which is an amount that's never sold. Each is 0 if it's left out.
- A debt with no `creditor` is owed outside the network, for example to depositors. The report calls
  such a creditor "(outside)", so no institution may have that name.
- A debt's `rank` is 1 if it's left out, and rank 1 is paid first.
- A debt's `percent_due` is 100 if it's left out. That share of it, rounded down to a cent, is due
  now.
- Money and percentages have up to 2 decimal places, and the price has up to 6.

NOTES.md says how names are matched, and how large the amounts may be.

## Running it
These commands build the program, and ask what happens if depositors call in 40% of their money:

    stet release -o out/cascade
    out/cascade examples/banks.json --run 40

All three banks have to sell. The fall in the price brings down Alder, whose default then brings
down Harbor:

    Shock: 0% off the asset's price, with a run of 40%
    Asset price: 100 before, 100 after the shock, 82 at equilibrium
    Failures: 2 of 3 (0 direct, 2 by contagion)
    Harbor fails by contagion in round 3.

    Failures by round
    Round  Institution  Cause      Asset price
        2  Alder        contagion    83.600000
        3  Harbor       contagion    82.000000

    Shortfalls
    Institution      Owes      Pays  Shortfall  Credit loss  Units sold
    Harbor       9,300.00  9,240.00      60.00       220.00          30
    Alder        9,500.00  9,280.00     220.00         0.00          40
    Birch        9,000.00  9,000.00       0.00         0.00          20

    Capital and funding
    Institution  Capital before  Capital after   Due now  Must borrow
    Harbor               700.00         -60.00  3,720.00            -
    Alder                500.00        -220.00  3,600.00            -
    Birch              1,000.00         460.00  3,600.00         0.00

    Payments by failed institutions (all others pay in full)
    Debtor  Creditor   Rank      Owed      Paid  Recovery
    Harbor  (outside)     1  9,300.00  9,240.00    99.35%
    Alder   (outside)     1  9,000.00  9,000.00   100.00%
    Alder   Harbor        2    500.00    280.00    56.00%

    Smallest tested shock that brings down Harbor (in steps of 1%):
    0%, at which it fails by contagion in round 3

Capital is all that an institution has, less all that it owes. "Before" is with no shock, no sales
and every debt paid. "After" is at the equilibrium, with all its units, sold or not, at that price.
A failed institution's borrowing is shown as "-". The last line says 0% because this run brings
down Harbor with no shock at all.

| Option | Meaning |
|-|-|
| `--shock PERCENT` | Takes this much off the asset's price. The default is 0. |
| `--hit NAME` | Takes the shock off this institution's cash and loan book instead. It may be repeated. |
| `--run PERCENT` | Makes at least this much of every debt owed outside the network due now. The default is 0. |
| `--floor PRICE` | Stops sales from taking the asset's price below this. It must be from 0, which is the default, to the price in the file, with up to 6 decimal places. |
| `--step PERCENT` | Sets the gap between the shocks that are tested on your bank. The default is 1. |

For example, these try a fall in the price, a loss at one lender, and the same run with a floor:

    out/cascade examples/lenders.json --shock 30
    out/cascade examples/lenders.json --shock 80 --hit "Birch Trust" --step 0.01
    out/cascade examples/banks.json --run 40 --floor 90

In the last of those nobody fails, and the summary says "Harbor survives, but must borrow 20.00."

Giving any option but `--hit` more than once is a mistake, even with the same value. The file may be
`-`, for standard input. The exit code is 0 whoever fails, 1 for a mistake in the network, 2 for a
wrong option or a file that can't be read, 3 if output was lost, and 141 if its reader went away.

## How a network settles
**Failure.** An institution fails if its cash, its loan book, its holdings at the current price and
all that its debtors pay come to less than all that it owes, due or not. Having exactly enough is
surviving. One that fails sells all its units and pays all that it has, rank by rank, and in
proportion within a rank. Being due gives a debt no priority. A creditor gets a debt's recovery on
the due part now, and on the rest later.

**Sales.** Until it's listed as failed, an institution sells the fewest units that, with its cash
and what it gets now, cover what it has due now. If none do, it sells them all, and a survivor
borrows the rest from outside, which changes no other figure. The price falls in a straight line
with the share of all holdings that's sold, and every sale is made at the price that results.

**The floor.** With `--floor`, a central bank stands ready to buy the asset, so no sales take the
price below that figure. The central bank is outside the network, and is in no table. A floor
doesn't soften the shock itself, so it changes neither round 1 nor the price after the shock. If the
shock has already taken the price below the floor, sales neither lower it nor lift it.

**Rounds.** Round 1 has those who can't pay at the shocked price, even with every debt to them paid.
After each round, the failed institutions' payments and everyone's sales settle, and whoever can't
pay then fails in the next. So a fire sale can cause failures in round 2 when round 1 had none. Each
failure is shown with the price at which it was judged. If the network could settle in several ways,
the best one for everybody is reported, and a panic that only fulfills itself isn't.

**Causes.** A failure is direct if the institution would fail after the shock even with every debt
to it paid, at the price that its own sale alone leads to, under any floor. That sale is the fewest
units that would cover what's due, or all if none would. A direct failure can come after round 1.
Every other failure is contagion.

**Tested shocks.** Your bank is tested against the multiples of the step, the `--shock` and 100%,
all with the same run and floor.

## What's proved
The compiler proves these guarantees for every report, from the decoded file to the figures that the
report is written from. They take the price as it's quoted, rounded up to a millionth. "To within
rounding" means one part in 10¹⁸ of what an institution owes or is owed, which is at most a tenth of
a cent.

1. **Creditors are treated fairly.** No institution pays more than it owes. Creditors of equal rank
   recover the same fraction, to within a cent, and a later rank gets nothing until the earlier ones
   are paid in full.
2. **Each failure is listed once, with the right cause.** The list only grows from round to round,
   and has just those who don't end up paying in full. Each is direct or contagion as defined above.
3. **The result is an equilibrium.** To within rounding, those who have failed pay all that they
   have, and nobody pays more than it has. The price is the one that the forced sales lead to, and
   each institution's losses add up to its fall in capital, to within a cent and rounding.
4. **Every reported failure is unavoidable.** No equilibrium has a higher price or pays more on any
   debt, even with recoveries in exact fractions. A listed institution would also fail with a larger
   run or a lower floor.
5. **The fatal shock is the smallest tested one.** Your bank fails at that shock however the network
   settles, and no smaller tested shock lists it as failed. The report says that it survives just
   when the `--shock` is below the fatal one, or there is none.

A reported survival is not proved, since rounding can hide a failure. Nor is it proved how far a
payment is above the exact one, or who would fail at an unrounded price. See Rounding, below.

## What's only tested
- Reading the options and the JSON, finding whom `--hit` names, refusing a bad file and writing the
  report are only tested. So are the largest amounts, and overflow is checked as the program runs.
- How close the figures are to exact ones is only tested, and so are the round and the price of each
  failure after round 1. On thousands of random networks, with amounts up to 10 million, the results
  equal those of a model that uses exact fractions. Smaller ones are compared with a second, plainer
  model too.
- That your bank would survive every smaller tested shock in exact fractions is only tested, by
  trying each shock in the exact model.
- That the program finishes, and how long it takes, are only tested.

Two parts that save time aren't proved, but their answers are checked on every call, and ignored if
they fail. One skips ahead when a cycle of debts drains slowly, and the other lets the search skip
shocks that your bank survives. It's proved that an answer which passes keeps the guarantees above.

## Rounding
Recoveries are kept to 18 decimal places and the price to 6, and both are rounded up, so rounding
never causes a failure. The report rounds payments and capital down to a cent, and shortfalls,
losses and borrowing up. An institution's totals are rounded just once, so its listed payments may
add up to a little less.

But rounding can hide a failure. Rounding the price can add a millionth to each unit, or 1,000 to a
billion units. A bank with a billion at 0.987654 can survive a 1% shock that would leave it 540
short.

And a gap of less than one part in 10¹⁸ of a debt goes unnoticed, which can hide the failure of an
institution with next to no capital. A large cycle of debts can magnify such a gap, and so overstate
payments. The table shows where it begins. In its chains, the first debtor is a cent short, each
owes the next a cent among its other debts, and none has anything to spare.

| The failure of | Is noticed | Is hidden |
|-|-|-|
| One that the shock leaves short by the least it can | If it owes a trillion | At a cent more |
| The second in a chain | If each owes 10 million | At a cent more |
| The third in a chain | If each owes 10,000 | At a cent more |
| One in a chain where each owes 1.00 | If it's the ninth | If it's the tenth |

In a one-off comparison with exact fractions, on 40,000 random networks of each size, none differed
with amounts from a cent to 10 million. With amounts up to a billion, 41 differed, by up to 337 on a
payment, and 4 missed a failure. Up to ten trillion, 478 differed, by up to 8 million, and 21 missed
a failure.

Where a large cycle magnifies rounding, the order of the file's institutions and debts may change a
payment.

A failure that's hidden at one shock may be noticed at a smaller one. If your bank isn't listed as
failed, but a smaller tested shock brings it down, the summary says that it "fails, but rounding
hides that in these figures". The counts and the tables still leave that failure out. A shortage
that rounding hides shows as neither negative capital nor borrowing.

## How long it takes
A network of 10,000 institutions and 210,000 debts takes a second or two. If depositors rank ahead
of other banks, and some tested shock brings down nearly all of them, it takes 2 to 7 seconds, or 5
to 20 with `--step 0.01`. It's slower if there are very many rounds.

It can also be slow if nearly all fail and owe next to nothing outside. A thousand such institutions
take under a second if they lend through a few dealers or to each other at random. They can take a
minute or more if they're strung out in a line, or if their debts are billions of times what leaks
out. Sparse debts at several ranks can now and then be slow too.

An institution with nothing to spare, whether it's your bank or another, doesn't slow the search if
the failed institutions that it relies on, directly or through others, pay each debt in whole cents.
Their recoveries needn't be round: 50 on a debt of 150 will do. But with these ties every shock may
have to be tried, if your bank's fate hangs on them, and that can take minutes:
- An institution has exactly enough, for its debts or for what it sells to cover, from payments that
  aren't whole cents. A third of 1.00 from one debtor and two thirds from another is such a tie.
- An institution is short, or has something to spare, by so little that rounding hides it.

If your bank itself has nothing to spare, such a tie anywhere in the network can do that.

## Working on the code
Start at `assess` in src/breaking_point.stet, which searches the tested shocks, and `clear` in
src/clearing.stet, which runs the rounds. The two parts that save time begin in src/shortcut.stet
and src/sure_survival.stet. `stet prove --list-claims` lists all that's proved, and .ci/run has the
commands that check a change. NOTES.md has the rules that a change must keep.
