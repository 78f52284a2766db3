# Default Cascade Equilibrium

`cascade` shows how one shock spreads through a network of fictional lenders. It iterates
proportional repayments and forced sales down to a clearing equilibrium. It reports the failures by
round, as direct or by contagion, each institution's shortfall, capital and borrowing, the payments,
the asset's price, and the smallest tested shock that brings down your own bank.

## Running it
Build it with `stet release -o out/cascade`. Then:

    out/cascade examples/lenders.json --shock 30
    out/cascade examples/lenders.json --shock 80 --hit "Birch Trust" --step 0.01

The first of those begins and ends like this ([the whole report](test/lenders-30.out)):

    Shock: 30% off the asset's price
    Asset price: 100 before, 70 after the shock, 59.5 at equilibrium
    Failures: 3 of 5 (1 direct, 2 by contagion)
    Harbor Bank survives.

    Failures by round
    Round  Institution    Cause      Asset price
        1  Alder Capital  direct       70.000000
        2  Birch Trust    contagion    59.850000
        3  Cedar Savings  contagion    59.500000
    ...
    Smallest tested shock that brings down Harbor Bank (in steps of 1%):
    42%, at which it fails by contagion in round 3

| Option | Meaning |
|-|-|
| `--shock PERCENT` | How much is taken off the asset's price. The default is 0. |
| `--hit NAME` | Takes the shock off this institution's cash and loan book instead. It may be repeated. |
| `--run PERCENT` | Makes at least this much of every debt owed outside the network due now. The default is 0. |
| `--floor PRICE` | Stops sales from taking the asset's price below this. It's from 0, the default, to the price in the file, with up to 6 decimal places. |
| `--step PERCENT` | The gap between the shocks that are tested on your bank. The default is 1. |

Giving any option but `--hit` more than once is a mistake, even with the same value.

The file may be `-`, for standard input. The exit code is 0 whoever fails, 1 for a mistake in the
network, 2 for a wrong option or a file that can't be read, 3 if output was lost, and 141 if its
reader went away.

## A run on ordinary banks
The three banks in examples/banks.json have loan books, and only 5% or 10% of their deposits are
due. Their cash covers that, so `out/cascade examples/banks.json` shows nobody selling anything
([the whole report](test/cases/banks-calm.out)):

    Shock: 0% off the asset's price
    Asset price: 100 before, 100 after the shock, 100 at equilibrium
    Failures: 0 of 3 (0 direct, 0 by contagion)
    Harbor survives.

With `--run 40`, all three have to sell. The fall in the price brings down Alder, whose default then
brings down Harbor ([the whole report](test/cases/banks-run.out)):

    Shock: 0% off the asset's price, with a run of 40%
    Asset price: 100 before, 100 after the shock, 82 at equilibrium
    Failures: 2 of 3 (0 direct, 2 by contagion)
    Harbor fails by contagion in round 3.
    ...
    Capital and funding
    Institution  Capital before  Capital after   Due now  Must borrow
    Harbor               700.00         -60.00  3,720.00            -
    Alder                500.00        -220.00  3,600.00            -
    Birch              1,000.00         460.00  3,600.00         0.00

Capital is all that an institution has, less all that it owes. "Before" is with no shock, no sales
and every debt paid. "After" is at the equilibrium, with all its units, sold or not, at that price.
A failed institution's borrowing is "-". If your bank survives but must borrow, the summary says so.

## A floor under the fire sale
`--floor` shows what happens if the central bank stands ready to buy the asset at a stated price.
The central bank is outside the network, and is in no table. With `--run 40 --floor 90`, all three
of those banks survive:

    Shock: 0% off the asset's price, with a run of 40% and a floor of 90
    Asset price: 100 before, 100 after the shock, 90 at equilibrium
    Failures: 0 of 3 (0 direct, 0 by contagion)
    Harbor survives, but must borrow 20.00.

A floor doesn't soften the shock itself, so it changes neither round 1 nor the price after the
shock. If the shock has already taken the price below the floor, it stays there: sales neither lower
it nor lift it.

## The network file
```json
{
  "own_bank": "Harbor",
  "asset": {"price": 100, "fall_if_all_sold": 20},
  "institutions": [{"name": "Harbor", "cash": 50}, {"name": "Alder", "holdings": 10}],
  "debts": [
    {"debtor": "Harbor", "amount": 400},
    {"debtor": "Alder", "amount": 200},
    {"debtor": "Alder", "creditor": "Harbor", "amount": 500, "rank": 2}
  ]
}
```
- `fall_if_all_sold` is the percentage that the price loses if every unit in the network is sold.
- `cash` and `holdings`, which are whole units of the asset, are 0 if they're left out.
- An institution may have a `loan_book`, an amount that's never sold. It's 0 if it's left out.
- A debt may have a `percent_due`, which is 100 if it's left out. That share of it, rounded down to
  a cent, is due now.
- A debt with no `creditor` is owed outside the network, for example to depositors.
- The report calls such a creditor "(outside)", so no institution may have that name.
- `rank` is 1 if it's left out. Rank 1 is paid first.
- Money and percentages have up to 2 decimal places, and the price up to 6.

## The model
An institution fails if its cash, its loan book, its holdings at the current price and all that its
debtors pay come to less than all that it owes, due or not. It then sells all its units and pays all
that it has, rank by rank, and in proportion within a rank. Being due gives a debt no priority. A
creditor gets a debt's recovery on the due part now, and on the rest later.

Until it's listed as failed, an institution sells the fewest units that, with its cash and what it
gets now, cover what it has due now. If none do, it sells them all, and a survivor borrows the rest
from outside, which changes no other figure. The price falls in a straight line with the share of
all holdings that's sold, until it meets any floor, and every sale is made at the price that
results.

Round 1 has those who can't pay at the shocked price, even with every debt to them paid. After each
round, the failed institutions' payments and everyone's sales settle, and whoever can't pay then
fails in the next. So a fire sale can cause failures in round 2 when round 1 had none. Each failure
is shown with the price at which it was judged.

A failure is direct if the institution would fail after the shock even with every debt to it paid,
at the price that its own sale alone leads to. That sale is the fewest units that would cover what's
due, or all if none would. Covering exactly is enough, and with a steep fall, selling some can raise
more than selling all. A direct failure can come after round 1. Every other failure is contagion.

The tested shocks are the multiples of the step, the `--shock` and 100%, all with the same run and
floor. A larger shock never helps anyone, so bisection skips those that your bank is sure to
survive, even without rounding, and the rest are tried in turn. That's usually just one.

## How long it takes
A network of 10,000 institutions and 210,000 debts takes a second or two. If depositors rank ahead
of other banks, and some tested shock brings down nearly all of them, it takes 2 to 7 seconds, or 5
to 20 with `--step 0.01`. It's slower if there are very many rounds.

It can also be slow if nearly all fail and owe next to nothing outside. A thousand such institutions
take under a second if they lend through a few dealers or to each other at random. They can take a
minute or more if they're strung out in a line, or if their debts are billions of times what leaks
out. Sparse debts at several ranks can now and then be slow too.

An institution with nothing to spare, whether it's your bank or another, doesn't slow the search if
the failed institutions that it relies on, directly or through others, pay each debt in whole cents.
Their recoveries needn't be round: 50 on a debt of 150 will do. But with these ties every shock may
have to be tried, if your bank's fate hangs on them, and that can take minutes:
- An institution has exactly enough, for its debts or for what it sells to cover, from payments that
  aren't whole cents. A third of 1.00 from one debtor and two thirds from another is such a tie.
- An institution is short, or has something to spare, by so little that rounding hides it.

If your bank itself has nothing to spare, such a tie anywhere in the network can do that.

## Rounding
Recoveries are kept to 18 decimal places and the price to 6, and both are rounded up, so rounding
never causes a failure. The report rounds payments and capital down to a cent, and shortfalls,
losses and borrowing up. An institution's totals are rounded just once, so its listed payments may
add up to a little less.

But rounding can hide a failure. Rounding the price can add a millionth to each unit, or 1,000 to a
billion units. A bank with a billion at 0.987654 can survive a 1% shock that would leave it 540
short.

And a gap of less than one part in 10¹⁸ of a debt goes unnoticed, which can hide the failure of an
institution with next to no capital. A large cycle of debts can magnify such a gap, and so overstate
payments. The table shows where it begins. In its chains, the first debtor is a cent short, each
owes the next a cent among its other debts, and none has anything to spare.

| The failure of | Is noticed | Is hidden |
|-|-|-|
| One that the shock leaves short by the least it can | If it owes a trillion | At a cent more |
| The second in a chain | If each owes 10 million | At a cent more |
| The third in a chain | If each owes 10,000 | At a cent more |
| One in a chain where each owes 1.00 | If it's the ninth | If it's the tenth |

In a one-off comparison with exact fractions, on 40,000 random networks of each size, none differed
with amounts from a cent to 10 million. With amounts up to a billion, 41 differed, by up to 337 on a
payment, and 4 missed a failure. Up to ten trillion, 477 differed, by up to 8 million, and 21 missed
a failure.

Where a large cycle magnifies rounding, the order of the file's institutions and debts may change a
payment. In a one-off trial, shuffling 65,000 networks changed figures in 40. What an institution
pays moved by up to 0.05 with debts of up to 100 million, and by up to 21,083.35 with debts of up to
100 billion. No failure, round, cause or fatal shock changed.

A failure that's hidden at one shock may be noticed at a smaller one. If your bank isn't listed as
failed, but a smaller tested shock brings it down, the summary says that it "fails, but rounding
hides that in these figures". The counts and the tables still leave that failure out. A shortage
that rounding hides shows as neither negative capital nor borrowing.

## What's proved
These are proved for every run that finishes, from the decoded file to the figures that the report
is written from. Reading the options, and finding whom `--hit` names, are only tested.

A reported failure is proved to be real, but a reported survival isn't, since rounding can hide a
failure. "To within rounding" means one part in 10¹⁸ of what an institution owes or is owed, which
is at most a tenth of a cent. That limits how far its own books are out of balance. It doesn't limit
how far a payment is above the exact one, which can be millions (see Rounding).

Every price below is rounded up to a millionth, even where a rule or a model is called exact.
Nothing is proved about who would fail at an unrounded price.
- The network has the file's institutions, and each of its debts, between those that it names. The
  rules below go by those debts. No institution is named "(outside)".
- A shock takes just its percentage off the price, or off the cash and loans of those who are hit.
- What an institution has due now is the sum of its debts' due parts, each rounded down to a cent. A
  run raises just those that are owed outside the network.
- No payment is more than its debt, and no institution pays more than it owes in all. What each
  owes is the sum of its debts. Rounding its totals for the report changes what it pays and loses by
  less than a cent, however many debts it has.
- Creditors of equal rank recover the same fraction, to within a cent. A later rank gets nothing
  until the earlier ones are paid in full.
- The list of failures only grows from round to round, and has nobody twice. Those on it are just
  the ones who don't end up paying in full.
- A failure is contagion just when the institution would have covered all that it owes, with its
  debtors paying in full, at the price that its own sale alone leads to.
- A failure is in round 1 only if the shock leaves the institution short before anything is sold.
  Everyone else could pay at that point: exactly if it owes less than a trillion, and otherwise to
  within rounding.
- The result is an equilibrium. Nobody who has failed could pay in full. To within rounding, they
  pay all that they have, and nobody pays more than it has. They sell all their holdings, everyone
  else sells the fewest units that cover what it has due, or all if none do, and the price is the
  one that those sales lead to.
- The price that sales lead to, at equilibrium or for a failure's cause, is the higher of the
  straight line's and the floor. But if the shock has already taken the price below the floor, it
  stays where the shock left it.
- No equilibrium has a higher price or pays more on any debt, even with recoveries in exact
  fractions. So every failure that's reported is unavoidable.
- The tested shocks are just the multiples of the step, the `--shock` and 100%. Your bank fails at
  the reported one, however the network settles. For every smaller one, or for all of them if none
  is reported, a run with that `--shock` doesn't list your bank as failed.
- Your bank is said to survive just when the `--shock` is below the smallest fatal one, or there's
  none. If it's said to fail, it does however the network settles, even where rounding hides that.
- A larger run saves nobody: whoever is listed as failed can't cover its debts after any larger run,
  however the network settles.
- Raising the floor brings down nobody: whoever is listed as failed can't cover its debts with any
  lower floor either, however the network settles.
- Capital before is the file's and capital after is the equilibrium's, both rounded down to a cent.
  Borrowing is what a survivor still lacks for what's due after selling all its units, rounded up.
  All three may leave out a shortage that's within rounding.
- Just those who have failed end with negative capital, and just the rest have a figure for
  borrowing.
- Losses add up. To within a cent and rounding, an institution's capital after is its capital
  before, less what `--hit` took, the fall in its holdings' worth and its unrounded credit loss.

The shortcut that skips ahead in a slowly draining cycle isn't proved. Its answer is checked on
every call, and is ignored if it fails. It's proved that one which passes keeps the rules above.
Likewise, the payments that let the search skip a shock are checked on every call, and it's proved
that any which pass are a way for your bank to survive in exact fractions.

The claims are on `clear`, `assess`, `tally`, `standings`, `a_larger_run_saves_nobody`,
`a_higher_floor_brings_down_nobody` and the functions that they call. Their terms are in
src/clearing_terms.stet, src/settlement.stet, src/market.stet and src/capital.stet.

## What's only tested
- How far the result is above the exact one, and the round and price at which each later failure is
  reported. Rounds, payments, sales and the price equal a plain model's on 2,300 small random
  networks, and an exact model's on 1,200 with amounts from a cent to 10 million. On 1,000 with
  amounts up to ten trillion, at most 12 may differ. The table under Rounding is tested too. With
  loan books, debts due later and runs, they equal the plain model's on 2,000 more networks, and the
  exact model's on 900. They do on as many again with a floor.
- That with no floor, or a floor of 0, the whole report is what it was before floors were added.
- That a network with no loan book, no debt due later and no run gets the report that it did before
  those were added, apart from the table of capital.
- That your bank would survive every smaller tested shock in exact fractions too. The search is
  compared with trying each shock in the exact model.
- That a survivor is nearly always found to be sure to survive, so that most shocks are skipped. That
  it always is on 1,000 networks with nothing to spare, whose payments are whole cents.
- That the iteration ends, and that the shortcut's answers pass their check, so that it ends soon
  when a cycle of debts drains slowly. That the shortcut is quick on lines, trees, networks with a
  few dealers and banks whose depositors rank first. That finding a failure's cause ends, even with
  the largest holdings.
- Decoding the JSON, refusing a bad file and accepting a good one, reading the options, refusing one
  that's repeated, and writing the report. The whole report is compared with the exact model's on
  600 random networks.

Overflow is checked at run time, and the largest amounts that a file may have are tested.
