# Reviews

## 2027-01-07, at 19abdb8: no bug found

### What I tried
- The 23 given cases, which pass.
- 23,000 small random networks with ranks, loan books, hits, runs and floors, against a model that I
  wrote apart from the project's, with recoveries to 40 places. Rounds, causes, every table's
  figures and the smallest fatal shock all agreed.
- 400,000 networks of up to 9 institutions, with cycles of up to ten trillion across ranks, looking
  only for a panic or a run of over 5 s. There was none.
- Files that are empty, cut short, doubled, nested, linked or in UTF-16, repeated fields, odd numbers
  and names, the edges of the options, a full disk, and the report piped back in.
- Large networks. One of 10,000 institutions and 210,000 debts took 0.6 s, or 3 s with all of them
  hit. A chain of 10,000 rounds took 12 s, and a fire sale just at its tipping point 21 s.

### For the owner to decide
README.md or NOTES.md names each of these gaps, so I don't count them as bugs. I saw each one, and
each could hurt a user. The worst is first.

1. **Should a floor above the shocked price hold?** This is the open question in NOTES.md, and it
   can decide your bank's fate. With `--shock 30 --floor 90`:

       {"own_bank": "H", "asset": {"price": 100, "fall_if_all_sold": 20},
        "institutions": [{"name": "H"}, {"name": "A", "holdings": 10}],
        "debts": [{"debtor": "A", "creditor": "H", "amount": 1000}, {"debtor": "H", "amount": 800}]}

   The report says "with a floor of 90", yet A sells at 70 and pays 700, H fails by contagion, and
   the smallest fatal shock is 21%. By the ticket's "whichever is higher", A would still fail in
   round 1, but sell at 90 and pay 900, and no shock would bring H down. The search for the fatal
   shock can go below the floor even when `--shock` doesn't.

2. **Should the report say a plain "survives" when only rounding saves the bank?** With `--shock 1`,
   this bank is 540 short at the unrounded price. The report says that it survives with a capital of
   0.00, and gives 2% as the smallest fatal shock.

       {"own_bank": "H", "asset": {"price": 0.987654, "fall_if_all_sold": 20},
        "institutions": [{"name": "H", "holdings": 1000000000}],
        "debts": [{"debtor": "H", "amount": 977778000, "percent_due": 0}]}

   A cycle can make the error as large as its debts. With no options, this gives "H survives" and
   "none, even at 100%", and H and B pay each other in full. In exact fractions both fail and pay
   each other nothing, which is what the program reports if their two debts are a cent smaller.

       {"own_bank": "H", "asset": {"price": 0, "fall_if_all_sold": 0},
        "institutions": [{"name": "H"}, {"name": "B"}, {"name": "A", "cash": 9999999.99}],
        "debts": [{"debtor": "A", "amount": 9999999.99},
                  {"debtor": "A", "creditor": "H", "amount": 0.01},
                  {"debtor": "H", "amount": 0.01},
                  {"debtor": "H", "creditor": "B", "amount": 10000000.01, "rank": 2},
                  {"debtor": "B", "creditor": "H", "amount": 10000000.01}]}

3. **Are minutes acceptable on these networks?**
   - Your bank has nothing to spare. Add H and A, with 50 in cash each, to a network of 10,000
     institutions and 210,000 debts. A owes H 100, and H, your bank, owes 100 outside. `--step 0.01`
     took 319 s. With a cent more for H it took 0.5 s, and gave the same verdict.
   - Everyone fails. 1,000 institutions have 0.01 each, and one owes 100 outside. Each lends to three
     others at random, from 100 to 1,000, and borrows the same from them. That took 77 s. In a line,
     with 100,000 each way between neighbors and the first owing 1,000 outside, it took 48 s.

4. **Should names that look the same be refused?** `"H"` and `"H\u200b"` are two institutions, so a
   report can say "H survives" above a table in which "H" fails. `"(outside)\u200b"` is accepted too.

## 2027-01-07, at b7df709: one bug, a slow run

### The bug: ordinary banks take minutes when their depositors rank first
This makes 10,000 banks with 210,000 debts. Each has a capital of 1,000 to 2,000 on assets of about
31,000, and ours has 6,000. Two thirds of all the debt is deposits, and the rest is at rank 2.

```python
import json, random
random.seed(1)
n, R = 10000, random.randint
deposits = [21000 - R(1000, 2000) for i in range(n)]
deposits[0] = 15000
debts = []
for i in range(n):
    for _ in range(20):
        j, amount = (i + R(1, n - 1)) % n, R(1, 1000)
        deposits[i] -= amount
        deposits[j] += amount
        debts.append({"debtor": f"b{i}", "creditor": f"b{j}", "amount": amount, "rank": 2})
debts += [{"debtor": f"b{i}", "amount": deposits[i], "percent_due": 0} for i in range(n)]
banks = [{"name": f"b{i}", "cash": 11000, "holdings": 100} for i in range(n)]
print(json.dumps({"own_bank": "b0", "asset": {"price": 100, "fall_if_all_sold": 0},
                  "institutions": banks, "debts": debts}))
```

**The right answer** is a report in seconds. README.md says that a network of this size "takes a
second or two", unless there are very many rounds, or nearly all fail "and owe next to nothing
outside". Here every bank owes at least 9,523 outside, and the run with a floor has 8 rounds. So
this isn't the gap that the last review listed, in which nobody had more than a cent of capital.

**The program took** these times, as built by `stet release`:

| Change to the file | Options | Time | Memory | Smallest fatal shock |
|-|-|-|-|-|
| None | `--step 0.01` | 534 s | 1.8 GB | 15.04% |
| `fall_if_all_sold` is 20 | `--shock 12 --floor 85` | 124 s | 575 MB | 16% |
| None | None | 59 s | 567 MB | 16% |

The second takes 3 s without its floor. With every debt at rank 1, the other two take 2 s each.
In the first and the third, the report that's waited for has no failures at all.

The answers are right, and seconds would do. A solver of my own, in floating point and without the
rounds, found 15.04% in 0.4 s. At a price of 85 it also gave the second run's 9,738 failures, and
our bank's capital of 3,816.15.

### What else I tried
- 65,000 networks of 10 to 80 institutions, in lines, trees, rings and linked cycles, with up to 30
  ranks, fire sales, runs and floors. None panicked or took 10 s. I ran each again with its
  institutions and debts shuffled, and no failure, round, cause or fatal shock changed.
- `--hit` with names that have commas, look like options, are repeated, are empty or aren't UTF-8,
  and with German, Greek, Persian and decomposed letters. None hit the wrong institution. Turkish
  capitals don't match: `--hit "İŞ BANKASI"` is refused for "İş Bankası".
- Numbers that would wrap round in 64 bits, or have separators or huge exponents, in the options
  and the file, and creditors that are empty, of the wrong type or "(outside)". All were refused.

### For the owner to decide
These widen two gaps that README.md names, so I don't count them as bugs.

1. **Should the file's order change a payment?** Shuffling changed some figures in 40 of those
   networks. What an institution pays moved by up to 0.05 with debts of up to 100 million, and by up
   to 21,083.35 with debts of up to 100 billion. README.md says that a cycle can overstate payments,
   but not that the order matters.

2. **The search can also be slow when another institution has nothing to spare.** Take the file
   above with every rank 1 and a fall of 20, and add three institutions. A has 50 in cash and owes
   Z 100. Z has a million units and owes 100,000,050 outside. H, our bank, has 100 units and owes
   9,200 outside, so it has 800 to spare unless Z fails and sells. Neither outside debt is due.
   `--hit H --step 0.01` took 37 s, and 0.2 s with a cent more for Z. README.md warns only of your
   own bank having nothing to spare.
