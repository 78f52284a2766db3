# Reviews

## 2027-01-07, at 19abdb8: no bug found

### What I tried
- The 23 given cases, which pass.
- 23,000 small random networks with ranks, loan books, hits, runs and floors, against a model that I
  wrote apart from the project's, with recoveries to 40 places. Rounds, causes, every table's
  figures and the smallest fatal shock all agreed.
- 400,000 networks of up to 9 institutions, with cycles of up to ten trillion across ranks, looking
  only for a panic or a run of over 5 s. There was none.
- Files that are empty, cut short, doubled, nested, linked or in UTF-16, repeated fields, odd numbers
  and names, the edges of the options, a full disk, and the report piped back in.
- Large networks. One of 10,000 institutions and 210,000 debts took 0.6 s, or 3 s with all of them
  hit. A chain of 10,000 rounds took 12 s, and a fire sale just at its tipping point 21 s.

### For the owner to decide
README.md or NOTES.md names each of these gaps, so I don't count them as bugs. I saw each one, and
each could hurt a user. The worst is first.

1. **Should a floor above the shocked price hold?** This is the open question in NOTES.md, and it
   can decide your bank's fate. With `--shock 30 --floor 90`:

       {"own_bank": "H", "asset": {"price": 100, "fall_if_all_sold": 20},
        "institutions": [{"name": "H"}, {"name": "A", "holdings": 10}],
        "debts": [{"debtor": "A", "creditor": "H", "amount": 1000}, {"debtor": "H", "amount": 800}]}

   The report says "with a floor of 90", yet A sells at 70 and pays 700, H fails by contagion, and
   the smallest fatal shock is 21%. By the ticket's "whichever is higher", A would still fail in
   round 1, but sell at 90 and pay 900, and no shock would bring H down. The search for the fatal
   shock can go below the floor even when `--shock` doesn't.

2. **Should the report say a plain "survives" when only rounding saves the bank?** With `--shock 1`,
   this bank is 540 short at the unrounded price. The report says that it survives with a capital of
   0.00, and gives 2% as the smallest fatal shock.

       {"own_bank": "H", "asset": {"price": 0.987654, "fall_if_all_sold": 20},
        "institutions": [{"name": "H", "holdings": 1000000000}],
        "debts": [{"debtor": "H", "amount": 977778000, "percent_due": 0}]}

   A cycle can make the error as large as its debts. With no options, this gives "H survives" and
   "none, even at 100%", and H and B pay each other in full. In exact fractions both fail and pay
   each other nothing, which is what the program reports if their two debts are a cent smaller.

       {"own_bank": "H", "asset": {"price": 0, "fall_if_all_sold": 0},
        "institutions": [{"name": "H"}, {"name": "B"}, {"name": "A", "cash": 9999999.99}],
        "debts": [{"debtor": "A", "amount": 9999999.99},
                  {"debtor": "A", "creditor": "H", "amount": 0.01},
                  {"debtor": "H", "amount": 0.01},
                  {"debtor": "H", "creditor": "B", "amount": 10000000.01, "rank": 2},
                  {"debtor": "B", "creditor": "H", "amount": 10000000.01}]}

3. **Are minutes acceptable on these networks?**
   - Your bank has nothing to spare. Add H and A, with 50 in cash each, to a network of 10,000
     institutions and 210,000 debts. A owes H 100, and H, your bank, owes 100 outside. `--step 0.01`
     took 319 s. With a cent more for H it took 0.5 s, and gave the same verdict.
   - Everyone fails. 1,000 institutions have 0.01 each, and one owes 100 outside. Each lends to three
     others at random, from 100 to 1,000, and borrows the same from them. That took 77 s. In a line,
     with 100,000 each way between neighbors and the first owing 1,000 outside, it took 48 s.

4. **Should names that look the same be refused?** `"H"` and `"H\u200b"` are two institutions, so a
   report can say "H survives" above a table in which "H" fails. `"(outside)\u200b"` is accepted too.
