const sample: Str = embed "../test/small.json"

// Returns the complaint about the sample, once a part of it has been replaced.
fn complaint(part: Str, replacement: Str) -> Text {
  _ = parse(sample.replace(part, replacement)) catch invalid { return invalid.message }
  "accepted"
}

test "a file is read, with its defaults, whatever the case of its names" {
  parsed = parse(sample)
  expect parsed.own_bank == 1
  expect parsed.asset == Asset { price: 1.25, fall_if_all_sold: 30 }
  expect parsed.institutions == [
    Institution { name: "Alder", cash: 10.50, holdings: 4 },
    Institution { name: "Birch", cash: 0, holdings: 0 },
  ]
  expect parsed.debts == [
    Debt { debtor: 0, creditor: 1, amount: 7.25, rank: 2 },
    Debt { debtor: 1, creditor: none, amount: 3, rank: 1 },
  ]
}

test "a wrong name is refused" {
  expect complaint(`"own_bank": "Birch"`, `"own_bank": "Oak"`)
    == `own_bank: no institution is named "Oak"`
  expect complaint(`"debtor": "Birch"`, `"debtor": "Oak"`)
    == `debts[1].debtor: no institution is named "Oak"`
  expect complaint(" BIRCH", "") == `debts[0].creditor: no institution is named ""`
  expect complaint(" BIRCH", "Alder") == "debts[0]: an institution can't owe itself"
  expect complaint(`"name": "Birch"`, `"name": "alder"`)
    == `institutions[1].name: "alder" is listed twice`
  expect complaint(`"name": "Birch"`, `"name": " "`) == "institutions[1].name: can't be blank"
  expect complaint(`"name": "Birch"`, `"name": "B\nirch"`)
    == "institutions[1].name: can't have control characters"
}

test "a wrong number is refused" {
  expect complaint("7.25", "-1") == "debts[0].amount: must be from 0 to 1,000,000,000,000,000"
  expect complaint("7.25", "7.255") == "debts[0].amount: must have at most 2 digits after the point"
  expect complaint(`"rank": 2`, `"rank": 0`) == "debts[0].rank: must be 1 or more"
  expect complaint("30", "101") == "asset.fall_if_all_sold: must be a percentage from 0 to 100"
  expect complaint("1.25", "1000000000000") == "accepted"
  expect complaint("1.25", "1000000000000.000001")
    == "asset.price: must be from 0 to 1,000,000,000,000"
  expect complaint("10.5", "1000000000000000.01")
    == "institutions[0].cash: must be from 0 to 1,000,000,000,000,000"
  expect complaint("7.25", "1000000000000000")
    == "the debts add up to more than 1,000,000,000,000,000"
}

test "a misspelled field and broken JSON are refused" {
  expect complaint("creditor", "lender")
    == "debts[0].lender: line 6: the name at column 25 isn't allowed here"
  expect complaint("3}", "3},") == "must be JSON, but has a syntax error at line 8, column 3"
}
