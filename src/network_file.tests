const sample: Str = embed "../test/small.json"

// Returns the complaint about the sample, once a part of it has been replaced.
fn complaint(part: Str, replacement: Str) -> Text {
  _ = parse(sample.replace(part, replacement)) catch invalid { return invalid.message }
  "accepted"
}

test "a file is read, with its defaults, whatever the case of its names" {
  parsed = parse(sample)
  expect parsed.own_bank == 1
  expect parsed.asset == Asset { price: 1.25, fall_if_all_sold: 30 }
  expect parsed.institutions == [
    Institution { name: "Alder", cash: 10.50, holdings: 4 },
    Institution { name: "Birch", cash: 0, holdings: 0 },
  ]
  expect parsed.debts == [
    Debt { debtor: 0, creditor: 1, amount: 7.25, rank: 2 },
    Debt { debtor: 1, creditor: none, amount: 3, rank: 1 },
  ]
}

test "a wrong name is refused" {
  expect complaint(`"own_bank": "Birch"`, `"own_bank": "Oak"`)
    == `own_bank: no institution is named "Oak"`
  expect complaint(`"debtor": "Birch"`, `"debtor": "Oak"`)
    == `debts[1].debtor: no institution is named "Oak"`
  expect complaint(" BIRCH", "") == `debts[0].creditor: no institution is named ""`
  expect complaint(" BIRCH", "Alder") == "debts[0]: an institution can't owe itself"
  expect complaint(`"name": "Birch"`, `"name": "alder"`)
    == `institutions[1].name: "alder" is listed twice`
  expect complaint(`"name": "Birch"`, `"name": " "`) == "institutions[1].name: can't be blank"
  expect complaint(`"name": "Birch"`, `"name": "B\nirch"`)
    == "institutions[1].name: can't have control characters"
}

// Returns the complaint about the sample, with a third institution of this name.
fn complaint_about_name(name: Str) -> Text {
  complaint(`{"name": "Birch"`, `{"name": "Birch"}, {"name": ` + json.quote(name))
}

test "each space or zero-width character is blank by itself, and fine among letters" {
  var tried = 0
  for code in 0..=0x10ffff {
    c = Char.of(u32(code)) else continue
    is_unseen = unicode.category(c).label is "Zs" | "Cf" | "Mn" | "Me"
    if not is_unseen and not unicode.is_default_ignorable(c) { continue }

    tried += 1
    for name in ["{c}", " {c} \u{200b}{c}"] {
      expect (code, complaint_about_name(name)) == (code, "institutions[2].name: can't be blank")
    }

    // A mark that changes the direction of text is refused anywhere.
    verdict = if c.is_unsafe_to_print() {
      "institutions[2].name: can't have control characters"
    } else {
      "accepted"
    }

    expect (code, complaint_about_name("O{c}ak")) == (code, verdict)
  }

  expect tried >= 6000
  expect complaint_about_name("\u{1}") == "institutions[2].name: can't have control characters"
}

test "only the report's own name for outside creditors is reserved" {
  for name in ["(outside)", "(OUTSIDE)  ", "\u{3000}(outSide)"] {
    expect complaint_about_name(name)
      == "institutions[2].name: \"{name}\" is reserved for creditors outside the network"
  }

  for name in ["Outside", "(outside) Bank", "(out side)"] {
    expect complaint_about_name(name) == "accepted"
  }
}

test "a wrong number is refused" {
  expect complaint("7.25", "-1") == "debts[0].amount: must be from 0 to 1,000,000,000,000,000"
  expect complaint("7.25", "7.255") == "debts[0].amount: must have at most 2 digits after the point"
  expect complaint(`"rank": 2`, `"rank": 0`) == "debts[0].rank: must be 1 or more"
  expect complaint("30", "101") == "asset.fall_if_all_sold: must be a percentage from 0 to 100"
  expect complaint("1.25", "1000000000000") == "accepted"
  expect complaint("1.25", "1000000000000.000001")
    == "asset.price: must be from 0 to 1,000,000,000,000"
  expect complaint("10.5", "1000000000000000.01")
    == "institutions[0].cash: must be from 0 to 1,000,000,000,000,000"
  expect complaint("7.25", "1000000000000000")
    == "the debts add up to more than 1,000,000,000,000,000"
}

test "a loan book has the same limits as cash" {
  expect parse(sample.replace("cash", "loan_book")).institutions[0]
    == Institution { name: "Alder", holdings: 4, loan_book: 10.50 }
  expect complaint(`"cash": 10.5`, `"loan_book": 1000000000000000`) == "accepted"
  expect complaint(`"cash": 10.5`, `"loan_book": ` + each("-0.01", "1000000000000000.01"))
    == "institutions[0].loan_book: must be from 0 to 1,000,000,000,000,000"
}

test "the share of a debt that's due is a percentage with up to 2 places" {
  expect parse(sample.replace("rank", "percent_due")).debts.map(debt => debt.percent_due)
    == [2, 100]
  expect complaint(`"rank": 2`, `"percent_due": ` + each("-0.01", "100.01"))
    == "debts[0].percent_due: must be a percentage from 0 to 100"
  expect complaint(`"rank": 2`, `"percent_due": 0.125`)
    == "debts[0].percent_due: must have at most 2 digits after the point"
}

test "a misspelled field and broken JSON are refused" {
  expect complaint("creditor", "lender")
    == "debts[0].lender: line 6: the name at column 25 isn't allowed here"
  expect complaint("3}", "3},") == "must be JSON, but has a syntax error at line 8, column 3"
}
