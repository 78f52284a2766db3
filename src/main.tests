// These tests run the real main on a simulated machine.
import random
import server/scenarios { CommandResult, run_command, start_command }
import ./amounts { Percentage }
import ./report_model
import ./samples { Features, random_network, wide_network, wide_shock }

const lenders: Str = embed "../examples/lenders.json"
const banks: Str = embed "../examples/banks.json"
const lenders_at_30: Str = embed "../test/lenders-30.out"
const cases = embed "../test/cases/"

fn with_tool(scene: fn()) {
  scenarios.run(main, autostart: false, files: [("lenders.json", lenders)], scene)
}

fn case_file(name: Str) -> Text {
  (_, contents) = cases.first_where(file => file.0 == name) else panic("no such case")
  contents.utf8_lossy()
}

// Expects the report in NAME.out. The network is NAME.json, or examples/banks.json if the name
// begins with "banks-".
fn expect_case(name: Str, options: Str) {
  input: Text = if name.starts_with("banks-") { banks } else { case_file("{name}.json") }
  with_tool(() => {
    expect run_command("- {options}", input: input)
      == CommandResult { stdout: case_file("{name}.out") }
  })
}

fn expect_refusal(exit_code: u8, complaint: Str, command: Str, input: Str = "") {
  with_tool(() => {
    expect run_command(command, input: input)
      == CommandResult { exit_code, stderr: "cascade: {complaint}\n" }
  })
}

fn single_spaced(report: Str) -> List<Text> {
  report.lines().map(line => line.words().list().join(" "))
}

// The whole report

test "the whole report, from a file or from standard input" with scenarios {
  with_tool(() => {
    expect run_command("lenders.json --shock 30") == CommandResult { stdout: lenders_at_30 }
    expect run_command("- --shock 30", input: lenders) == CommandResult { stdout: lenders_at_30 }
  })
}

test "the whole report on a random network is the one that the exact model expects" with scenarios {
  features = each(Features.all)
  with_tool(
    () => for seed in 0..200 {
      var rng = random.new(u64(seed))
      drawn = features.add_to_network(wide_network(edit rng, 7), edit rng)
      own_bank = rng.below(drawn.institutions.size)
      network = Network(drawn.asset, drawn.institutions, drawn.debts, own_bank)
      step: Percent = Percentage.units(1000 + rng.below(9001))

      var scenario = features.add_to_scenario(wide_shock(edit rng, network), network, edit rng)
      var command = "- --shock {scenario.shock} --step {step}"
      if features.is_ordinary { command.add(" --run {scenario.run}") }
      if features.has_floor { command.add(" --floor {scenario.floor}") }

      // With no --hit, the shock is to the price.
      if scenario.target == :cash_and_loans([]) { scenario.target = :price }
      if scenario.target is :cash_and_loans(hit) {
        for who in hit { command.add(" --hit \"{report_model.name(who)}\"") }
      }

      run = run_command(command, input: report_model.file(network))
      expect (seed, run.exit_code, run.stderr) == (seed, 0, "")
      expect (seed, single_spaced(run.stdout))
        == (seed, report_model.report(network, scenario, step).lines().map(line => Text(line)))
    }
  )
}

test "the report says so if nothing fails" with scenarios {
  with_tool(() => {
    report = run_command("lenders.json").stdout
    expect report.contains("Failures: 0 of 5 (0 direct, 0 by contagion)\nHarbor Bank survives.\n")
    expect report.contains("\nNo institution fails.\n")
    expect report.contains("\nEvery debt is paid in full.\n")
  })
}

// Failures and payments

test "a failure is only reported as contagion if it takes somebody else" with scenarios {
  (name, options) = each(
    ("own-sales", "--shock 10"),
    ("exact-cover", "--shock 0"),
    ("steep-fall", "--shock 0"),
    ("unpaid-and-selling", "--shock 50 --hit Alder"),
    ("own-sale-in-run", "--run 47.5"),
    ("floor-and-cause", "--shock 50 --hit Alder --floor 80"),
  )

  expect_case(name, options)
}

test "each debt has its own payment, even in a cycle, and one of 0 no recovery" with scenarios {
  (name, options) = each(
    ("two-debts-to-one", "--shock 55.5 --step 30"),
    ("leaky-cycle", ""),
    ("depositors-first", "--shock 12 --floor 85 --step 0.1"),
    ("debts-of-0", ""),
  )

  expect_case(name, options)
}

test "a recovery reads as a loss just when some of the debt is unpaid" with scenarios {
  with_tool(() => {
    var debts_of_0 = 0
    for seed in 0..100 {
      var rng = random.new(u64(seed))
      run = run_command("- --shock 50", input: report_model.file(random_network(edit rng)))
      (_, some(rest)) = run.stdout.cut_text("Recovery\n") else continue
      for row in rest.cut_text("\n\n").0.lines() {
        [.., owed, paid, recovery] = row.words().list() else panic("a row has six columns")
        reads_as_loss = recovery != "-" and recovery != "100.00%"
        expect (seed, row, reads_as_loss) == (seed, row, paid != owed)
        if owed == "0.00" { debts_of_0 += 1 }
      }
    }

    expect debts_of_0 >= 10
  })
}

// Sales, borrowing and the price

test "a survivor sells only for what's due, and borrows what it still lacks" with scenarios {
  (name, options) = each(
    ("banks-calm", ""),
    ("banks-run", "--run 40"),
    ("must-borrow", "--shock 40"),
    ("parts-of-a-cent", "--run 33.33"),
  )

  expect_case(name, options)
}

test "a floor stops the fire sale, and is shown if it's above 0, reached or not" with scenarios {
  (name, options) = each(
    ("banks-floor-saves", "--shock 1 --hit Alder --run 40 --floor 90"),
    ("banks-floor-unreached", "--run 20 --floor 60.5"),
    ("banks-floor-at-price", "--shock 10 --hit Alder --run 40 --floor 100"),
    ("floor-too-low", "--shock 10 --floor 75"),
    ("floor-above-shock", "--shock 30 --floor 90"),
    ("own-sales", "--shock 10 --floor 0"),
  )

  expect_case(name, options)
}

test "a floor above the shocked price is shown as given, and lifts nothing" with scenarios {
  with_tool(() => {
    report = run_command("lenders.json --shock 30 --floor 90").stdout
    expect report.lines()[..2] == [
      "Shock: 30% off the asset's price, with a floor of 90",
      "Asset price: 100 before, 70 after the shock, 70 at equilibrium",
    ]
    expect report.lines()[1..]
      == run_command("lenders.json --shock 30 --floor 70").stdout.lines()[1..]
  })
}

// Whom the shock hits

test "--hit takes loans as well as cash, and may be repeated, even with one name" with scenarios {
  (name, options) = each(
    ("hit-on-loans", "--shock 20 --hit Alder"),
    ("repeated-hit", "--hit Alder --shock 50 --hit Birch --hit Alder"),
  )

  expect_case(name, options)
}

test "--hit takes the shock off the named institutions' cash" with scenarios {
  with_tool(() => {
    hits = `--hit "birch trust" --hit "Dune Mutual" --hit "Birch Trust"`
    expect run_command("lenders.json --shock 80 {hits}").stdout.lines()[..4] == [
      "Shock: 80% off the cash of Birch Trust, Dune Mutual",
      "Asset price: 100 before, 100 after the shock, 81 at equilibrium",
      "Failures: 3 of 5 (2 direct, 1 by contagion)",
      "Harbor Bank survives.",
    ]
  })
}

// The committee's bank and its smallest fatal shock

test "a bank survives until a tested shock takes more than it has to spare" with scenarios {
  (name, options) = each(
    ("nothing-to-spare", "--step 0.01"),
    ("tie-in-thirds", "--shock 30 --step 0.5"),
    ("floor-exact-cover", "--shock 50 --hit Harbor --floor 1100.123456 --step 0.5"),
    ("fatal-only-at-100", "--step 30"),
  )

  expect_case(name, options)
}

test "--step sets which shocks are tested" with scenarios {
  with_tool(() => {
    expect run_command("lenders.json --step 25").stdout
      .ends_with("(in steps of 25%):\n50%, at which it fails by contagion in round 3\n")
    expect run_command(`lenders.json --hit "Dune Mutual"`).stdout
      .ends_with("\nnone, even at 100%\n")
  })
}

test "our bank isn't said to survive a shock above its fatal one" with scenarios {
  expect_case("hidden-failure", "--shock 5 --hit C")
}

test "a hidden failure takes precedence over borrowing" with scenarios {
  network = case_file("hidden-failure.json")
    .replace(`"name": "Harbor"`, `"name": "Harbor", "loan_book": 5`)
    .replace(`"debtor": "Harbor", "amount": 0.01`, `"debtor": "Harbor", "amount": 5.01`)
  with_tool(() => {
    lines = single_spaced(run_command("- --shock 5 --hit C", input: network).stdout)
    expect lines.has("Harbor fails, but rounding hides that in these figures.")
    expect lines.has("Harbor 0.01 0.00 5.01 5.00")
  })
}

// Exit codes

test "a mistake in the network exits with 1" with scenarios {
  (part, replacement, complaint) = each(
    ("7700", "-1", "institutions[0].cash: must be from 0 to 1,000,000,000,000,000"),
    (
      "2000",
      `2000, "percent_due": 100.01`,
      "debts[0].percent_due: must be a percentage from 0 to 100",
    ),
    ("creditor", "lender", "debts[1].lender: line 13: the name at column 33 isn't allowed here"),
    (
      "Alder Capital",
      " (Outside) ",
      `institutions[1].name: " (Outside) " is reserved for creditors outside the network`,
    ),
    ("Alder Capital", `\u200b \u2060`, "institutions[1].name: can't be blank"),
  )

  expect_refusal(1, complaint, "-", input: lenders.replace(part, replacement))
}

test "a file that can't be read exits with 2" with scenarios {
  expect_refusal(2, `"x": no such file or folder`, "x")
}

test "a wrong option exits with 2" with scenarios {
  (option, complaint) = each(
    ("--shock 101", "--shock: must be a percentage from 0 to 100 (see --help)"),
    ("--hit Oak", `--hit: no institution is named "Oak"`),
    ("--run 101", "--run: must be a percentage from 0 to 100 (see --help)"),
    ("--floor 100.000001", "--floor: must be from 0 to the asset's price of 100"),
    ("--floor 1000000000001", "--floor: must be from 0 to the asset's price of 100"),
    ("--floor -1", "--floor: must be from 0 to the asset's price (see --help)"),
    ("--floor 75.0000001", "--floor has to be a number with at most 6 decimal places (see --help)"),
    ("--floor high", "--floor has to be a number with at most 6 decimal places (see --help)"),
    ("--step 0", "--step: must be more than 0, and at most 100 (see --help)"),
  )

  expect_refusal(2, complaint, "lenders.json {option}")
}

test "an option that takes one value can't be given twice, in either form" with scenarios {
  option = each("--shock", "--run", "--floor", "--step")
  (first, second) = (each(" 20", "=20"), each(" 20", "=20", " 5"))
  command = "lenders.json {option}{first} {option}{second}"
  expect_refusal(2, "{option} was given twice (see --help)", command)
}

test "a repeat is refused among other options, or after a bad value" with scenarios {
  (options, repeated) = each(
    ("--hit Alder --shock 50 --hit Birch --shock 5", "--shock"),
    ("--step 5 --shock 10 --step 1", "--step"),
    ("--floor x --floor 10", "--floor"),
  )

  input = case_file("repeated-hit.json")
  expect_refusal(2, "{repeated} was given twice (see --help)", "- {options}", input)
}

test "a reader that goes away ends the tool with 141" with scenarios {
  with_tool(() => {
    process = start_command("lenders.json")
    process.close_output()
    expect process.wait_for_exit(1m) == 141
  })
}
