// Writes the results for people to read.
import unicode
import ./accounts
import ./amounts { Money, Percent, Percentage, Price }
import ./breaking_point { BreakingPoint, Fate, Step }
import ./clearing { Equilibrium, Failure, Standing, State }
import ./market { hundred_percent }
import ./network { Network, outside_name }
import ./payout { Recovery, whole }
import ./scenario { Scenario }

pub fn cascade(network: Network, scenario: Scenario, cleared: Equilibrium, fate: Fate) -> Text {
  proved require cleared.state.is_settled(network)

  standings = cleared.state.standings(network)
  sections = [
    summary(network, scenario, cleared, own_fate(fate, standings[network.own_bank])),
    failures_by_round(network, cleared.failures),
    shortfalls(network, cleared.state),
    capital_and_funding(network, standings),
    repayments(network, cleared.state),
  ]

  sections.join("\n")
}

pub fn smallest_fatal_shock(network: Network, step: Step, found: BreakingPoint?) -> Text {
  answer = match found {
    none => "none, even at 100%"
    some(point) => "{percent(point.size)}, at which it fails {when(point.failure)}"
  }

  "Smallest tested shock that brings down {name(network, network.own_bank)} "
    + "(in steps of {percent(step)}):\n{answer}\n"
}

fn summary(network: Network, scenario: Scenario, cleared: Equilibrium, fate: Str) -> Text {
  failures = cleared.failures
  direct = failures.count(failure => failure.cause == :direct)
  "Shock: {describe(network, scenario)}{conditions(scenario)}\n"
    + "Asset price: {price(network.asset.price)} before, "
    + "{price(cleared.state.opening_price)} after the shock, "
    + "{price(cleared.state.price)} at equilibrium\n"
    + "Failures: {failures.size} of {network.institutions.size} "
    + "({direct} direct, {failures.size - direct} by contagion)\n"
    + "{name(network, network.own_bank)} {fate}.\n"
}

fn own_fate(fate: Fate, standing: Standing) -> Text {
  match fate {
    :survives if standing.borrowing is some(amount) and amount > 0 =>
      "survives, but must borrow {money(amount)}"
    :survives => "survives"
    :listed(failure) => "fails {when(failure)}"
    :hidden => "fails, but rounding hides that in these figures"
  }
}

fn failures_by_round(network: Network, failures: [Failure]) -> Text {
  if failures.is_empty() { return "No institution fails.\n" }

  var rows: List<List<Text>> = [["Round", "Institution", "Cause", "Asset price"]]
  for failure in failures {
    rows.push([
      "{failure.round}",
      name(network, failure.institution),
      failure.cause.name,
      failure.price.text().with_commas(),
    ])
  }

  "Failures by round\n" + unicode.format_table(rows, [:right, :left, :left, :right])
}

fn shortfalls(network: Network, state: State) -> Text {
  proved require state.fits(network)

  var rows: List<List<Text>> = [
    ["Institution", "Owes", "Pays", "Shortfall", "Credit loss", "Units sold"],
  ]
  for institution, account in accounts.tally(network, state.payouts) {
    rows.push([
      name(network, institution),
      money(account.owed),
      money(account.paid),
      money(account.shortfall()),
      money(account.credit_loss),
      state.units_sold(network, institution).with_commas(),
    ])
  }

  "Shortfalls\n" + unicode.format_table(rows, [:left, :right, :right, :right, :right, :right])
}

fn capital_and_funding(network: Network, standings: [Standing]) -> Text {
  var rows: List<List<Text>> = [
    ["Institution", "Capital before", "Capital after", "Due now", "Must borrow"],
  ]
  for institution, standing in standings {
    rows.push([
      name(network, institution),
      money(standing.capital_before),
      money(standing.capital_after),
      money(standing.due),
      if standing.borrowing is some(amount) { money(amount) } else { "-" },
    ])
  }

  "Capital and funding\n" + unicode.format_table(rows, [:left, :right, :right, :right, :right])
}

fn repayments(network: Network, state: State) -> Text {
  debts = network.debts.filter(debt => state.payouts[debt.debtor] is not :in_full)
  if debts.is_empty() { return "Every debt is paid in full.\n" }

  var rows: List<List<Text>> = [["Debtor", "Creditor", "Rank", "Owed", "Paid", "Recovery"]]
  for debt in debts.sorted_by(debt => (debt.debtor, debt.rank)) {
    payout = state.payouts[debt.debtor]
    rows.push([
      name(network, debt.debtor),
      if debt.creditor is some(creditor) { name(network, creditor) } else { outside_name },
      "{debt.rank}",
      money(debt.amount),
      money(payout.payment(debt)),
      if debt.amount == 0 { "-" } else { recovery(payout.recovery(debt.rank)) },
    ])
  }

  "Payments by failed institutions (all others pay in full)\n"
    + unicode.format_table(rows, [:left, :left, :right, :right, :right, :right])
}

fn describe(network: Network, scenario: Scenario) -> Text {
  match scenario.target {
    :price => "{percent(scenario.shock)} off the asset's price"
    :cash_and_loans(hit) => {
      names = hit.map(institution => name(network, institution)).join(", ")
      has_loans = hit.any(institution => network.institutions[institution].loan_book > 0)
      assets = if has_loans { "cash and loans" } else { "cash" }
      "{percent(scenario.shock)} off the {assets} of {names}"
    }
  }
}

fn conditions(scenario: Scenario) -> Text {
  var parts = List<Text>()
  if scenario.run > 0 { parts.push("a run of {percent(scenario.run)}") }
  if scenario.floor > 0 { parts.push("a floor of {price(scenario.floor)}") }
  if parts.is_empty() { "" } else { ", with {parts.join(" and ")}" }
}

fn when(failure: Failure) -> Text {
  match failure.cause {
    :direct => "directly"
    :contagion => "by contagion in round {failure.round}"
  }
}

fn name(network: Network, institution: Size) -> Text { network.institutions[institution].name }

fn money(amount: Money) -> Text { amount.text().with_commas() }

fn percent(size: Percent) -> Text { "{size.text().without_trailing_zeros()}%" }

pub fn price(amount: Price) -> Text { amount.text().without_trailing_zeros().with_commas() }

// This rounds down, so that only a full recovery shows as 100%.
fn recovery(fraction: Recovery) -> Text {
  "{Percentage.units(fraction / (whole / hundred_percent))}%"
}
