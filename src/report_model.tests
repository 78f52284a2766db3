// Writes a network as a file, and the report that the exact model expects for it. The report has
// one space between columns, and uses none of the program's code.
import ./amounts { Percent }
import ./exact_model { Solution }
import ./model
import ./network { Network }
import ./scenario { Scenario }

pub fn name(who: Int) -> Text { "Lender {who}" }

fn decimal(units: Int, places: Int) -> Text {
  "{(units / 10.pow(places)).with_commas()}.{(units % 10.pow(places)).zero_pad(places)}"
}

fn money(cents: Int) -> Text {
  if cents < 0 { "-{decimal(-cents, 2)}" } else { decimal(cents, 2) }
}

fn brief(units: Int, places: Int) -> Text { decimal(units, places).without_trailing_zeros() }

pub fn file(network: Network) -> Text {
  institutions = List.filled_by(network.institutions.size, who => {
    each = network.institutions[who]
    loans = if each.loan_book > 0 { ", \"loan_book\": {each.loan_book}" } else { "" }
    "\{\"name\": \"{name(who)}\", \"cash\": {each.cash}, \"holdings\": {each.holdings}{loans}}"
  })

  debts = network.debts.map(debt => {
    creditor = if debt.creditor is some(who) { "\"creditor\": \"{name(who)}\", " } else { "" }
    due = if debt.percent_due < 100 { ", \"percent_due\": {debt.percent_due}" } else { "" }
    "\{\"debtor\": \"{name(debt.debtor)}\", {creditor}"
      + "\"amount\": {debt.amount}, \"rank\": {debt.rank}{due}}"
  })

  "\{\"own_bank\": \"{name(network.own_bank)}\", "
    + "\"asset\": \{\"price\": {network.asset.price}, "
    + "\"fall_if_all_sold\": {network.asset.fall_if_all_sold}}, "
    + "\"institutions\": [{institutions.join(", ")}], \"debts\": [{debts.join(", ")}]}"
}

pub fn report(network: Network, scenario: Scenario, step: Percent) -> Text {
  solution = exact_model.solve_in_detail(network, scenario)
  [
    summary(network, scenario, solution),
    failures(network, scenario, solution),
    shortfalls(network, solution),
    capital_and_funding(solution),
    payments(network, solution),
    breaking_point(network, scenario, step),
  ].join("\n")
}

fn how_it_fails(network: Network, scenario: Scenario, round: Int) -> Text {
  is_contagion = model.survives_alone(network, scenario, network.own_bank)
  if is_contagion { "fails by contagion in round {round}" } else { "fails directly" }
}

fn summary(network: Network, scenario: Scenario, solution: Solution) -> Text {
  target = match scenario.target {
    :price => "the asset's price"
    :cash_and_loans(hit) if hit.any(who => network.institutions[who].loan_book > 0) =>
      "the cash and loans of {hit.map(who => name(who)).join(", ")}"
    :cash_and_loans(hit) => "the cash of {hit.map(who => name(who)).join(", ")}"
  }

  rounds = solution.outcome.rounds
  failed = List.filled_by(rounds.size, who => who).filter(who => rounds[who] is not none)
  direct = failed.count(who => not model.survives_alone(network, scenario, who))
  fate = if rounds[network.own_bank] is some(round) {
    how_it_fails(network, scenario, round)
  } else if solution.funding[network.own_bank].lacking > 0 {
    "survives, but must borrow {money(solution.funding[network.own_bank].lacking)}"
  } else {
    "survives"
  }

  run = if scenario.run == 0 { "" } else { ", with a run of {brief(scenario.run.units, 2)}%" }
  joiner = if scenario.run == 0 { ", with" } else { " and" }
  floor = if scenario.floor == 0 {
    ""
  } else {
    "{joiner} a floor of {brief(scenario.floor.units, 6)}"
  }

  "Shock: {brief(scenario.shock.units, 2)}% off {target}{run}{floor}\n"
    + "Asset price: {brief(network.asset.price.units, 6)} before, "
    + "{brief(solution.round_prices[0], 6)} after the shock, "
    + "{brief(solution.outcome.price, 6)} at equilibrium\n"
    + "Failures: {failed.size} of {rounds.size} "
    + "({direct} direct, {failed.size - direct} by contagion)\n"
    + "{name(network.own_bank)} {fate}.\n"
}

fn failures(network: Network, scenario: Scenario, solution: Solution) -> Text {
  var rows = ""
  for at, price in solution.round_prices {
    for who, round in solution.outcome.rounds {
      if round == at + 1 {
        cause = if model.survives_alone(network, scenario, who) { "contagion" } else { "direct" }
        rows.add("{at + 1} {name(who)} {cause} {decimal(price, 6)}\n")
      }
    }
  }

  if rows.is_empty() { return "No institution fails.\n" }
  "Failures by round\nRound Institution Cause Asset price\n{rows}"
}

fn shortfalls(network: Network, solution: Solution) -> Text {
  var text = "Shortfalls\nInstitution Owes Pays Shortfall Credit loss Units sold\n"
  for who, sold in solution.outcome.units_sold {
    owed = network.debts.filter(debt => debt.debtor == who).sum(debt => debt.amount.units)
    due = network.debts.filter(debt => debt.creditor == who).sum(debt => debt.amount.units)
    paid = solution.paid[who]
    lost = due - solution.received[who]
    text.add("{name(who)} {money(owed)} {money(paid)} {money(owed - paid)} {money(lost)} ")
    text.add("{sold.with_commas()}\n")
  }

  text
}

fn capital_and_funding(solution: Solution) -> Text {
  var text = "Capital and funding\nInstitution Capital before Capital after Due now Must borrow\n"
  for who, each in solution.funding {
    borrowing = if solution.outcome.rounds[who] is none { money(each.lacking) } else { "-" }
    text.add("{name(who)} {money(each.capital_before)} {money(each.capital_after)} ")
    text.add("{money(each.due)} {borrowing}\n")
  }

  text
}

fn payments(network: Network, solution: Solution) -> Text {
  ranks = Set.of(network.debts.map(debt => debt.rank)).keys().sorted()
  var rows = ""
  for who, round in solution.outcome.rounds {
    if round is none { continue }
    for rank in ranks {
      for at, debt in network.debts {
        if debt.debtor != who or debt.rank != rank { continue }
        creditor = if debt.creditor is some(other) { name(other) } else { "(outside)" }
        rows.add("{name(who)} {creditor} {rank} {money(debt.amount.units)} ")
        recovery = if debt.amount == 0 { "-" } else { "{decimal(solution.recoveries[at], 2)}%" }
        rows.add("{money(solution.outcome.payments[at])} {recovery}\n")
      }
    }
  }

  if rows.is_empty() { return "Every debt is paid in full.\n" }
  "Payments by failed institutions (all others pay in full)\n"
    + "Debtor Creditor Rank Owed Paid Recovery\n{rows}"
}

// This tries every tested shock in turn.
fn breaking_point(network: Network, scenario: Scenario, step: Percent) -> Text {
  heading = "Smallest tested shock that brings down {name(network.own_bank)} "
    + "(in steps of {brief(step.units, 2)}%):\n"
  var sizes: List<Percent> = [scenario.shock, 100]
  for times in 0..=10_000 / step.units { sizes.push(step * times) }
  for size in sizes.sorted() {
    tried = Scenario { ..scenario, shock: size }
    round = exact_model.solve(network, tried).rounds[network.own_bank] else continue
    return "{heading}{brief(size.units, 2)}%, at which it {how_it_fails(network, tried, round)}\n"
  }

  "{heading}none, even at 100%\n"
}
