import cli
import io
import json
import system
import ./amounts { Percent, Price, UnitPrice }
import ./breaking_point { Step }
import ./network { Network }
import ./network_file { Invalid }
import ./report
import ./scenario { Scenario, Target }

// Its upper limit is checked once the file has been read.
type Floor = UnitPrice where it >= 0, "must be from 0 to the asset's price"

// Shows how a shock spreads through the network of lenders that the JSON in FILE describes.
data Options {
  file: cli.FileOrDash,
  shock: Percent = 0,  // the percentage that's taken off the asset's price
  hit: List<Text>,     // take it off this institution's cash and loans instead
  run: Percent = 0,    // make at least this percentage of each outside debt due now
  floor: Floor = 0,    // don't let sales take the asset's price below this
  step: Step = 1,      // the gap between the shocks that are tested on your own bank
}

Options is cli.Cli {
  file as "FILE",
  shock as "--shock PERCENT",
  hit as "--hit NAME",
  run as "--run PERCENT",
  floor as "--floor PRICE",
  step as "--step PERCENT"
}

data UnknownName { name: Text }
data FloorTooHigh { price: Price }

fn target_of(hit: [Text], network: Network) -> Target {
  if hit.is_empty() { return :price }

  var institutions = List<Size>()
  for name in hit {
    institutions.push_unique(network.find(name) else fail UnknownName { name })
  }

  :cash_and_loans(institutions)
}

fn analyze(source: [u8], options: Options) -> Text {
  network = network_file.parse(source)
  if options.floor > network.asset.price { fail FloorTooHigh { price: network.asset.price } }

  target = target_of(options.hit, network)
  scenario = Scenario { shock: options.shock, target, run: options.run, floor: options.floor }
  findings = breaking_point.assess(network, scenario, options.step)
  report.cascade(network, scenario, findings.cleared, findings.fate)
    + "\n"
    + report.smallest_fatal_shock(network, options.step, findings.breaking_point)
}

fn complain(exit_code: u8, message: Str) -> u8 {
  io.report(exit_code, "cascade: {system.unquoted_line(message)}")
}

fn main() -> u8 {
  options = cli.read<Options>("cascade", reject_repeats: true) catch e { return cli.report(e) }
  source = io.reader_or_stdin(options.file.path()).read_all() catch e {
    return io.report(2, "cascade: {e}")
  }

  output = analyze(source, options) catch e {
    return match e {
      Invalid(invalid) => complain(1, invalid.message)
      UnknownName(unknown) =>
        complain(2, "--hit: no institution is named {json.quote(unknown.name)}")
      FloorTooHigh(limit) =>
        complain(2, "--floor: must be from 0 to the asset's price of {report.price(limit.price)}")
    }
  }

  io.with_stdout(add => add(output)) catch e {
    return io.report(3, "cascade: the output is incomplete: {e}")
  }

  0
}
