import cli
import io
import system
import ./amounts { Percent }
import ./clearing
import ./network_file { Invalid }
import ./report
import ./shock { Shock }

// Shows how a shock spreads through the network of lenders that the JSON in FILE describes.
data Options {
  file: cli.FileOrDash,
  shock: Percent = 0,  // the percentage that's taken off the asset's price
}

Options is cli.Cli { file as "FILE", shock as "--shock PERCENT" }

fn analyze(source: [u8], options: Options) -> Text {
  network = network_file.parse(source)
  shock = Shock { size: options.shock, target: :price }
  report.cascade(network, shock, clearing.clear(network, shock))
}

fn main() -> u8 {
  options = cli.read<Options>("cascade") catch e { return cli.report(e) }
  source = io.reader_or_stdin(options.file.path()).read_all() catch e {
    return io.report(2, "cascade: {e}")
  }

  output = analyze(source, options) catch Invalid(invalid) {
    return io.report(1, "cascade: {system.unquoted_line(invalid.message)}")
  }

  io.with_stdout(add => add(output)) catch e {
    return io.report(3, "cascade: the output is incomplete: {e}")
  }

  0
}
