// lifetime [FILE] [--planned COST --emergency COST [--service-every LENGTH]] [--period LENGTH]
//
// Reads the records from the named file, or from standard input, and prints the report.
import cli
import csv
import io
import ./analysis
import ./forecast { Period }
import ./forecast_report
import ./pricing { Cost, Costs }
import ./reading
import ./report
import ./services { Interval }

// Fits lifetimes to parts' ages. FILE is a CSV with the columns status (failed, running, removed
// or found_dead), age and, for found_dead, last_ok.
data Options {
  file: cli.FileOrDash?,
  planned: Cost?,            // the cost of one planned replacement
  emergency: Cost?,          // the whole cost of one breakdown, with its replacement
  service_every: Interval?,  // plan replacements only at multiples of this age
  period: Period?,           // forecast this much more use of each running part, in the unit of age
}
  where (planned is none) == (emergency is none), "give both --planned and --emergency, or neither",
    service_every is none or planned is not none, "--service-every needs --planned and --emergency"

Options is cli.Cli {
  file as "FILE",
  planned as "--planned COST",
  emergency as "--emergency COST",
  service_every as "--service-every LENGTH",
  period as "--period LENGTH"
}

fn Options.costs(self) -> Costs? { Costs { planned: try @planned, emergency: try @emergency } }

fn read_input(file: cli.FileOrDash?) -> Text {
  claim if succeeds {
    last io.Reader.read_all returned bytes and result == bytes.utf8_lossy()
  }

  // Only ASCII cells are used, so a column of notes may be in any encoding that extends it.
  io.reader_or_stdin(file?.path()).read_all().utf8_lossy()
}

fn main() -> u8 {
  // Each stage gets just what the one before it gave, so no record is lost or added between them.
  claim before reading.parse_records(text) { last read_input returned input and input == text }
  claim before analysis.analyze(records, costs, service_every) {
    last reading.parse_records returned parsed
      and identical(parsed, records)
      and any cli.read<Options>(_, _, _, _, _) returned options {
        costs?.planned == options.planned
          and costs?.emergency == options.emergency
          and service_every == options.service_every
      }
  }

  claim before report.render(shown) {
    last analysis.analyze returned found and identical(found, shown)
  }

  claim before forecast.of(used, costs, period) {
    last analysis.analyze(_, analyzed_costs, _) returned found
      and identical(found, used)
      and analyzed_costs == costs
      and any cli.read<Options>(_, _, _, _, _) returned options { options.period == period }
  }

  claim before forecast_report.render(shown) {
    last forecast.of returned some(found) and identical(found, shown)
  }

  claim after forecast.of(_, _, _) returned some(_) { forecast_report.render called }

  // The period reaches neither the analysis nor its report, so a forecast only adds to the end.
  claim if result == 0 and cli.read<Options> never failed {
    last report.render returned text
      and if last forecast_report.render returned section {
        io.printed() == text.bytes + section.bytes
      } else {
        io.printed() == text.bytes
      }
  }

  options = cli.read<Options>("lifetime") catch e { return cli.report(e) }
  text = read_input(options.file) catch e { return io.report(2, "lifetime: {e}") }
  records = reading.parse_records(text) catch e {
    return match e {
      reading.BadRow(row) => io.report(1, "lifetime: line {row.line}: {row.problem.message}")
      csv.ParseError(error) => io.report(1, "lifetime: line {error.line}: {error.kind.message()}")
    }
  }

  analyzed = analysis.analyze(records, options.costs(), options.service_every)
  var output = report.render(analyzed)
  if options.period is some(period)
      and forecast.of(analyzed, options.costs(), period) is some(next) {
    output += forecast_report.render(next)
  }

  io.write_stdout(output) catch e {
    return io.report(3, "lifetime: the output is incomplete: {e}")
  }

  0
}
