// postage PARCELS TARIFF
//
// Reads both files in full before it prints, so a mistake in either leaves no partial report.
import cli
import io
import system
import ./parcel_file { Needs, ParcelFileError, Row, read_parcels }
import ./report { Report, refused_count, write_report }
import ./tariff { Tariff }
import ./tariff_file { TariffError, read_tariff }

// Prints an itemized price for each parcel, or the reason why it has none.
data Options {
  // a CSV file of id, weight, length, width, height, zone or postcode, and marks
  parcels: cli.File,
  tariff: cli.File,  // the carrier's pricing rules, one on each line
}

Options is cli.Cli { parcels as "PARCELS", tariff as "TARIFF" }

const all_priced: u8 = 0
const some_refused: u8 = 1
const bad_input: u8 = 2
const output_lost: u8 = 3

type Failure { exit_code: u8, message: Text }

// UTF-16 and workbooks are told by their zero bytes.
fn read_text(file: cli.File) -> Text {
  bytes = io.read(file.path()) catch e {
    fail Failure { exit_code: bad_input, message: e.unquoted() }
  }

  if bytes.has(0) {
    fail mistake_in(file, none, "this isn't plain text. Save it as UTF-8")
  }

  decode(bytes)
}

// Some spreadsheets save accents in Latin-1, and a name in a column that's ignored shouldn't stop
// the run or change how the rest is read. So only a byte that isn't UTF-8 is taken for Latin-1.
fn decode(bytes: [u8]) -> Text {
  var text = "", at = 0
  while at < bytes.size {
    (char, size) = bytes.decode_char(at) else (Char(bytes[at]), 1)
    text.push_char(char)
    at += size
  }

  text
}

fn mistake_in(file: cli.File, line: Int?, message: Str) -> Failure {
  place = if line is some(number) { "{file.text()}, line {number}" } else { Text(file.text()) }
  Failure { exit_code: bad_input, message: "{place}: {message}" }
}

fn print_report(tariff: Tariff, rows: [Row]) -> Report {
  claim if succeeds { result.tallies(tariff, rows) }

  var report = Report.new()
  io.with_stdout(print => { report = write_report(tariff, rows, print) }) catch e {
    fail Failure { exit_code: output_lost, message: "the report is incomplete: {e.text()}" }
  }

  report
}

fn run(options: Options) -> u8 {
  // The exit code says that all were priced only if they were.
  claim if succeeds {
    any print_report(tariff, rows) returned _ {
      result == if refused_count(tariff, rows) == 0 { all_priced } else { some_refused }
    }
  }

  // The report is of the tariff and all of the rows that were read.
  claim before print_report(tariff, rows) {
    read_tariff returned tariff and read_parcels returned rows
  }

  // The marks column is required just when a surcharge asks about a mark, and the postcode in place
  // of the zone just when there's a chart.
  claim before read_parcels(_, needs) {
    any read_tariff(_) returned read {
      needs.marks == not read.marks().is_empty()
        and needs.postcode == (read.chart is not none)
        and needs.zone == (read.chart is none)
    }
  }

  tariff = read_tariff(read_text(options.tariff)) catch TariffError(e) {
    fail mistake_in(options.tariff, e.line, e.message)
  }

  has_chart = tariff.chart is not none
  needs = Needs { zone: not has_chart, postcode: has_chart, marks: not tariff.marks().is_empty() }
  rows = read_parcels(read_text(options.parcels), needs) catch ParcelFileError(e) {
    fail mistake_in(options.parcels, e.line, e.message)
  }

  if print_report(tariff, rows).refused > 0 { some_refused } else { all_priced }
}

fn main() -> u8 {
  options = cli.read<Options>("postage") catch e { return cli.report(e) }
  run(options) catch failure {
    io.report(failure.exit_code, "postage: {system.unquoted_line(failure.message)}")
  }
}
