// postage [--csv] PARCELS TARIFF...
//
// Reads every file in full before it prints, so a mistake in any leaves no partial report.
import cli
import io
import system
import ./encoding { decode }
import ./parcel_file { ParcelFileError, Row, read_parcels }
import ./price_list { header_line, listing_for, write_list }
import ./report { write_report }
import ./services { Service, are_needs_of, needs_of, service_name }
import ./tariff_file { TariffError, read_tariff }
import ./totals { refused_count }

// Prints an itemized price for each parcel by its cheapest service, or the reason why it has none.
data Options {
  csv: Bool,  // print a list with one line of CSV for each parcel, in place of the report
  // a CSV file of id, weight, length, width, height, zone or postcode, and marks
  parcels: cli.File,
  tariffs: Files,  // each service's pricing rules, one on each line
}

type Files = List<cli.File> where it.size > 0

Options is cli.Cli { parcels as "PARCELS", tariffs as "TARIFF" }

const all_priced: u8 = 0
const some_refused: u8 = 1
const bad_input: u8 = 2
const output_lost: u8 = 3

type Failure { exit_code: u8, message: Text }

// UTF-16 and workbooks are told by their zero bytes.
fn read_text(file: cli.File) -> Text {
  bytes = io.read(file.path()) catch e {
    fail Failure { exit_code: bad_input, message: e.unquoted() }
  }

  if bytes.has(0) {
    fail mistake_in(file, none, "this isn't plain text. Save it as UTF-8")
  }

  decode(bytes)
}

fn mistake_in(file: cli.File, line: Int?, message: Str) -> Failure {
  place = if line is some(number) { "{file.text()}, line {number}" } else { Text(file.text()) }
  Failure { exit_code: bad_input, message: "{place}: {message}" }
}

fn read_services(files: [cli.File]) -> List<Service> {
  // There's a service for each file, with the tariff that was read from it and a name of its own.
  claim if succeeds {
    result.size == files.size
      and read_tariff.calls.size == files.size
      and every at, service in result {
        identical(read_tariff.calls[at].result, some(service.tariff))
          and every earlier in result[..at] { earlier.name != service.name }
      }
  }

  var services = List<Service>()
  for file in files {
    name = service_name(file.text())
    if services.any(service => service.name == name) {
      fail mistake_in(file, none, "there's already a service called \"{name}\"")
    }

    tariff = read_tariff(read_text(file)) catch TariffError(e) {
      fail mistake_in(file, e.line, e.message)
    }

    services.push(Service { name, tariff })
  }

  services
}

// Prints the list or the report, and returns how many rows were refused.
fn print_prices(services: [Service], rows: [Row], as_list: Bool) -> Int {
  claim if succeeds { result == refused_count(services, rows) }

  // The list is its header, and then a line for each row, in order.
  claim if succeeds and as_list {
    io.printed() == header_line() + rows.flat_map(row => listing_for(services, row).line.bytes)
  }

  var refused = 0
  io.with_stdout(print => {
    refused = if as_list {
      write_list(services, rows, print)
    } else {
      write_report(services, rows, print)
    }
  }) catch e {
    fail Failure { exit_code: output_lost, message: "the report is incomplete: {e.text()}" }
  }

  refused
}

fn run(options: Options) -> u8 {
  // The exit code says that all were priced only if they were.
  claim if succeeds {
    any print_prices(services, rows, as_list) returned _ {
      as_list == options.csv
        and result == if refused_count(services, rows) == 0 { all_priced } else { some_refused }
    }
  }

  // What's printed is for the services and all of the rows that were read.
  claim before print_prices(services, rows, _) {
    (last read_services returned read and identical(read, services)) and read_parcels returned rows
  }

  // The zone, the postcode and the marks are each required just when some tariff needs them.
  claim before read_parcels(_, needs) {
    any read_services(_) returned read { are_needs_of(needs, read) }
  }

  services = read_services(options.tariffs)
  needs = needs_of(services)
  rows = read_parcels(read_text(options.parcels), needs) catch ParcelFileError(e) {
    fail mistake_in(options.parcels, e.line, e.message)
  }

  refused = print_prices(services, rows, options.csv)
  if refused > 0 { some_refused } else { all_priced }
}

fn main() -> u8 {
  options = cli.read<Options>("postage") catch e { return cli.report(e) }
  run(options) catch failure {
    io.report(failure.exit_code, "postage: {system.unquoted_line(failure.message)}")
  }
}
