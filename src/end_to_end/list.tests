// What the command prints with --csv.
import csv
import server/scenarios { CommandResult, run_command, write_file }
import ../helpers { Piece, cell_of }
import ../main { ground, header, list_header, one_box, run_list, stopped, with_tool }

// With so few commas, no line of a row can pass for a whole one, which would stop the run.
type Awkward = List<Piece> where it.size <= 4

type AwkwardRow = near | far | weighing(Awkward) | zoned(Awkward) | short
type AwkwardRows = List<(Awkward, AwkwardRow)> where it.size <= 6

fn quoted(pieces: Awkward) -> Text { "\"{cell_of(pieces).replace(`"`, `""`)}\"" }

// A parcel's heading, service and reason, from its part of a report of several services.
fn as_reported(part: Str) -> (Text, Text, Text) {
  lines = part.split('\n').list()  // `lines` would drop an id's byte-order mark.
  if lines[1].strip_prefix("  Service ") is some(name) { return (lines[0], name.trim(), "") }
  reasons = lines[1..].map(line => line.trim_prefix("  REFUSED by ").trim_prefix("  REFUSED: "))
  (lines[0], "", reasons.join("; "))
}

fn as_listed(cells: [Text]) -> (Text, Text, Text) {
  [id, source, service, _, _, reason] = cells else panic("a row of the list has six cells")
  ("{id} ({source})".trim(), service, reason)
}

test "the list has a line for each parcel, with its price or its reason" with scenarios {
  with_tool(() => {
    parcels = "{header}A,3,10,5,4,2\nB,3,20,10,10,5\nC,3,20,50,10,2\nD,3,10,5,4,8\nE,71,10,5,4,2\n"
    expect run_list(parcels) == CommandResult {
      exit_code: 1,
      stdout: """
        id,source,service,zone,postage,reason
        A,line 2,ground,2,8.00,
        B,line 3,ground,5,19.00,
        C,line 4,,,,"too big: length + girth is 110 (20 x 50 x 10), over the limit of 108"
        D,line 5,,,,the tariff has no zone 8
        E,line 6,,,,too heavy: the tariff has no rate for a billable weight of 71

        """,
    }

    expect run_list(header) == CommandResult { stdout: list_header }
  })
}

test "the list has the cheapest service and its zone, or each service's reason" with scenarios {
  with_tool(() => {
    write_file("rates/ground.tariff", ground)
    write_file(
      "air.tariff",
      """
        size limit 108
        divisor 100
        zones near far
        up to 5 9 10
        up to 20 18 18.50
        postcode digits 5 9
        zone near for 100-149
        zone far for 606
        """,
    )
    write_file(
      "parcels.csv",
      """
        id,weight,length,width,height,zone,postcode
        A,3,10,5,4,2,10001
        B,3,10,5,4,5,60614-1234
        C,12,10,5,4,5,60614
        D,3,10,5,4,,2134
        E,x,10,5,4,2,10001
        F,3,10
        """,
    )
    expect run_command("--csv parcels.csv air.tariff rates/ground.tariff") == CommandResult {
      exit_code: 1,
      stdout: """
        id,source,service,zone,postage,reason
        A,line 2,ground,2,8.00,
        B,line 3,air,FAR,10.00,
        C,line 4,air,FAR,18.50,
        D,line 5,,,,"air: the tariff has no zone for the postcode ""2134""; ground: the zone is blank"
        E,line 6,,,,"the weight ""x"" isn't a number such as 12 or 0.5"
        F,line 7,,,,"the row has 3 cells, but the header has 7"

        """,
    }
  })
}

test "the list's ids and sources are as in the report's headings" with scenarios {
  with_tool(() => {
    parcels = """
      id,weight,length,width,height,zone,address
      "Lee, A",3,10,5,4,2,
      "12"" pan",3,10,5,4,5,"1 Main St
      Springfield"

      id,weight,length,width,height,zone,address
       007 ,6,10,5,4,2,
      ,6,10,5,4,5,
      "two
      lines",3,10,5,4,2,

      """
    expect run_list(parcels) == CommandResult {
      stdout: """
        id,source,service,zone,postage,reason
        "Lee, A",line 2,ground,2,8.00,
        "12"" pan",lines 3-4,ground,5,10.00,
        007,line 7,ground,2,15.00,
        ,line 8,ground,5,19.00,
        two\u{fffd}lines,lines 9-10,ground,2,8.00,

        """,
    }
  })
}

test "the list's postage is the total, with two decimals" with scenarios {
  with_tool(() => {
    tariff = """
      {ground}
      surcharge Home: 4.15 if marked home
      surcharge Charter: 945 if marked island
      surcharge Fuel: 16.25% of total
      round surcharge up to 0.01
      round total up to 0.05
      """
    parcels = "id,weight,length,width,height,zone,marks\n"
      + "A,3,10,5,4,5,home\nA,3,10,5,4,2,\nB,30,10,5,4,5,island\n"
    expect run_list(parcels, tariff) == CommandResult {
      stdout: list_header
        + "A,line 2,ground,5,16.45,\nA,line 3,ground,2,9.30,\nB,line 4,ground,5,1162.50,\n",
    }
  })
}

test "the list doesn't round a fraction of a cent that the tariff leaves" with scenarios {
  with_tool(() => {
    expect run_list(one_box, "{ground}\nsurcharge Fuel: 10.05% of total")
      == CommandResult { stdout: "{list_header}A,line 2,ground,2,8.804,\n" }
  })
}

test "a run that stops prints no list, not even the header" with scenarios {
  with_tool(() => {
    expect run_list("{header}A,3,10,5,4,2\nid,length,width,height,weight,zone\nB,10,5,4,30,2\n")
      == stopped(
        "parcels.csv, line 3: this looks like a different header. Price each export by itself"
      )
    expect run_command("--csv parcels.csv missing") == stopped("missing: no such file or folder")
  })
}

test "the list agrees with the report, whatever is in an id or a reason" (rows: AwkwardRows)
    with scenarios {
  with_tool(() => {
    var parcels = "id,weight,length,width,height,zone,a,b,c,d,e\n"
    for (id, row) in rows {
      parcels += match row {
        :near => "{quoted(id)},3,10,5,4,2,,,,,\n"
        :far => "{quoted(id)},3,10,5,4,5,,,,,\n"
        :weighing(weight) => "{quoted(id)},{quoted(weight)},1,1,1,2,,,,,\n"
        :zoned(zone) => "{quoted(id)},3,10,5,4,{quoted(zone)},,,,,\n"
        :short => "{quoted(id)},3\n"
      }
    }

    write_file("parcels.csv", parcels)
    write_file("air,\u{1b}", "size limit 108\ndivisor 100\nzones 2\nup to 70 7")
    report = run_command("parcels.csv ground.tariff air,\u{1b}")
    list = run_command("--csv parcels.csv ground.tariff air,\u{1b}")
    expect (list.exit_code, list.stderr) == (report.exit_code, "")

    records = csv.rows(list.stdout, ',')
    parts = report.stdout.split_text("\n\n").list()
    expect records.size == rows.size + 1
    expect records[1..].map(cells => as_listed(cells))
      == parts[..parts.size - 1].map(part => as_reported(part))
  })
}
