// How the command reads the headers and byte-order marks in exports that have been joined.
import server/scenarios { CommandResult }
import ../main { header, list_header, near_box, run_list, run_report, stopped, with_tool }

const heavy_cube = """
    Sides               4 x 4 x 4
    Length + girth      20 (4 x 4 x 4), limit 108
    Actual weight       30
    Dimensional weight  4 x 4 x 4 / 100 = 0.64
    Billable weight     30
    Base rate (zone 2, up to 70)  40.00
    Total                         40.00

  """

table FileLine | text: Str {
  parcel       | "A,3,10,5,4,2"
  quoted_id    | `"Lee, B",3,10,5,4,5`
  no_id        | " ,3,10,5,4,2"
  address      | "\"Mill Yard\n\nYork\",3,10,5,4,2"
  short        | "C,3"
  nothing      | ""
  commas       | ",,,,,"
  quoted_blank | `"",""`
  same_header  | `"id",weight,length,width,height,zone`
  other_header | "zone,id,weight"
  stray_quote  | `"`
}

type FileLines = List<FileLine> where it.size <= 6
type BomCount = Int where 0 <= it <= 3

test "a different header stops the run" with scenarios {
  (parcels, line) = each(
    ("{header}A,3,10,5,4,2\nid,length,width,height,weight,zone\nB,4,4,4,30,2\n", 3),
    ("{header}A,3,10,5,4,2\n\nRef,Length,Width,Height,Lb,Zn\nB,4,4,4,30,2\n", 4),
    // The first export has no line break at its end.
    ("date,{header}6 Jan,A,3,10,5,4,2date,{header}6 Jan,B,30,4,4,4,2\n", 2),
  )

  with_tool(() => {
    expect run_report(parcels) == stopped(
      "parcels.csv, line {line}: this looks like a different header. Price each export by itself"
    )
  })
}

test "a repeat of the header is skipped" with scenarios {
  with_tool(() => {
    repeat = "\u{feff}ID, Weight ,length,width,height,ZONE\n"
    expect run_report("{header}A,3,10,5,4,2\n{repeat}B,30,4,4,4,2\n{header}") == CommandResult {
      stdout: "A (line 2)\n{near_box}\nB (line 4)\n{heavy_cube}\n"
        + "2 priced, 0 refused. Total postage: 48.00\n",
    }
  })
}

test "a row with only two different headings in it is a parcel" with scenarios {
  with_tool(() => {
    expect run_report("id,weight,length,width,height,zone,note,dock\nid,3,10,5,4,2,weight,Weight\n")
      == CommandResult {
        stdout: "id (line 2)\n{near_box}\n1 priced, 0 refused. Total postage: 8.00\n",
      }
  })
}

test "only a later header may have a byte-order mark inside its first quote" with scenarios {
  with_tool(() => {
    marked = "\"\u{feff}id\",weight,length,width,height,zone\n"
    expect run_list("{header}A,3,10,5,4,2\n{marked}B,30,4,4,4,5\n") == CommandResult {
      stdout: "{list_header}A,line 2,ground,2,8.00,\nB,line 4,ground,5,55.00,\n",
    }

    expect run_list("{marked}A,3,10,5,4,2\n")
      == stopped(`parcels.csv, line 1: the header has no "id" column`)
  })
}

test "joined exports may start with a byte-order mark and an empty row" with scenarios {
  export = "\u{feff}{each("", ",,,,,", `"","","","","",""`)}\r\n{header}A,3,10,5,4,2\r\n"
  with_tool(() => {
    expect run_report(export + export).stdout
      .ends_with("2 priced, 0 refused. Total postage: 16.00\n")
    for first in ["\u{feff}", "\u{feff}\r\n"] {
      expect run_report(first + export).stdout
        .ends_with("1 priced, 0 refused. Total postage: 8.00\n")
    }
  })
}

test "byte-order marks at the starts of lines leave the line numbers alone" with scenarios {
  with_tool(() => {
    parcels = """
      \u{feff}
      \u{feff},,,,,
      id,weight,length,width,height,zone
      A,3,10,5,4,2
      \u{feff}\u{feff}"","","","","",""
      id,weight,length,width,height,zone
      B,30,4,4,4,2
      \u{feff}
      \u{feff}"Lee, C",3,10,5,4,5

      """
    expect run_list(parcels.replace("\n", "\r\n")) == CommandResult {
      stdout: list_header
        + "A,line 4,ground,2,8.00,\nB,line 7,ground,2,40.00,\n\"Lee, C\",line 9,ground,5,10.00,\n",
    }
  })
}

test "byte-order marks at the starts of lines change nothing that's printed" (
  top: FileLine?,
  rest: FileLines,
  counts: [BomCount; 5],
  has_cr: Bool,
) with scenarios {
  set_time_limit(120s)
  above = if top is some(line) { "{line.text}\n" } else { "" }
  plain = above + header + rest.map(line => line.text).join(if has_cr { "\r\n" } else { "\n" })
  var marked = List<Text>()
  for at, line in plain.split('\n').list() { marked.push("\u{feff}".repeat(counts[at % 5]) + line) }

  with_tool(() => {
    expect run_report(marked.join("\n")) == run_report(plain)
    expect run_list(marked.join("\n")) == run_list(plain)
  })
}
