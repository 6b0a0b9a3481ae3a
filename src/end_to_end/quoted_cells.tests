// How the report heads a row whose quoted cells have line breaks in them.
import server/scenarios { CommandResult }
import ../main { header, near_box, run_report, with_tool }

const far_cube = """
    Sides               2 x 2 x 2
    Length + girth      10 (2 x 2 x 2), limit 108
    Actual weight       1
    Dimensional weight  2 x 2 x 2 / 100 = 0.08
    Billable weight     1
    Base rate (zone 5, up to 5)  10.00
    Total                        10.00

  """

test "a line between stray quotes shows in its row's heading" with scenarios {
  with_tool(() => {
    parcels = """
      id,weight,length,width,height,zone,note,dock
      A,3,10,5,4,2,"
      B,30,4,4,4,2,",east
      C,1,2,2,2,5,,

      """
    expect run_report(parcels) == CommandResult {
      stdout: "A (lines 2-3)\n{near_box}\nC (line 4)\n{far_cube}\n"
        + "2 priced, 0 refused. Total postage: 18.00\n",
    }
  })
}

test "a row's heading counts the blank lines in its quotes, and CR LF once" with scenarios {
  with_tool(() => {
    parcels = "id,weight,length,width,height,zone,address\r\n"
      + ",3,10,5,4,9,\"Unit 4\r\n\r\nLeeds\"\r\n\r\nC,1,2,2,2,5,\"Mill Yard\r\nYork\""
    expect run_report(parcels) == CommandResult {
      exit_code: 1,
      stdout: "(lines 2-4)\n  REFUSED: the tariff has no zone 9\n\nC (lines 6-7)\n{far_cube}\n"
        + "1 priced, 1 refused. Total postage: 10.00\n",
    }
  })
}

test "a CR alone inside quotes doesn't start a line" with scenarios {
  with_tool(() => {
    expect run_report("{header}\"A\r\",3,10,5,4,2\nC,1,2,2,2,5").stdout
      .starts_with("A (line 2)\n{near_box}\nC (line 3)\n")
  })
}

test "a cell can't add a line to the report" with scenarios {
  with_tool(() => {
    parcels = header + "\"A\n  Total 1\",1,1,1,1,\"9\u{1b}[2J\""
    expect run_report(parcels).stdout.lines()[..2]
      == ["A\u{fffd}  Total 1 (lines 2-3)", "  REFUSED: the tariff has no zone 9\u{fffd}[2J"]
  })
}
