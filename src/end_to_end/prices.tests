// How the command shows a price's working and roundings, and why a parcel has no price.
import server/scenarios { CommandResult }
import ../main { ground, header, one_box, rates, run_list, run_report, uneven_box, with_tool }

// The same rates, from a carrier that bills in whole units.
const whole_units =
  "round sides up to 1\nsize limit 108\ndivisor 139\nround billable weight up to 1\n{rates}"

test "a price is shown with its working" with scenarios {
  with_tool(() => {
    expect run_report(uneven_box, whole_units) == CommandResult {
      stdout: """
        A (line 2)
          Sides               12.2 x 10 x 8.5
          Length + girth      51 (13 x 10 x 9), limit 108
          Actual weight       4.2
          Dimensional weight  13 x 10 x 9 / 139 = 8.4172...
          Billable weight     8.4172... -> 9
          Base rate (zone 2, up to 20)  15.00
          Total                         15.00

        1 priced, 0 refused. Total postage: 15.00

        """,
    }
  })
}

test "the working shows each rounding, and the sides that each line saw" with scenarios {
  with_tool(() => {
    tariff = """
      round sides up to 0.5
      size limit 108
      round sides up to 2
      divisor 160
      round actual weight up to 0.25
      round dimensional weight up to 0.3
      round billable weight up to 2
      zones 2
      up to 10 8.50
      """
    expect run_report(uneven_box, tariff).stdout.lines()[1..6] == [
      "  Sides               12.2 x 10 x 8.5",
      "  Length + girth      49.5 (12.5 x 10 x 8.5), limit 108",
      "  Actual weight       4.2 -> 4.25",
      "  Dimensional weight  14 x 10 x 10 / 160 = 8.75 -> 9",
      "  Billable weight     9 -> 10",
    ]
  })
}

test "rounded charges are itemized" with scenarios {
  with_tool(() => {
    tariff = "{ground}\nround base rate up to 1.1\nround total up to 5"
    expect run_report(one_box, tariff).stdout.lines()[6..] == [
      "  Base rate (zone 2, up to 5), rounded from 8.00   8.80",
      "  Rounding up to a multiple of 5.00                1.20",
      "  Total                                           10.00",
      "",
      "1 priced, 0 refused. Total postage: 10.00",
    ]
  })
}

test "each kind of rounding is shown in its place" with scenarios {
  with_tool(() => {
    tariff = """
      round sides up to 0.5
      size limit 108
      round sides up to 2
      divisor 160
      round actual weight up to 0.25
      round dimensional weight up to 0.3
      round billable weight up to 2
      zones 2
      up to 10 8.52
      round base rate up to 0.05
      surcharge Pickup: 2
      round surcharge up to 0.5
      surcharge Peak: 7.5% of base rate
      round surcharge up to 0.01
      round total up to 0.25
      surcharge Fuel: 8% of total
      """
    expect run_report(uneven_box, tariff) == CommandResult {
      stdout: """
        A (line 2)
          Sides               12.2 x 10 x 8.5
          Length + girth      49.5 (12.5 x 10 x 8.5), limit 108
          Actual weight       4.2 -> 4.25
          Dimensional weight  14 x 10 x 10 / 160 = 8.75 -> 9
          Billable weight     9 -> 10
          Base rate (zone 2, up to 10), rounded from 8.52   8.55
          Pickup                                            2.00
          Peak (7.5% of 8.55), rounded from 0.64125         0.65
          Rounding up to a multiple of 0.25                 0.05
          Fuel (8% of 11.25)                                0.90
          Total                                            12.15

        1 priced, 0 refused. Total postage: 12.15

        """,
    }
  })
}

test "each refused parcel gets a reason and no price" with scenarios {
  with_tool(() => {
    parcels = header + "big,1,10,68.01,10,2\nlead,70.5,1,1,1,2\nfar,1,1,1,1,9\n,x,1,1,1,2"
    expect run_report(parcels, whole_units) == CommandResult {
      exit_code: 1,
      stdout: """
        big (line 2)
          REFUSED: too big: length + girth is 109 (10 x 69 x 10), over the limit of 108

        lead (line 3)
          REFUSED: too heavy: the tariff has no rate for a billable weight of 71

        far (line 4)
          REFUSED: the tariff has no zone 9

        (line 5)
          REFUSED: the weight "x" isn't a number such as 12 or 0.5

        0 priced, 4 refused. Total postage: 0.00

        """,
    }
  })
}

test "a blank zone is refused" with scenarios {
  with_tool(() => {
    expect run_report("{header}A,3,10,5,4, \nB,3,100,5,4,") == CommandResult {
      exit_code: 1,
      stdout: "A (line 2)\n  REFUSED: the zone is blank\n\n"
        + "B (line 3)\n  REFUSED: the zone is blank\n\n0 priced, 2 refused. Total postage: 0.00\n",
    }
  })
}

test "a parcel that's on the size limit is priced, whichever side is typed first" with scenarios {
  with_tool(() => {
    parcels = "{header}A,3,100,2,2,2\nB,3,2,100,2,2\nC,3,2,2,100,2\nD,3,2,100.01,2,2\n"
    expect run_list(parcels) == CommandResult {
      exit_code: 1,
      stdout: """
        id,source,service,zone,postage,reason
        A,line 2,ground,2,8.00,
        B,line 3,ground,2,8.00,
        C,line 4,ground,2,8.00,
        D,line 5,,,,"too big: length + girth is 108.01 (2 x 100.01 x 2), over the limit of 108"

        """,
    }
  })
}

test "a parcel with several faults is refused for the first of them" with scenarios {
  with_tool(() => {
    parcels = """
      id,weight,length,width,height,zone,marks
      A,0,50,50,50,,odd
      B,99,50,50,50,,odd
      C,99,50,50,50,02,odd
      D,99,10,5,4,02,odd
      E,99,10,5,4,02,
      F,99,10,5,4,2,
      """
    expect run_list(parcels) == CommandResult {
      exit_code: 1,
      stdout: """
        id,source,service,zone,postage,reason
        A,line 2,,,,the weight has to be more than 0
        B,line 3,,,,the zone is blank
        C,line 4,,,,"too big: length + girth is 250 (50 x 50 x 50), over the limit of 108"
        D,line 5,,,,"the tariff has no surcharge for the mark ""odd""\"
        E,line 6,,,,the tariff has no zone 02
        F,line 7,,,,too heavy: the tariff has no rate for a billable weight of 99

        """,
    }
  })
}
