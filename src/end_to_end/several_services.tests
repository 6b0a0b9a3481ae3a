// How the command chooses among services, and reports the others.
import server/scenarios { CommandResult, run_command, write_file }
import ../main { box_working, chart, ground, header, stopped, with_tool }

test "each parcel goes by its cheapest service, and a tie by the first" with scenarios {
  with_tool(() => {
    home = "surcharge Residential: 4.15 if marked residential"
    write_file("ground.tariff", "{ground}\n{home}\n{chart}")
    write_file(
      "rates/post.tariff",
      """
        round sides up to 1
        size limit 84
        divisor 200
        round billable weight up to 1
        zones 1 4
        up to 5 8 9
        up to 20 18 24
        surcharge Residential: 0 if marked residential
        postcode digits 5
        zone 1 for 1
        zone 4 for 2-9
        """,
    )
    write_file(
      "parcels.csv",
      """
        id,weight,length,width,height,postcode,marks
        A,3,10,5,4,10001,
        B,3,10,5,4,10001,residential
        C,2,10,10,9.5,10001,
        D,12,10,5,4,30301,
        E,3,40,15,10,10001,
        """,
    )
    expect run_command("parcels.csv ground.tariff rates/post.tariff") == CommandResult {
      stdout: """
        A (line 2)
          Service             ground
          Postcode            10001, zone 2
        {box_working()}
          Base rate (zone 2, up to 5)  8.00
          Total                        8.00
          Or post: 8.00

        B (line 3)
          Service             post
          Postcode            10001, zone 1
        {box_working(limit: 84, divisor: 200)}
          Base rate (zone 1, up to 5)  8.00
          Residential                  0.00
          Total                        8.00
          Or ground: 12.15

        C (line 4)
          Service             post
          Postcode            10001, zone 1
          Sides               10 x 10 x 9.5
          Length + girth      50 (10 x 10 x 10), limit 84
          Actual weight       2
          Dimensional weight  10 x 10 x 10 / 200 = 5
          Billable weight     5
          Base rate (zone 1, up to 5)  8.00
          Total                        8.00
          Or ground: 15.00

        D (line 5)
          Service             ground
          Postcode            30301, zone 5
        {box_working(weight: 12)}
          Base rate (zone 5, up to 20)  19.00
          Total                         19.00
          Or post: 24.00

        E (line 6)
          Service             ground
          Postcode            10001, zone 2
          Sides               40 x 15 x 10
          Length + girth      90 (40 x 15 x 10), limit 108
          Actual weight       3
          Dimensional weight  40 x 15 x 10 / 100 = 60
          Billable weight     60
          Base rate (zone 2, up to 70)  40.00
          Total                         40.00
          Not by post: too big: length + girth is 90 (40 x 15 x 10), over the limit of 84

        ground: 3 priced, postage 67.00
        post: 2 priced, postage 16.00
        5 priced, 0 refused. Total postage: 83.00

        """,
    }
  })
}

test "a parcel that all refuse has a line for each, and a bad row has just one" with scenarios {
  with_tool(() => {
    write_file("air.tariff", "size limit 108\ndivisor 100\nzones 2\nup to 70 12\n")
    write_file(
      "parcels.csv",
      "id,weight,length,width,height,zone,note\n"
        + "A,3,10,5,4,2,\nB,80,10,5,4,5,\"Dock 4\nrear\"\nC,3x,10,5,4,2,\n",
    )
    expect run_command("parcels.csv air.tariff ground.tariff") == CommandResult {
      exit_code: 1,
      stdout: """
        A (line 2)
          Service             ground
        {box_working()}
          Base rate (zone 2, up to 5)  8.00
          Total                        8.00
          Or air: 12.00

        B (lines 3-4)
          REFUSED by air: the tariff has no zone 5
          REFUSED by ground: too heavy: the tariff has no rate for a billable weight of 80

        C (line 5)
          REFUSED: the weight "3x" isn't a number such as 12 or 0.5

        air: 0 priced, postage 0.00
        ground: 1 priced, postage 8.00
        1 priced, 2 refused. Total postage: 8.00

        """,
    }
  })
}

test "a blank zone or an unknown mark only puts a service out of the running" with scenarios {
  with_tool(() => {
    write_file("bike.txt", "size limit 60\ndivisor 100\nzones city\nup to 10 6\n")
    write_file("ground.tariff", "{ground}\nsurcharge Signature: 3 if marked signed\n{chart}")
    write_file(
      "parcels.csv",
      """
        id,weight,length,width,height,zone,postcode,marks
        A,3,10,5,4,,10001,
        B,3,10,5,4,city,,
        C,3,10,5,4,city,10001,signed
        D,3,10,5,4,5,10001,
        """,
    )
    expect run_command("parcels.csv bike.txt ground.tariff") == CommandResult {
      stdout: """
        A (line 2)
          Service             ground
          Postcode            10001, zone 2
        {box_working()}
          Base rate (zone 2, up to 5)  8.00
          Total                        8.00
          Not by bike.txt: the zone is blank

        B (line 3)
          Service             bike.txt
        {box_working(limit: 60)}
          Base rate (zone CITY, up to 10)  6.00
          Total                            6.00
          Not by ground: the tariff has no zone for the postcode ""

        C (line 4)
          Service             ground
          Postcode            10001, zone 2
        {box_working()}
          Base rate (zone 2, up to 5)   8.00
          Signature                     3.00
          Total                        11.00
          Not by bike.txt: the tariff has no surcharge for the mark "signed"

        D (line 5)
          Service             ground
          Postcode            10001, zone 2
        {box_working()}
          Base rate (zone 2, up to 5)  8.00
          Total                        8.00
          Not by bike.txt: the tariff has no zone 5

        bike.txt: 1 priced, postage 6.00
        ground: 3 priced, postage 27.00
        4 priced, 0 refused. Total postage: 33.00

        """,
    }
  })
}

test "totals are compared to a fraction of a cent" with scenarios {
  with_tool(() => {
    start = "size limit 108\ndivisor 100\nzones 2\nup to 5"
    write_file("a.tariff", "{start} 8\nsurcharge Fuel: 10.01% of total\nround total up to 0.05\n")
    write_file("b.tariff", "{start} 8\nsurcharge Fuel: 10.05% of total\n")
    write_file("c.tariff", "{start} 8.80\nsurcharge Fuel: 0.01% of total\n")
    expect run_command("parcels.csv a.tariff b.tariff c.tariff") == CommandResult {
      stdout: """
        A (line 2)
          Service             c
        {box_working()}
          Base rate (zone 2, up to 5)  8.80
          Fuel (0.01% of 8.80)         0.00088
          Total                        8.80088
          Or a: 8.85
          Or b: 8.804

        a: 0 priced, postage 0.00
        b: 0 priced, postage 0.00
        c: 1 priced, postage 8.80088
        1 priced, 0 refused. Total postage: 8.80088

        """,
    }
  })
}

test "a name that's repeated, a mistake or a missing column in any stops the run" with scenarios {
  with_tool(() => {
    for path in ["plain.tariff", "old/ground.tariff"] { write_file(path, ground) }
    expect run_command("parcels.csv ground.tariff old/ground.tariff")
      == stopped(`old/ground.tariff: there's already a service called "ground"`)

    write_file("ground.tariff", "{ground}\n{chart}")
    expect run_command("parcels.csv plain.tariff ground.tariff")
      == stopped(`parcels.csv, line 1: the header has no "postcode" column`)

    write_file("ground.tariff", "{ground}\ndivisor 166")
    expect run_command("parcels.csv plain.tariff ground.tariff")
      == stopped("ground.tariff, line 7: there's already a divisor")
  })
}

test "a service's name can't put a control character in the report" with scenarios {
  with_tool(() => {
    for name in ["a\u{1b}", "b\u{1b}"] { write_file(name, ground) }
    write_file("parcels.csv", "{header}A,3,10,5,4,2\nB,3,10,5,4,9\n")
    report = run_command("parcels.csv a\u{1b} b\u{1b}").stdout
    expect report.count("\u{fffd}") == 6 and not report.contains("\u{1b}")
  })
}
