// How the command charges surcharges, and the slips that mustn't add or drop one.
import server/scenarios { CommandResult, run_command }
import ../main {
  box_working, ground, header, list_header, marks_header, one_box, run_list, run_report, stopped,
  uneven_box, with_tool,
}

test "surcharges are itemized by name" with scenarios {
  with_tool(() => {
    tariff = "{ground}\nSurcharge Home delivery: 4.65\nsurcharge Fuel: 16.25% OF TOTAL"
    expect run_report(one_box, tariff).stdout.lines()[6..10] == [
      "  Base rate (zone 2, up to 5)   8.00",
      "  Home delivery                 4.65",
      "  Fuel (16.25% of 12.65)        2.055625",
      "  Total                        14.705625",
    ]
  })
}

test "a surcharge sees a rounding of the sides that the size limit doesn't" with scenarios {
  with_tool(() => {
    // The parcel's length plus girth is 49.2 as typed, and 51 once it's rounded.
    tariff = "size limit 50\nround sides up to 1\ndivisor 139\nzones 2\nup to 10 8\n"
      + "surcharge Large: 5 if length plus girth over 50"
    expect run_report(uneven_box, tariff).stdout.ends_with("Total postage: 13.00\n")
  })
}

test "`and` binds more tightly than `or`, and a surcharge is charged just once" with scenarios {
  with_tool(() => {
    tariff = """
      {ground}
      surcharge Remote: 6 if marked home and zone 5 or marked island
      surcharge Handling: 3 if length over 10 or billable weight over 3
      """
    parcels = """
      id,weight,length,width,height,zone,marks
      A,3,10,5,4,2,home
      B,3,10,5,4,5,HOME
      C,3,10,5,4,2,island
      D,3,10,5,4,5,home island
      E,3,4,10.1,5,2,
      F,3.1,4,10.1,5,2,
      """
    expect run_list(parcels, tariff) == CommandResult {
      stdout: """
        id,source,service,zone,postage,reason
        A,line 2,ground,2,8.00,
        B,line 3,ground,5,16.00,
        C,line 4,ground,2,14.00,
        D,line 5,ground,5,16.00,
        E,line 6,ground,2,11.00,
        F,line 7,ground,2,11.00,

        """,
    }
  })
}

test "a misspelled mark or heading is never priced without its surcharge" with scenarios {
  with_tool(() => {
    tariff = "{ground}\nsurcharge Home delivery: 4.15 if marked home"
    parcels = "marks,{header}home,A,1,1,1,1,2\n,B,1,1,1,1,2\nhmoe,C,1,1,1,1,2"
    expect run_report(parcels, tariff).stdout.ends_with("""
      C (line 4)
        REFUSED: the tariff has no surcharge for the mark "hmoe"

      2 priced, 1 refused. Total postage: 20.15

      """)

    expect run_report("mark,{header}home,A,1,1,1,1,2", tariff)
      == stopped(`parcels.csv, line 1: the header has no "marks" column`)
  })
}

test "every mark is checked, and one that's only beside `and` or `or` is known" with scenarios {
  with_tool(() => {
    tariff = "{ground}\nsurcharge Remote: 6 if marked home and zone 5 or marked island"
    parcels =
      "marks,{header}home,A,1,1,1,1,5\nhome,B,1,1,1,1,2\nisland,C,1,1,1,1,2\nhome isle,D,1,1,1,1,2"
    expect run_report(parcels, tariff).stdout.ends_with("""
      D (line 5)
        REFUSED: the tariff has no surcharge for the mark "isle"

      3 priced, 1 refused. Total postage: 38.00

      """)

    expect run_report(parcels, tariff).exit_code == 1
    expect run_report(one_box, tariff)
      == stopped(`parcels.csv, line 1: the header has no "marks" column`)
  })
}

test "a stray character in a tariff's mark stops the run, and drops no surcharge" with scenarios {
  (ending, message) = each(
    ("\u{a0}", "a mark has U+00A0 in it, which can't be seen. Type the line again"),
    ("\u{200b}", "a mark has U+200B in it, which can't be seen. Type the line again"),
    (", or zone 5", `the mark "residential," can't have a comma in it`),
  )

  with_tool(() => {
    tariff = "{ground}\nsurcharge Residential: 4 if marked residential\n"
      + "surcharge Peak: 6 if marked residential{ending}\n"
    list = run_list("{marks_header}A,3,10,5,4,2,residential\n", tariff)
    expect list == stopped("ground.tariff, line 8: {message}")
    expect run_command("parcels.csv ground.tariff") == list
  })
}

test "a comma between a tariff's zones stops the run" with scenarios {
  with_tool(() => {
    expect run_list(one_box, ground.replace("2   5", "2, 5"))
      == stopped(`ground.tariff, line 3: the zone "2," can't have a comma in it`)
  })
}

test "a surcharge that's written twice stops the run, and isn't charged twice" with scenarios {
  with_tool(() => {
    tariff = """
      {ground}
      surcharge Fuel: 10% of total
      round surcharge up to 0.01
      surcharge Pickup: 1
      surcharge  FUEL : 12% of total
      """
    expect run_list(one_box, tariff) == stopped(
      `ground.tariff, line 10: there's already a surcharge called "FUEL" for the same parcels`
    )
  })
}

test "one name may have two conditions, and a name or a comment any commas" with scenarios {
  with_tool(() => {
    tariff = """
      {ground}
      # pasted,\u{a0}from the carrier's page
      surcharge Remote,\u{a0}by sea: 6 if marked île
      surcharge Handling: 2 if zone 5
      surcharge Handling: 3 if actual weight over 4
      """
    parcels = "{marks_header}A,3,10,5,4,2,île\nB,3,10,5,4,5,\nC,4.5,10,5,4,5,île\n"
    expect run_list(parcels, tariff) == CommandResult {
      stdout: list_header
        + "A,line 2,ground,2,14.00,\nB,line 3,ground,5,12.00,\nC,line 4,ground,5,21.00,\n",
    }
  })
}

test "a name that's pasted with an unseen space doesn't repeat the typed one" with scenarios {
  with_tool(() => {
    tariff = "{ground}\nsurcharge Fuel: 1\nsurcharge Fuel{each("\u{a0}", "\u{200b}")}: 2\n"
    expect run_list(one_box, tariff)
      == CommandResult { stdout: "{list_header}A,line 2,ground,2,11.00,\n" }
  })
}

test "a time in a surcharge's name isn't taken for its fee" with scenarios {
  with_tool(() => {
    parcels = "{marks_header}A,3,10,5,4,2,early\n"
    for slip in ["By 10:30 if marked early", "Zone 5:4"] {
      expect run_list(parcels, "{ground}\nsurcharge {slip}\n") == stopped(
        "ground.tariff, line 7: expected a colon after the surcharge's name. "
          + "One between two digits is part of the name"
      )
    }

    tariff = "{ground}\nsurcharge By 10:30: 5 if marked early\nsurcharge Fuel:5\n"
    expect run_report(parcels, tariff) == CommandResult {
      stdout: """
        A (line 2)
        {box_working()}
          Base rate (zone 2, up to 5)   8.00
          By 10:30                      5.00
          Fuel                          5.00
          Total                        18.00

        1 priced, 0 refused. Total postage: 18.00

        """,
    }
  })
}
