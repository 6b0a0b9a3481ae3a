// How the command finds zones by a tariff's chart, and the charts that it refuses.
import server/scenarios { CommandResult, run_command, write_file }
import ../main {
  box_working, chart, ground, list_header, near_box, run_list, run_report, stopped, with_tool,
}

const chicago = "id,weight,length,width,height,postcode\nA,3,10,5,4,60614\nB,3,10,5,4,60614-1234\n"

const far_box = """
  {box_working()}
    Base rate (zone 5, up to 5)  10.00
    Far                           1.50
    Total                        11.50

  """

test "a chart gives each postcode its zone, which surcharges see too" with scenarios {
  with_tool(() => {
    tariff = "{ground}\nsurcharge Far: 1.50 if zone 5\n{chart}\n"
    parcels = "id,weight,length,width,height,postcode\nA,3,10,5,4,14999\nB,3,10,5,4,15000\n"
      + "C,3,10,5,4,60615\nD,3,10,5,4, 60614-1234 \nE,3,10,5,4,02134\nF,3,10,5,4,2134\n"
      + "G,3,10,5,4,60000\nH,3,10,5,4,\nI,3,50,20,10,SW1A 1AA\n"
    expect run_report(parcels, tariff) == CommandResult {
      exit_code: 1,
      stdout: """
        A (line 2)
          Postcode            14999, zone 2
        {near_box}
        B (line 3)
          Postcode            15000, zone 5
        {far_box}
        C (line 4)
          Postcode            60615, zone 2
        {near_box}
        D (line 5)
          Postcode            60614-1234, zone 5
        {far_box}
        E (line 6)
          Postcode            02134, zone 5
        {far_box}
        F (line 7)
          REFUSED: the tariff has no zone for the postcode "2134"

        G (line 8)
          REFUSED: the tariff has no zone for the postcode "60000"

        H (line 9)
          REFUSED: the tariff has no zone for the postcode ""

        I (line 10)
          REFUSED: too big: length + girth is 110 (50 x 20 x 10), over the limit of 108

        5 priced, 4 refused. Total postage: 50.50

        """,
    }
  })
}

test "an entry as long as the longest postcode gives the list its zone" with scenarios {
  with_tool(() => {
    tariff = "{ground}\npostcode digits 9 5\nzone 2 for 606\nzone 5 for 606141234\n"
    expect run_list(chicago, tariff) == CommandResult {
      stdout: "{list_header}A,line 2,ground,2,8.00,\nB,line 3,ground,5,10.00,\n",
    }
  })
}

test "entries that overlap stop the run" with scenarios {
  with_tool(() => {
    parcels = "id,weight,length,width,height,postcode\nA,3,10,5,4,14999\n"
    tariff = "{ground}\npostcode digits 5\nzone 2 for 100-149\nzone 5 for 149-599\n"
    expect run_report(parcels, tariff)
      == stopped("ground.tariff, line 9: 149-599 overlaps 100-149, in zone 2")
  })
}

test "an entry that's too long for any postcode stops the run" with scenarios {
  with_tool(() => {
    write_file("parcels.csv", chicago)
    write_file(
      "ground.tariff",
      "{ground}\npostcode digits 5\nzone 2 for 606\nzone 5 for 021 606144\n",
    )
    expect run_command("{each("", "--csv ")}parcels.csv ground.tariff")
      == stopped("ground.tariff, line 9: 606144 is too long for a postcode of 5 digits")
  })
}

test "a size limit below the chart stops the run" with scenarios {
  with_tool(() => {
    unlimited = ground.trim_prefix("size limit 108\n")
    tariff = "{unlimited}\npostcode digits 5\nzone 2 for 606\nsize limit 108\n"
    expect run_report(chicago, tariff)
      == stopped("ground.tariff, line 8: this line has to come above the postcode chart")
  })
}
