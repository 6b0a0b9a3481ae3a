// How the command reads bytes that aren't UTF-8.
import server/scenarios { CommandResult }
import ../encoding
import ../main { ground, header, list_header, one_box, run_list, run_report, stopped, with_tool }

type HighByte = u8 where it >= 0x80

// The bytes from 0x80 to 0x9F, as Python's cp1252 reads them. The five that it lacks are as they
// are in Latin-1.
const windows_signs = "€\u{81}‚ƒ„…†‡ˆ‰Š‹Œ\u{8d}Ž\u{8f}" + "\u{90}‘’“”•–—˜™š›œ\u{9d}žŸ"

test "a spreadsheet's Windows-1252 is read, and its UTF-16 is refused" with scenarios {
  with_tool(() => {
    parcels = concat([header, "Caf", [0xe9], ",1,1,1,1,2"])
    expect run_report(parcels).stdout.starts_with("Café (line 2)\n")

    var utf16: List<u8> = [0xff, 0xfe]
    for byte in one_box.bytes { utf16.put_le16(byte) }
    expect run_report(utf16) == stopped("parcels.csv: this isn't plain text. Save it as UTF-8")
  })
}

test "one Windows-1252 byte doesn't spoil a spreadsheet's UTF-8" with scenarios {
  with_tool(() => {
    parcels = concat(["\u{feff}{one_box}Caf", [0xe9], ",1,1,1,1,2"])
    expect run_report(parcels).stdout.ends_with("2 priced, 0 refused. Total postage: 16.00\n")
  })
}

test "no byte in a comment or an ignored column changes the report" (byte: HighByte, has_bom: Bool)
    with scenarios {
  with_tool(() => {
    bom = if has_bom { "\u{feff}" } else { "" }
    tariff = "{bom}size limit 108\ndivisor 139\nzones Île\nup to 10 8\nsurcharge Dépôt: 1 # "
    parcels = "{bom}id,weight,length,width,height,zone,note\nZoë 📦,1,1,1,1,Île,"
    plain = run_report(parcels, tariff)
    expect plain.exit_code == 0
    expect run_report(concat([parcels, [byte]]), concat([tariff, [byte], " more"])) == plain
  })
}

test "an id that Excel saved on Windows is printed as it was typed" with scenarios {
  with_tool(() => {
    parcels = concat([header, "O", [0x92], "Neil ", [0x80], ",3,10,5,4,2\r\n"])
    expect run_report(parcels).stdout.starts_with("O\u{2019}Neil € (line 2)\n")
    expect run_list(parcels)
      == CommandResult { stdout: "{list_header}O\u{2019}Neil €,line 2,ground,2,8.00,\n" }
  })
}

test "each byte that isn't UTF-8 is its Windows-1252 character, in either file" with scenarios {
  with_tool(() => {
    bytes = List.filled_by(0x80, at => u8(0x80 + at))
    chars = windows_signs.char_list() + bytes[0x20..].map(byte => Char(byte))
    saved = bytes.flat_map(byte => concat(["<", [byte], ">"]))
    typed = chars.map(char => "<{char}>").join("")
    expect encoding.decode(saved) == typed

    reports = [saved, copy typed.bytes].map(text => {
      tariff = concat([ground, "\nsurcharge ", text, ": 1"])
      run_report(concat([header, text, ",3,10,5,4,2"]), tariff)
    })

    expect reports[0] == reports[1] and reports[0].exit_code == 0
  })
}

test "a comment may hold a Windows ellipsis, but can't hide a rule behind U+0085" with scenarios {
  with_tool(() => {
    dots = concat([ground, "\n# fuel", [0x85], " see below\nsurcharge Fuel: 5"])
    expect run_report(one_box, dots).stdout.ends_with("Total postage: 13.00\n")

    hidden = "{ground}\n# fuel\u{85}surcharge Fuel: 5"
    expect run_report(one_box, hidden) == stopped(
      "ground.tariff, line 7: there's a soft line break or a page break in this line. "
        + "Use a plain line break in place of U+0085"
    )
  })
}
