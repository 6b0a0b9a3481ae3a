// Runs the real main on a simulated machine. The tests in end_to_end/, which has a file for each
// topic, share these fixtures.
import server/scenarios { CommandResult, run_command, start_command, write_file }

pub const rates = """
  zones      2   5
  up to 5    8  10
  up to 20  15  19
  up to 70  40  55
  """

// A tariff that rounds nothing. A rule that's added below it is on line 7.
pub const ground = "size limit 108\ndivisor 100\n{rates}"

pub const chart = """
  postcode digits 5 9
  zone 2 for 100-149 606
  zone 5 for 021 150-599 60614
  """

pub const header = "id,weight,length,width,height,zone\n"
pub const marks_header = "id,weight,length,width,height,zone,marks\n"
pub const list_header = "id,source,service,zone,postage,reason\n"

// By `ground`, this costs 8.00.
pub const one_box = "{header}A,3,10,5,4,2\n"

// Its weight and two of its sides are fractions, so that roundings show.
pub const uneven_box = "{header}A,4.2,12.2,10,8.5,2\n"

// The report's working for a box of 10 x 5 x 4 that's billed by its actual weight.
pub fn box_working(limit: Int = 108, divisor: Int = 100, weight: Int = 3) -> Text {
  """
      Sides               10 x 5 x 4
      Length + girth      28 (10 x 5 x 4), limit {limit}
      Actual weight       {weight}
      Dimensional weight  10 x 5 x 4 / {divisor} = {200 / divisor}
      Billable weight     {weight}
    """
}

// The report on `one_box` by `ground`, below its heading.
pub const near_box = """
  {box_working()}
    Base rate (zone 2, up to 5)  8.00
    Total                        8.00

  """

pub fn with_tool(scene: fn()) {
  files: [(Str, [u8])] = [("parcels.csv", one_box), ("ground.tariff", ground)]
  scenarios.run(main, autostart: false, files: files, scene)
}

// These two price the parcels by one service, which is called ground.
pub fn run_report(parcels: [u8], tariff: [u8] = ground) -> CommandResult {
  write_inputs(parcels, tariff)
  run_command("parcels.csv ground.tariff")
}

pub fn run_list(parcels: [u8], tariff: [u8] = ground) -> CommandResult {
  write_inputs(parcels, tariff)
  run_command("--csv parcels.csv ground.tariff")
}

fn write_inputs(parcels: [u8], tariff: [u8]) {
  write_file("parcels.csv", parcels)
  write_file("ground.tariff", tariff)
}

pub fn stopped(message: Str) -> CommandResult {
  CommandResult { exit_code: 2, stderr: "postage: {message}\n" }
}

test "a file that can't be used stops the run before any price" with scenarios {
  with_tool(() => {
    expect run_command("parcels.csv missing") == stopped("missing: no such file or folder")
    expect run_command("parcels.csv").exit_code == 2
    expect run_report(ground) == stopped(`parcels.csv, line 1: the header has no "id" column`)
    expect run_report(one_box, "{ground}\ndivisor 166")
      == stopped("ground.tariff, line 7: there's already a divisor")
    expect run_report(one_box, "")
      == stopped(`ground.tariff: there's no size limit. Add a line such as "size limit 165"`)
  })
}

test "a reader that goes away ends the tool with 141" with scenarios {
  with_tool(() => {
    process = start_command("{each("", "--csv ")}parcels.csv ground.tariff")
    process.close_output()
    expect process.wait_for_exit(1m) == 141
  })
}
