// The examples in README.md run as they're shown.
import server/scenarios { CommandResult }
import ./harness { run_with, with_example, write_forecast, write_places, write_units }

const readme: [u8] = embed "../../README.md"
const example_report: [u8] = embed "../../example/report.txt"

test "the README's example" with scenarios {
  set_max_claim_steps(2_000_000_000)
  with_example(() => {
    expect run_with("--earliest 10:00 --latest 15:00")
      == CommandResult { stdout: example_report.utf8_lossy() }
  })
}

test "the README's sheet" with scenarios {
  with_example(() => {
    lines = run_with("--start '2027-04-10 10:00'").stdout
      .lines()
      .map(line => if line.is_empty() { "" } else { "    {line}" })
    expect lines.size > 20 and readme.contains(lines.join("\n"))
  })
}

test "a sheet has the verdicts, the smoky places, their spells and any row's star" with scenarios {
  with_example(() => {
    write_units([
      "North pasture,39.104,-96.6,40,2.5,90,8,60,1000,0,60",
      "Creek strip,39.098,-96.596,12,3.0,85,8,60,600,45,30",
    ])
    write_forecast(9, [
      (1, "290,5,D,900"),
      (1, "300,7,C,1800"),
      (1, "315,9,C,3000"),
      (1, "330,10,B,4200"),
      (1, "340,11,B,5000"),
      (1, "345,12,C,5200"),
      (1, "345,11,C,5000"),
      (1, "350,9,C,4500"),
      (1, "355,7,D,3000"),
      (1, "10,5,E,900"),
      (1, "20,4,F,400"),
    ])
    write_places([
      "Elementary school,35,39.135,-96.585,,",
      "Alvarez home,90,39.101,-96.632,,",
      "Olsen home,90,39.071,-96.622,,",
      "Care home,35,39.082,-96.52,,",
      "Highway,250,39.06,-96.565,39.15,-96.56",
    ])
    expected = """
      Units:  2, making 875,253 g of smoke in 90 puffs
      Places: 5, up to 4.6 miles from a unit
      Winds:  41, as forecast and shifted up to 20° either way
      Smoke:  the highest 15-minute average, in µg/m³
      Start:  Sat 2027-04-10 10:00, with its smoke followed until Sat 2027-04-10 20:00

      Verdict for this start
      Burn                   Verdict     Of limit  Smoke  Limit  Limiting place  Wind
      all units              over limit    220.9%   77.3     35  Care home       20° counterclockwise
      without North pasture  favorable*     55.3%  138.1    250  Highway         20° counterclockwise
      without Creek strip    over limit    204.3%   71.6     35  Care home       11° counterclockwise

      Places with a minute of smoke above 10 µg/m³ or their limit, worst first
      Place      Of limit  Smoke  Limit  As forecast  Wind
      Care home    220.9%   77.3     35          6.9  20° counterclockwise
      Highway       75.3%  188.3    250        184.6  7° counterclockwise

      When to expect it, in any tested wind
      From                  Until                 Place      Miles along the road
      Sat 2027-04-10 10:14  Sat 2027-04-10 11:37  Highway    0.0 to 3.3
      Sat 2027-04-10 10:35  Sat 2027-04-10 11:34  Care home

      * Followed for less than a day after the fire, so smoke could still come back
      Start                 No forecast for
      Sat 2027-04-10 10:00  Sat 2027-04-10 20:00

      This is a planning estimate for the burn leader. Check the weather on the day.

      """

    expect run_with("--start '2027-04-10 10:00'") == CommandResult { stdout: expected }
  })
}
