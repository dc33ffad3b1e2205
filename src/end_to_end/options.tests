// What the options do, and which values are refused.
import server/scenarios
import ./harness { refusal, run_with, with_example, write_forecast }

test "each option has its effect" with scenarios {
  with_example(() => {
    noon = "--earliest 12:00 --latest 12:00"
    expect run_with(noon).stdout.contains("Starts: 1 favorable, 1 over a limit, 1 not rated")
    expect run_with("{noon} --follow 60").stdout.contains(" 0 not rated")
    expect run_with("{noon} --shift 180").stdout.contains("Starts: 0 favorable")
    expect run_with("{noon} --shift 0").stdout.contains("Winds:  1, as forecast\n")
    expect run_with("{noon} --shift-step 10").stdout.contains("Winds:  5, ")
    expect run_with("{noon} --average 1440").stdout.contains("Starts: 2 favorable")
    expect run_with("--earliest 12:00 --latest 12:30 --interval 25").stdout.contains("10 12:25")
  })
}

test "a start is refused if it's malformed, or in an hour that has no row" with scenarios {
  with_example(() => {
    write_forecast(10, [(2, "270,12,C,3000"), (1, "270,12,C,"), (1, "270,12,C,3000")])
    for start in ["2027-04-10 14:00", "2027-04-10 09:59", "9999-12-31 23:59"] {
      expect run_with("--start '{start}'")
        == refusal("--start {start} isn't in the forecast's hours")
    }

    for start in [
      "",
      "10:00",
      "2027-04-10",
      "2027-04-10T10:00",
      "2027-04-31 10:00",
      "2027-04-10 24:00",
      "2027-04-10 10:60",
      "2027-04-10 10:00:30",
      "2027-04-10 10:00 pm",
    ] {
      expect run_with("--start '{start}'")
        == refusal(`--start needs a date and a time, as in "2027-04-10 10:00"`)
    }

    // A row with an empty cell is still a row, and so is the last one in its last minute.
    for start in ["2027-04-10 12:00", "2027-04-10 13:59"] {
      expect run_with("--start '{start}'").stdout.contains("Start:  Sat {start}, not rated\n")
    }
  })
}

test "the schedule's options don't affect a sheet" with scenarios {
  with_example(() => {
    sheet = run_with("--start '2027-04-10 12:07' --shift 0")
    expect sheet.stdout.contains("Start:  Sat 2027-04-10 12:07, with its smoke followed until ")
    for options in ["--earliest 22:00", "--earliest 15:00 --latest 10:00", "--interval 1440"] {
      expect run_with("--start '2027-04-10 12:07' --shift 0 {options}") == sheet
    }
  })
}

test "a notice needs a start, and is from 1 to 1,000,000" with scenarios {
  with_example(() => {
    for options in ["--notice 20", "--notice 10"] {
      alone = run_with(options)
      expect alone.exit_code == 2 and alone.stdout == "" and alone.stderr.contains("--start")
    }

    noon = "--start '2027-04-10 12:00' --shift 0"
    for notice in ["0", "1000001", "2.5"] {
      refused = run_with("{noon} --notice {notice}")
      expect refused.exit_code == 2 and refused.stderr.contains("--notice")
    }

    expect run_with("{noon} --notice 1").exit_code == 0
    expect run_with("{noon} --notice 1000000").stdout.contains(" above 1,000,000 µg/m³ or ")
  })
}
