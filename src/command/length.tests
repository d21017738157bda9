// Tests of the default sizes, and of searches that are too long or have nothing to test.
import server/scenarios { CommandResult, run_command }
import ../main { expect_invalid, refused, with_tool }

fn evenly_spaced(sensors: Size) -> Text { List.filled_by(sensors, i => "{i + 1}").join(" ") }

fn too_long(subsets: Str, max_sensors: Int) -> CommandResult {
  refused(2, "this would test {subsets} subsets; give --max-sensors {max_sensors} to go ahead")
}

test "the default tests every size if that makes few subsets, even above 20 sensors"
    with scenarios {
  tower = List.filled_by(21, i => "{i * i}").join(" ")
  with_tool(() => {
    expect run_command("{tower} --degree 18 --max-error 0").stdout
      .contains("Tested 1,562 subsets of 18 to 21 sensors")
  })
}

test "a default search that would take days is refused" with scenarios {
  with_tool(() => {
    expect run_command("{evenly_spaced(60)} --degree 10") == too_long("418,094,152,866", 11)
  })
}

test "a search's length leaves out the failed sensors" with scenarios {
  failures = List.filled_by(48, i => "--failed {i + 13}").join(" ")
  with_tool(() => {
    expect run_command("{evenly_spaced(845)} --failed 400") == too_long("100,201,790", 3)

    output = run_command("{evenly_spaced(60)} --degree 10 {failures} --at 6").stdout
    expect output.starts_with("Derivative 1 at 6, from 11 of 60 sensors\n")
    expect output.contains("Tested 78 subsets of 10 to 11 sensors, and found 13 accurate enough.")
  })
}

test "a search's length is exact, even if it doesn't fit in a word" with scenarios {
  with_tool(() => {
    expect run_command("{evenly_spaced(100)} --degree 50")
      == too_long("199,804,427,433,372,226,016,001,220,056", 51)
  })
}

test "a bad argument or layout is refused before a search's length" with scenarios {
  tower = "{evenly_spaced(60)} --degree 10"
  with_tool(() => {
    expect run_command("{tower} 7") == refused(2, "two sensors are at 7")
    expect run_command("{tower} --failed 0") == refused(2, "--failed: there's no sensor at 0")
    expect_invalid("{tower} --weight-bits 2", "--weight-bits")
    expect_invalid("{tower} 7 --max-bias 1", "--max-bias needs --bound")
    expect_invalid("{tower} 7 --noise 0", "--noise needs --bound")
  })
}

test "a search with nothing to test is refused at once" with scenarios {
  most = each(7, 8)
  reason = "no subset of up to {most} sensors is exact to --degree 10"
  with_tool(() => {
    expect run_command("{evenly_spaced(60)} --degree 10 --max-sensors {most}")
      == refused(1, "{reason}; raise --max-sensors to test larger ones")
  })
}
