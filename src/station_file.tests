import ./samples

test "lines may be in any order, with either ending, and names in any case" {
  lines = [
    "CHANNEL North America/Chicago St_Louis,adams,ADAMS",
    "HAZARD Tornado",
    "",
    "COUNTY st_louis \t St.  Louis #1\u{a0} ",
    "# HAZARD fog",
    " \t",
    " HAZARD\tflood ",
    "COUNTY county COUNTY county",
    "COUNTY Adams Adams",
  ]
  station = parse("{each("", "\u{feff}")}{lines.join(each("\n", "\r\n"))}{each("", "\n", "\r\n")}")
  covered = Map<County, Text>.of_pairs([("st_louis", "St.  Louis #1"), ("adams", "Adams")])
  expect station.hazards == ["tornado", "flood"]
  expect station.on_air_names.size == 3 and station.on_air_names["county"] == "COUNTY county"
  expect station.channels.keys() == ["north"]

  north = station.channels["north"]
  expect north.zone.name() == "America/Chicago"
  expect north.hazards == station.hazards and north.on_air_names == covered
}

test "a bad line is refused, with its number" {
  cases: List<(Str, Problem)> = [
    ("HAZARD Flood", :repeated_name),
    ("COUNTY Adams ADAMS COUNTY", :repeated_name),
    ("CHANNEL NORTH UTC adams", :repeated_name),
    ("COUNTY clay ADAMS", :repeated_on_air),
    ("COUNTY clay", :bad_on_air_name),
    ("COUNTY clay \u{a0}", :bad_on_air_name),
    ("COUNTY clay CLAY, MO", :bad_on_air_name),
    ("COUNTY clay CLAY: MO", :bad_on_air_name),
    ("COUNTY clay CLAY|MO", :bad_on_air_name),
    ("COUNTY clay CLAY\tMO", :bad_on_air_name),
    ("COUNTY clay CLAY\rMO", :bad_on_air_name),
    ("COUNTY clay CLAY\u{7f}", :bad_on_air_name),
    ("COUNTY clay CLAY\u{85}MO", :bad_on_air_name),
    ("CHANNEL south America/Springfield adams", :unknown_zone),
    ("CHANNEL south CST6 adams", :unknown_zone),
    ("CHANNEL south UTC clay", :unlisted_county),
    ("CHANNEL south UTC adams,", :bad_name),
    ("CHANNEL so.uth UTC adams", :bad_name),
    ("COUNTY doña DOÑA", :bad_name),
    ("HAZARD {"x".repeat(41)}", :bad_name),
    ("CHANNEL south UTC adams, boone", :malformed),
    ("CHANNEL south UTC", :malformed),
    ("HAZARD flash flood", :malformed),
    ("HAZARD", :malformed),
    ("COUNTY", :malformed),
    ("hazard fog", :malformed),
    (" # fog", :malformed),
  ]
  (line, problem) = cases[each(0..cases.size)]
  expect parse("{samples.file}\n{line}\n\nHAZARD fog\n") fails Invalid(found)
    and found == Invalid { problem, line_number: 11 }
}

expect parse(concat(["HAZARD fog\n\nCOUNTY dona_ana DO", [u8(0xd1)], "A ANA"])) fails Invalid {
  problem: :not_utf8,
  line_number: some(3),
}

expect parse(each("", "COUNTY clay CLAY")) fails Invalid { problem: :no_hazard, line_number: none }
expect parse("HAZARD fog") fails Invalid { problem: :no_county, line_number: none }
expect parse("HAZARD clay\nCOUNTY clay clay").channels.is_empty()
