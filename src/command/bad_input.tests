// An input that has a mistake is refused, and one that only looks like it isn't.
import server/scenarios { read_file, run_command, write_file }
import ../main { command, expect_refused, figures_in, maybe_run_earlier, report_lines, with_map }
import ../samples { collection, feature, with_radius }
import ./maps { disputed_code, group, map_of, shape, west_and_east }

test "an input that isn't UTF-8 is a mistake" with scenarios {
  with_map(west_and_east(), () => {
    maybe_run_earlier()
    latin1: List<u8> = [0xe9]
    rows = west_and_east().files().customers
    write_file("customers", concat([rows, "zo", latin1, ",heating,01,1,1,yes"]))
    expect_refused(command, 1, "customers: it isn't UTF-8 text")
  })
}

test "a trade that isn't known is a mistake" with scenarios {
  with_map(disputed_code(), () => {
    maybe_run_earlier()
    write_file("depots", "depot,trade,capacity\nA,plumbing,\nB,plumbing,\nB,roofing,\n")
    mistake = `the trade is "roofing", but has to be plumbing, heating or electrical`
    expect_refused(command, 1, "depots: line 4: {mistake}")
  })
}

test "a mistake in the overrides names its line" with scenarios {
  (rows, mistake) = each(
    ("plumbing,02,B\nheating,02,B\nplumbing,02,B", "line 4: 02 is listed twice for plumbing"),
    ("plumbing,77,A\nplumbing,77,B", "line 3: 77 is listed twice for plumbing"),
    ("plumbing,02,Zed", "line 2: Zed isn't in the list of depots"),
    ("plumbing,02,B\nplumbing,03,", "line 3: depot is blank"),
  )
  var map = disputed_code()
  map.depots.push("B,heating,")
  map.overrides.push(rows)
  with_map(map, () => {
    maybe_run_earlier()
    expect_refused("{command} --overrides overrides", 1, "overrides: {mistake}")
  })
}

// Stray quotes

const hidden_row =
  "this row spans lines and may hide another, so look for a stray \" such as a ditto mark"

fn write_noted_customers(rows: Str) {
  write_file("customers", "customer,trade,postal_code,latitude,longitude,contract,note\n{rows}")
}

test "ditto marks can't hide a customer" with scenarios {
  with_map(disputed_code(), () => {
    maybe_run_earlier()
    write_noted_customers(
      "a,plumbing,01,1,1,yes,side door\nb,plumbing,01,1,1,yes,\"\nc,plumbing,99,1,1,yes,\"\n"
    )
    expect_refused(command, 1, "customers: line 3: {hidden_row}")
  })
}

test "ditto marks can't hide an override" with scenarios {
  with_map(disputed_code(), () => {
    maybe_run_earlier()
    write_file("overrides", "trade;note;postal_code;depot\nplumbing;\";03;A\nplumbing;\";04;B\n")
    expect_refused("{command} --overrides overrides", 1, "overrides: line 2: {hidden_row}")
  })
}

test "a note may span lines, with one separator fewer than the header" with scenarios {
  with_map(map_of(customers: [], neighbors: ["01,"]), () => {
    write_noted_customers(
      "c1,plumbing,01,1,1,yes,\"Gate, yard, shed,\nthen left, up, in\"\nc2,plumbing,99,1,1,yes,\n"
    )
    ran = run_command(command)
    expect ran.exit_code == 0
    expect ran.stderr == "postalize: warning: 99 isn't in the list of neighbors\n"
    expect report_lines("plumbing.csv")[1..] == ["01,A"]
    expect report_lines("exceptions.csv")[1..]
      == ["plumbing,c2,99,A,postal code isn't in the list of neighbors"]
    expect figures_in(ran.stdout) == [
      "codes assigned 1 0 0",
      "customers kept 1 0 0",
      "customers lost 1 0 0",
      "contract exceptions 1 0 0",
    ]
  })
}

// Circles

fn pin_with_radius(radius: Str) -> Text {
  with_radius(feature("B", "plumbing", "[2,1]", "Point"), radius)
}

test "a territory that's drawn as a circle isn't skipped as a pin" with scenarios {
  with_map(disputed_code(), () => {
    maybe_run_earlier()
    write_file("shapes", collection([shape("A"), shape("B"), pin_with_radius("150000")]))
    message =
      `shapes: "features[2].properties.radius": makes this pin a circle, so draw it as a polygon`
    expect_refused(command, 1, message)
  })
}

// Several neighbors in a row

const one_pair = "but each row takes one pair of codes, or a code and a blank neighbor"

test "a second column of neighbors isn't ignored" with scenarios {
  with_map(disputed_code(), () => {
    maybe_run_earlier()
    write_file("neighbors", "postal_code,neighbor,neighbor2\n01,02,03\n02,03,\n")
    message = "neighbors: the first row has a column called neighbor2, {one_pair}"
    expect_refused(command, 1, message)
  })
}

test "a list of neighbors in one cell isn't taken for a code, and nor is N/A" with scenarios {
  with_map(disputed_code(), () => {
    maybe_run_earlier()
    cell = each("03, 04", "N/A")
    write_file("neighbors", "postal_code,neighbor\n01,02\n02,\"{cell}\"\n")
    message = "neighbors: line 3: neighbor is \"{cell}\", {one_pair}"
    expect_refused("{command} --fill-gaps 5", 1, message)
  })
}

test "codes may have spaces and hyphens, and other columns and plain pins are ignored"
    with scenarios {
  map = map_of(
    customers: [group(2, "K1A 0B1", :in_a), group(2, "K1-2", :in_b)],
    neighbors: [],
    shapes: [shape("A"), shape("B"), pin_with_radius("null")],
  )
  with_map(map, () => {
    write_file(
      "neighbors",
      "postal_code,neighbor,neighbor_name\nK1A 0B1,K1-2,\"Hill, north/east\"\n",
    )
    ran = run_command(command)
    expect ran.exit_code == 0 and ran.stderr == ""
    expect report_lines("plumbing.csv")[1..] == ["K1-2,B", "K1A 0B1,A"]
    expect Set.of(report_lines("codes.csv")[1..].map(line => copy line.split(',').list()[1]))
      == Set.of(["K1-2", "K1A 0B1"])
    expect figures_in(ran.stdout) == ["codes assigned 2 0 0", "customers kept 4 0 0"]
  })
}
