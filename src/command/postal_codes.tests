// Which codes are real, and which spellings are one code.
import server/scenarios { run_command, write_file }
import ../main { command, figures_in, report_lines, with_map }
import ./maps { group, map_of, shape, west_and_east }

test "a code that isn't in the list of neighbors gets no depot, and covers nobody" with scenarios {
  map = map_of(
    customers: [
      group(2, "02134", :in_a, has_contract: true),
      group(1, "02135", :in_b),
      group(1, "2134", :in_a, has_contract: true),
      group(1, "02134-1234", :in_b, has_contract: true),
      group(1, "N/A", :in_a, has_contract: true),
      group(1, "N/A", :in_b),
    ],
    neighbors: ["02134,02135"],
  )
  with_map(map, () => {
    ran = run_command(command)
    expect ran.exit_code == 0
    expect report_lines("plumbing.csv")[1..] == ["02134,A", "02135,B"]
    expect report_lines("exceptions.csv")[1..] == [
      "plumbing,c4,2134,A,postal code isn't in the list of neighbors",
      "plumbing,c5,02134-1234,B,postal code isn't in the list of neighbors",
      "plumbing,c6,N/A,A,postal code isn't in the list of neighbors",
    ]
    expect report_lines("changes.csv")[1..] == [
      "plumbing,c4,2134,yes,lost,A,",
      "plumbing,c5,02134-1234,yes,lost,B,",
      "plumbing,c6,N/A,yes,lost,A,",
      "plumbing,c7,N/A,no,lost,B,",
    ]
    expect figures_in(ran.stdout) == [
      "codes assigned 2 0 0",
      "customers kept 3 0 0",
      "customers lost 4 0 0",
      "contract exceptions 3 0 0",
    ]
    expect ran.stderr.lines() == [
      "postalize: warning: 02134-1234 isn't in the list of neighbors",
      "postalize: warning: 2134 isn't in the list of neighbors",
      "postalize: warning: N/A isn't in the list of neighbors",
    ]
  })
}

test "a code that's listed with a blank neighbor is real" with scenarios {
  map = map_of(
    customers: [
      group(2, "01", :in_a),
      group(1, "02", :in_b, has_contract: true),
      group(1, "09", :in_a, has_contract: true),
    ],
    neighbors: ["01,02", "09,"],
  )
  with_map(map, () => {
    ran = run_command(command)
    expect ran.exit_code == 0 and ran.stderr == ""
    expect report_lines("plumbing.csv")[1..] == ["01,A", "02,B", "09,A"]
    expect figures_in(ran.stdout)
      == ["codes assigned 3 0 0", "pockets left 1 0 0", "customers kept 4 0 0"]
  })
}

test "an unlisted code has no row in any trade, and is the cause even outside every shape"
    with scenarios {
  map = map_of(
    customers: [
      group(1, "01", :in_a),
      group(1, "77", :in_a, has_contract: true, trade: "heating"),
      group(1, "77", :outside, has_contract: true, trade: "heating"),
      group(1, "", :in_a, has_contract: true),
    ],
    neighbors: ["01,"],
    shapes: [shape("A"), shape("B"), shape("A", "heating")],
    depots: ["A,plumbing,", "B,plumbing,", "A,heating,"],
  )
  with_map(map, () => {
    ran = run_command(command)
    expect ran.exit_code == 0
    for name in ["plumbing", "heating", "electrical", "codes", "pockets"] {
      expect not report_lines("{name}.csv").any(line => line.contains("77"))
    }

    expect report_lines("exceptions.csv")[1..] == [
      "plumbing,c4,,A,has no postal code",
      "heating,c2,77,A,postal code isn't in the list of neighbors",
      "heating,c3,77,,postal code isn't in the list of neighbors",
    ]
    expect figures_in(ran.stdout) == [
      "codes assigned 1 1 0",
      "customers kept 1 0 0",
      "customers lost 1 1 0",
      "customers outside 0 1 0",
      "contract exceptions 1 2 0",
    ]
    expect ran.stderr == "postalize: warning: 77 isn't in the list of neighbors\n"
  })
}

test "a character that can't be seen doesn't give a code a second depot" with scenarios {
  with_map(west_and_east().replace("ed,plumbing,02", "ed,plumbing,02\u{200b}"), () => {
    expect run_command(command).exit_code == 0
    expect report_lines("plumbing.csv") == ["postal_code,depot", "01,West", "02,East"]
  })
}

test "a character that can't be seen doesn't make a second depot, or a postal code" with scenarios {
  var map = west_and_east().replace("West,heating", "West\u{200b},heating")
  map.customers.push("kay,heating,\u{200b},1,1,yes")
  with_map(map, () => {
    expect run_command(command).exit_code == 0
    expect report_lines("heating.csv") == ["postal_code,depot", "01,West"]
    expect report_lines("exceptions.csv").has("heating,kay,,West,has no postal code")
  })
}

test "a spreadsheet's spellings of a code are one code, but ann and ANN are two customers"
    with scenarios {
  with_map(map_of(customers: [], neighbors: []), () => {
    rows: List<Text> = [
      "\u{feff}Customer;Trade;Postal Code;Latitude;Longitude;Contract",
      "ann;Plumbing;k1\u{2011}a;1,5;1,25;N",
      "ANN;plumbing;K1-A;1;1;0",
      ";;;;;",
      "bo;PLUMBING;k2\u{a0}b;0,5;7,5;false",
      "cy;plumbing;K2  B;1;7;Y",
    ]
    write_file("customers", "{rows.join("\r\n")}\r\n")
    write_file("neighbors", "Postal Code\tNeighbor\nk1-a\tK2 B\n")
    ran = run_command(command)
    expect ran.exit_code == 0 and ran.stderr == ""
    expect report_lines("plumbing.csv")[1..] == ["K1-A,A", "K2 B,B"]
    expect figures_in(ran.stdout) == ["codes assigned 2 0 0", "customers kept 4 0 0"]
  })
}
