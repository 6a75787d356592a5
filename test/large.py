#!/usr/bin/env python3
"""Converts a nationwide company with the built program, $PROGRAM, and checks that its reports agree.

There are 40,000 postal codes, and 100 depots with a wobbly shape of 1,000 corners for each trade.
One customer in twenty has a mistyped code. It runs without --fill-gaps, then with it, and then
with 30,000 overrides too.
The first argument, if any, is the number of customer rows.
"""
import collections, csv, json, math, os, random, re, subprocess, sys, time

ROW_COUNT = int(sys.argv[1]) if len(sys.argv) > 1 else 300_000
CAPACITY = ROW_COUNT // 280
TRADES = ["plumbing", "heating", "electrical"]
SIDE = 200  # The codes are a grid of squares, each a tenth of a degree wide.
random.seed(1)


def code_at(x, y):
    return f"{x * SIDE + y:05}"


def write_csv(name, header, rows):
    with open(name, "w", newline="") as file:
        csv.writer(file).writerows([header.split(), *rows])


def read_report(name):
    with open(f"out/{name}.csv", encoding="utf-8-sig", newline="") as file:
        return list(csv.DictReader(file))


def shape(number, trade):
    phase = random.uniform(0, math.tau)
    ring = []
    for step in range(1000):
        angle = step * math.tau / 1000
        radius = 1.2 + 0.25 * math.sin(9 * angle + phase)
        ring.append([number // 10 * 2 + 1 + radius * math.cos(angle),
                     number % 10 * 2 + 1 + radius * math.sin(angle)])
    return {"type": "Feature", "properties": {"depot": f"D{number}", "trade": trade},
            "geometry": {"type": "Polygon", "coordinates": [ring]}}


def customer(number):
    x, y = random.uniform(0, 19.999), random.uniform(0, 19.999)
    code = code_at(int(x * 10), int(y * 10))
    return [f"c{number}", random.choice(TRADES), code if number % 20 else f"{code}-1234",
            f"{y:.6f}", f"{x:.6f}", random.choice(["yes", "no"])]


offered = {(f"D{n}", trade) for n in range(100) for trade in TRADES if random.random() < 0.97}
customers = [customer(number) for number in range(ROW_COUNT)]
with open("shapes.geojson", "w") as file:
    features = [shape(number, trade) for number in range(100) for trade in TRADES]
    json.dump({"type": "FeatureCollection", "features": features}, file)
write_csv("depots.csv", "depot trade capacity", [[*pair, CAPACITY] for pair in sorted(offered)])
write_csv("customers.csv", "customer trade postal_code latitude longitude contract", customers)
borders = [
    [code_at(x, y), code_at(x + dx, y + dy)]
    for x in range(SIDE) for y in range(SIDE) for dx, dy in [(0, 1), (1, 0)]
    if x + dx < SIDE and y + dy < SIDE]
write_csv("neighbors.csv", "postal_code neighbor", borders)

real_codes = {code_at(x, y) for x in range(SIDE) for y in range(SIDE)}
mistyped = {code for _, _, code, *_ in customers} - real_codes


def convert_and_check(*options):
    """Returns the depot of each trade and code, the loads and the warnings."""
    started = time.monotonic()
    ran = subprocess.run([os.environ["PROGRAM"], "--shapes", "shapes.geojson", "--depots", "depots.csv",
                          "--customers", "customers.csv", "--neighbors", "neighbors.csv", "--out", "out",
                          *options], stderr=subprocess.PIPE, text=True)
    assert ran.returncode == 0, ran.stderr
    print(f"{ROW_COUNT} rows took {time.monotonic() - started:.1f} s", *options)
    assert ran.stderr.count("isn't in the list of neighbors") == len(mistyped)

    depot_of = {}
    for trade in TRADES:
        for row in read_report(trade):
            assert (trade, row["postal_code"]) not in depot_of, row
            assert (row["depot"], trade) in offered and row["postal_code"] in real_codes, row
            depot_of[trade, row["postal_code"]] = row["depot"]

    uncovered = {name for name, trade, code, _, _, contract in customers
                 if contract == "yes" and (trade, code) not in depot_of}
    assert uncovered and uncovered == {row["customer"] for row in read_report("exceptions")}

    loads = collections.Counter((depot_of.get((trade, code)), trade) for _, trade, code, *_ in customers)
    takers = {(row["moved_to"], row["trade"]) for row in read_report("pockets") if row["moved_to"]
              and row["customers"] != "0"}
    assert takers
    for row in read_report("loads"):
        key = row["depot"], row["trade"]
        assert int(row["after"]) == loads[key], row
        assert key not in takers or loads[key] <= int(row["capacity"]), row
    return depot_of, loads, ran.stderr


unfilled, _, _ = convert_and_check()
depot_of, loads, _ = convert_and_check("--fill-gaps", str(len(real_codes)))

# The gaps are the codes that the first run left empty, and each now has a depot or a reason.
gaps = {(row["trade"], row["postal_code"]): row for row in read_report("gaps")}
assert gaps.keys() == {(trade, code) for trade in TRADES for code in real_codes} - unfilled.keys()
supported = {(trade, code) for trade in TRADES for pair in borders for code in pair
             if depot_of.get((trade, pair[0])) == depot_of.get((trade, pair[1]))}
for (trade, code), row in gaps.items():
    assert row["depot"] == depot_of.get((trade, code), ""), row
    assert bool(row["depot"]) != bool(row["left_because"]), row
    if row["depot"]:
        assert (trade, code) in supported, row
        assert row["customers"] == "0" or loads[row["depot"], trade] <= CAPACITY, row
assert any(row["depot"] and row["customers"] != "0" for row in gaps.values())

# Each override names the depot of the code's own square, or that of a square nearby.
requests = {}
for trade in TRADES:
    for at in random.sample(range(SIDE * SIDE), 10_000):
        x, y = (min(max(part + random.randint(-3, 3), 0), SIDE - 1) for part in divmod(at, SIDE))
        requests[trade, f"{at:05}"] = f"D{x // 20 * 10 + y // 20}"
write_csv("overrides.csv", "trade postal_code depot", [[*key, depot] for key, depot in requests.items()])
depot_of, _, warnings = convert_and_check("--fill-gaps", "100", "--overrides", "overrides.csv")

# Each is applied or has a warning, and none uproots a code whose customers all have one depot.
skipped = {(trade, code) for code, trade in re.findall(r"override of (\d+) for (\w+) is skipped", warnings)}
applied = {(row["trade"], row["postal_code"]): row for row in read_report("codes") if row["basis"] == "override"}
assert applied and skipped and applied.keys() == requests.keys() - skipped
for (trade, code), row in applied.items():
    assert depot_of[trade, code] == requests[trade, code], row
    serving = [count.split()[0] for count in row["served_today"].split(" | ") if count]
    assert len(serving) != 1 or serving == [row["depot"]] or (serving[0], trade) not in offered, row
