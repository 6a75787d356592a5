#!/usr/bin/env python3
"""Fills a gap that takes as many rounds as it has codes, with the built program, $PROGRAM.

The gap is a row of codes, with the only depot's code at one end. Every code in the row touches a
town that the depot has no room for, so the town waits through every round.
"""
import os, subprocess, time

LENGTH, TOWN_SIZE = 40_000, 100_000

with open("shapes.geojson", "w") as file:
    file.write('''{"type": "FeatureCollection", "features": [{"type": "Feature",
        "properties": {"depot": "A", "trade": "heating"},
        "geometry": {"type": "Polygon", "coordinates": [[[0, 0], [4, 0], [0, 4]]]}}]}''')
with open("depots.csv", "w") as file:
    file.write("depot,trade,capacity\nA,heating,10\n")
with open("customers.csv", "w") as file:
    file.write("customer,trade,postal_code,latitude,longitude,contract\nann,heating,0,1,1,no\n")
    file.writelines(f"c{number},heating,TOWN,9,9,no\n" for number in range(TOWN_SIZE))
with open("neighbors.csv", "w") as file:
    file.write("postal_code,neighbor\n")
    file.writelines(f"{code},{code + 1}\n{code},TOWN\n" for code in range(LENGTH))


def seconds_to_convert(*options):
    started = time.monotonic()
    subprocess.run([os.environ["PROGRAM"], "--shapes", "shapes.geojson", "--depots", "depots.csv",
                    "--customers", "customers.csv", "--neighbors", "neighbors.csv", "--out", "out",
                    *options], check=True, stdout=subprocess.DEVNULL)
    return time.monotonic() - started


plain = seconds_to_convert()
filling = seconds_to_convert("--fill-gaps", "1000000")
print(f"it took {plain:.1f} s without filling, and {filling:.1f} s with it")

with open("out/gaps.csv", encoding="utf-8-sig") as file:
    rows = {line.strip() for line in file if line.startswith("heating,")}
assert rows == {f"heating,{code},{LENGTH + 1},0,A," for code in range(1, LENGTH + 1)} | {
    f"heating,TOWN,{LENGTH + 1},{TOWN_SIZE},,no neighboring depot has room"}

# Looking at every code, or all of the town's neighbors, in each round would take far longer.
assert filling < 2 * plain + 5
