#!/bin/sh
# Runs the built program, $PROGRAM, on real files. It starts in an empty folder.
set -eu

cat > shapes.geojson <<'END'
{"type": "FeatureCollection", "features": [{
  "type": "Feature",
  "properties": {"depot": "West", "trade": "heating"},
  "geometry": {"type": "Polygon", "coordinates": [[[0, 0], [4, 0], [0, 4], [0, 0]]]}
}]}
END
printf 'depot,trade,capacity\nWest,heating,\n' > depots.csv
printf 'customer,trade,postal_code,latitude,longitude,contract\nann,heating,01,1,1,yes\n' > customers.csv
printf 'postal_code,neighbor\n01,02\n' > neighbors.csv
printf 'postal_code,depot\r\n01,West\r\n' > expected

# Converts into the folder $2, and checks that the exit code is $1.
expect_exit() {
  code=0
  "$PROGRAM" --shapes shapes.geojson --depots depots.csv --customers customers.csv \
    --neighbors neighbors.csv --out "$2" || code=$?
  [ "$code" = "$1" ] || { echo "--out $2: expected exit code $1, but got $code" >&2; exit 1; }
}

for folder in result result/ ./result; do
  expect_exit 0 "$folder"
  diff expected result/heating.csv
done

mkdir empty
expect_exit 0 empty
diff expected empty/heating.csv

# If only the overview is lost, the reports are still saved.
if [ -e /dev/full ]; then
  expect_exit 101 unseen > /dev/full
  diff expected unseen/heating.csv
fi

# Neither the inputs' folder nor a file is replaced.
expect_exit 2 .
expect_exit 2 expected
diff expected result/heating.csv

# Nor is a folder or a link that's named like a report.
mkdir -p nested/codes.csv linked
echo mine > nested/codes.csv/notes
ln -s ../expected linked/codes.csv
expect_exit 2 nested
expect_exit 2 linked
[ "$(cat nested/codes.csv/notes)" = mine ]
[ -L linked/codes.csv ]

# Nor is an input that's in the folder, but is named through a link.
mv depots.csv result/loads.csv
ln -s result/loads.csv depots.csv
expect_exit 2 result
grep -qx 'West,heating,' result/loads.csv
