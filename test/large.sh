#!/bin/sh
# Runs a large program: 1,000 candidates, each at 10 of 40 sites, with 4 plots over 5 harvests. A
# candidate's number decides how it grows, so its verdict is known.
set -eu

awk 'BEGIN {
  print "site,trial,harvest,variety,plot,yield,sugar,smut"
  split("110 100 80 130", vigor, " ")
  for (site = 0; site < 40; site++) for (harvest = 1; harvest <= 5; harvest++)
    for (plot = 1; plot <= 4; plot++) {
      share = (1 + site / 100) * (1.1 - harvest / 10)
      for (trial = 0; trial < 10; trial++) for (reference = 1; reference <= 3; reference++)
        print "S" site ",T" trial "," harvest ",R" reference "," plot "," 100 * share ",140,1"
      for (n = 0; n < 1000; n++) {
        if (int(n / 4) % 4 != site % 4) continue
        kind = n % 4 + 1
        tonnes = plot == 4 && n % 3 == 0 ? "lost" : vigor[kind] * share
        smut = kind == 4 && site >= 36 && harvest == 5 && plot == 4 ? 7 : 1
        print "S" site ",T" int(n / 100) "," harvest ",C" n "," plot "," tonnes ",140," smut
      }
    }
}' > plots.csv

sites() { seq -s , -f '"S%g"' "$1" "$2"; }

cat > criteria.json <<END
{
  "references": ["R1", "R2", "R3"],
  "regions": [
    {"name": "North", "sites": [$(sites 0 19)]},
    {"name": "South", "sites": [$(sites 20 39)]}
  ],
  "bars": [
    {"trait": "sugar_yield", "advance_at": 105, "drop_below": 95},
    {"trait": "ratooning", "advance_at": 100, "drop_below": 90}
  ],
  "diseases": [{"name": "smut", "disqualifying_score": 4}],
  "evidence": {
    "references": 3, "harvests": 5, "sites_for_region": 5,
    "sites_for_wide": 10, "regions_for_wide": 2, "disease_sites": 10
  }
}
END

expect_lines() {
  count=$(grep -c "$2" out || true)
  [ "$count" = "$1" ] || { echo "expected $1 lines like '$2', but got $count"; exit 1; }
}

"$PROGRAM" criteria.json plots.csv > out
for line in 'advance widely .* 110.0%' 'retest .* 100.0%' 'drop .* poor sugar yield' 'drop .* smut 7'; do
  expect_lines 250 "$line"
done

"$PROGRAM" criteria.json plots.csv --variety C0 > out
grep -q '^C0: advance widely$' out

# Every trial stands, and each site has room for 10 candidates.
trials=$(seq -s , -f '"T%g"' 0 9)
fields=$(seq -s , -f '{"name": "S%g", "room": 13, "standing": ['"$trials"']}' 0 39)
echo "{\"sites\": [$fields]}" > fields.json

# Each retest needs one more site for a clearer result, and the North fills up first.
"$PROGRAM" criteria.json plots.csv --plan fields.json > out
expect_lines 20 '^S1\?[0-9]: 13 of 13 places$'
expect_lines 200 'retest, aims for North$'
expect_lines 50 'retest, aims for South$'
expect_lines 0 ' cut '

# With a sixth harvest asked for, every healthy candidate is a retest, and just needs cutting.
sed 's/"harvests": 5/"harvests": 6/' criteria.json > longer.json
"$PROGRAM" longer.json plots.csv --plan fields.json > out
expect_lines 400 '^  cut T. through harvest 6: R1, R2, R3, C'
expect_lines 250 'retest, aims widely$'
expect_lines 250 'retest, aims for North$'
expect_lines 250 'retest, has no goal$'
expect_lines 0 ' plant: '

# Rows for the sixth harvest, with blank yields, change nothing. Nor do notes of two lines.
awk -F , -v OFS=, '
  NR == 1 { print $0, "notes"; next }
  { print $0, "\"wet, late\nlodged\"" }
  $3 == 5 { $3 = 6; $6 = $7 = ""; print $0, "" }
' plots.csv > early.csv
"$PROGRAM" longer.json early.csv --plan fields.json | diff out -

# T0 has all the plots of the first 100 candidates. Those that showed smut there are still dropped.
spoiled=$(seq -s , -f '{"site": "S%g", "trial": "T0"}' 0 39)
sed "s/\"bars\"/\"set_aside\": [$spoiled], &/" longer.json > spoiled.json
"$PROGRAM" spoiled.json plots.csv > out
expect_lines 75 '^C[0-9]\{1,2\}  *retest  *0 '
expect_lines 675 'retest  *10 '
expect_lines 250 'drop .* smut 7'

"$PROGRAM" spoiled.json plots.csv --plan fields.json > out
expect_lines 360 '^  cut T[1-9] through harvest 6: R1, R2, R3, C'
expect_lines 0 ' cut T0 '
