#!/bin/sh
# Plans farms far larger than a real one, and one that has every number at its limit.
set -eu

# 20 crops and 100 restaurants, with standing orders for five years. Stock is scarce at first.
{
  echo '[supplies]'
  echo 'pellets | substrate | 18 kg | 30 days | Mill'
  for crop in $(seq 20); do
    echo "[supplies]"
    echo "spawn $crop | spawn | 1 kg | $((20 + crop)) days | Lab"
    echo "[crops]"
    echo "crop $crop | spawn $crop | 100 g | pellets | 1 kg"
    echo "[flushes]"
    for flush in 1 2 3; do echo "crop $crop | $((crop + 15 * flush)) days | $((600 / flush)) g"; done
    echo "[stock]"
    for lot in $(seq 10 28); do
      echo "spawn $crop | 5 bags | expires 2027-01-$lot"
      echo "pellets | 2 bags | arrives 2027-01-$lot"
    done
    echo "[orders]"
    for restaurant in $(seq 100); do echo "R$restaurant | crop $crop | 2 kg | 2026-W52 to 2031-W52"; done
  done
} > farm
"$PROGRAM" farm --from 2026-W52 > out

# Those are 262 weeks, counting 2026-W53, and every order is on its week's sheet.
test "$(grep -cE '  (covered|SHORT by .*)$' out)" = $((20 * 100 * 262))
grep -q "^SHORT: $(grep -c ' SHORT by ' out | sed 's/...$/,&/') of 524,000 orders" out

# The same farm, if its opened bags keep. Each order still has its line, and less is bought.
bought() { awk '/ pellets .* from Mill / { gsub(",", "", $1); bags += $1 } END { print bags }' out; }
before=$(bought)
sed -E 's/(Mill|Lab)$/& | keeps 14 days/' farm > keeping
"$PROGRAM" keeping --from 2026-W52 > out
test "$(grep -cE '  (covered|SHORT by .*)$' out)" = $((20 * 100 * 262))
test "$(bought)" -lt "$before"

# Holidays only move its purchases.
{
  cat farm
  echo '[closed]'
  for year in $(seq 2027 2030); do echo "Mill | $year-W51 to $((year + 1))-W02"; done
} > closing
"$PROGRAM" closing --from 2026-W52 > out
test "$(bought)" = "$before"
grep -qF 'arrives 2028-01-12, for 2028-02-14' out

# One crop's supplier has closed for good.
{
  sed '/^spawn 1 /s/Lab$/Gone/' farm
  printf '[closed]\nGone | 0001-W01 to 9999-W52\n'
} > closing
"$PROGRAM" closing --from 2026-W52 > out
test "$(grep -cE '  (covered|SHORT by .*)$' out)" = $((20 * 100 * 262))
if grep -q ' from Gone ' out; then exit 1; fi

# A batch on every Monday for 3,000 years. Each leaves spawn to spoil, and straw that keeps ten
# years. The first two use up 100,000 opened bags.
cat > farm <<'END'
[supplies]
spawn | spawn     | 10 kg    | 0 days | Lab  | keeps 0 days
straw | substrate | 10000 kg | 0 days | Mill | keeps 3650 days
[crops]
oyster | spawn | 100 g | straw | 50 kg
[flushes]
oyster | 21 days | 1 kg
[orders]
Anna | oyster | 1 kg | 2027-W05 to 5027-W04
[stock]
END
seq 100000 | sed 's/.*/straw | 1 g | opened 2027-01-04/' >> farm
"$PROGRAM" farm --from 2027-W02 > out
test "$(grep -cE '^  spawn +9.9 kg +opened' out)" = "$(grep -c '  covered$' out)"
test "$(grep -oF '0.001 kg from the bag opened 2027-01-04' out | wc -l)" = 100000

# The same, with 150,000 rows that close the spawn's supplier for most of each year.
awk 'BEGIN {
  print "[closed]"
  for (year = 5026; year >= 2027; year--)
    for (week = 3; week <= 52; week++) printf "Lab | %d-W%02d\n", year, week
}' >> farm
"$PROGRAM" farm --from 2027-W02 > out
test "$(grep -c ' from Lab ' out)" = "$(grep -c '  covered$' out)"
awk '/^===/ { week = $2 } / from Lab / && week !~ /W(01|02|53)/ { exit 1 }' out

# Every year's last batch waits 50 weeks for its spawn, and only the first of them is noted.
test "$(grep 'Long wait' out)" = \
  '  Long wait: spawn arrives 2027-01-11, for 2027-12-27 (350 days). Check that it will last.'

cat > farm <<'END'
[supplies]
spawn | spawn     | 1 g | 3650 days | Lab
straw | substrate | 1 g | 3650 days | Mill
[crops]
slow | spawn | 10000 kg | straw | 10000 kg
[flushes]
slow | 3650 days | 1 g
[stock]
straw | 1000000 bags
[growing]
slow | 1000000 blocks | 0001-01-01
[orders]
Anna | slow | 10000 kg | 0001-W01 to 0030-W01
Anna | slow | 10000 kg | 9988-W52
END
"$PROGRAM" farm --from 0001-W01 > out
grep -qF '100,000,000,000,000 bags  spawn' out
grep -qxF '=== 9988-W52, Monday 9988-12-26 ===' out

# Two years' spawn is bought on the first Monday, and weighs more grams than 64 bits can count. Next
# Monday's plan still has it all.
cat > farm <<'END'
[supplies]
spawn | spawn     | 10000 kg | 0 days | Lab
straw | substrate | 10000 kg | 0 days | Mill
[crops]
poor | spawn | 10000 kg | straw | 1 g
[flushes]
poor | 7 days | 1 g
[closed]
Lab | 2027-W03 to 2031-W01
[orders]
END
seq 1000 | sed 's/.*/R& | poor | 10000 kg | 2027-W05 to 2029-W05/' >> farm
"$PROGRAM" farm --from 2027-W02 --weeks 1 > out
grep -qxF 'Every order is covered (105,000 orders).' out
if grep -q 'At risk' out; then exit 1; fi
