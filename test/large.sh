#!/bin/sh
# Plans a farm far larger than a real one, and one that has every number at its limit.
set -eu

# 20 crops and 100 restaurants, with standing orders for five years. Stock is scarce at first.
{
  echo '[supplies]'
  echo 'pellets | substrate | 18 kg | 30 days | Mill'
  for crop in $(seq 20); do
    echo "[supplies]"
    echo "spawn $crop | spawn | 1 kg | $((20 + crop)) days | Lab"
    echo "[crops]"
    echo "crop $crop | spawn $crop | 100 g | pellets | 1 kg"
    echo "[flushes]"
    for flush in 1 2 3; do echo "crop $crop | $((crop + 15 * flush)) days | $((600 / flush)) g"; done
    echo "[stock]"
    for lot in $(seq 10 28); do
      echo "spawn $crop | 5 bags | expires 2027-01-$lot"
      echo "pellets | 2 bags | arrives 2027-01-$lot"
    done
    echo "[orders]"
    for restaurant in $(seq 100); do echo "R$restaurant | crop $crop | 2 kg | 2026-W52 to 2031-W52"; done
  done
} > farm
"$PROGRAM" farm --from 2026-W52 > out

# Those are 262 weeks, counting 2026-W53, and every order is on its week's sheet.
test "$(grep -cE '  (covered|SHORT by .*)$' out)" = $((20 * 100 * 262))
grep -q "^SHORT: $(grep -c ' SHORT by ' out | sed 's/...$/,&/') of 524,000 orders" out

cat > farm <<'END'
[supplies]
spawn | spawn     | 1 g | 3650 days | Lab
straw | substrate | 1 g | 3650 days | Mill
[crops]
slow | spawn | 10000 kg | straw | 10000 kg
[flushes]
slow | 3650 days | 1 g
[stock]
straw | 1000000 bags
[growing]
slow | 1000000 blocks | 0001-01-01
[orders]
Anna | slow | 10000 kg | 0001-W01 to 0030-W01
Anna | slow | 10000 kg | 9988-W52
END
"$PROGRAM" farm --from 0001-W01 > out
grep -qF '100,000,000,000,000 bags  spawn' out
grep -qxF '=== 9988-W52, Monday 9988-12-26 ===' out
