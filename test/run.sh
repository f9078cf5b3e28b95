#!/bin/sh
# Runs the built program, $PROGRAM, with its real Python and the real clock.
set -eu

cat > farm <<'END'
[supplies]
spawn | spawn     | 1 kg  | 10 days | Spore Co
straw | substrate | 10 kg | 0 days  | The Mill
[crops]
oyster | spawn | 250 g | straw | 2 kg
[flushes]
oyster | 23 days | 1 kg
[orders]
Anna | oyster | 5 kg | 2026-W53
END

cat > expected <<'END'
Buying plan from 2026-W48, Monday 2026-11-23

Every order is covered (1 order).

=== 2026-W48, Monday 2026-11-23 ===
Buy
  2 bags  spawn (1 kg)  from Spore Co  arrives 2026-12-03, for 2026-12-07

=== 2026-W49, Monday 2026-11-30 ===
Nothing to do.

=== 2026-W50, Monday 2026-12-07 ===
Buy
  1 bag  straw (10 kg)  from The Mill  arrives 2026-12-07, for 2026-12-07
Inoculate
  oyster   5 blocks  first flush 2026-12-30
    spawn  1.25 kg   2 bags bought 2026-11-23
    straw  10 kg     1 bag bought 2026-12-07

=== 2026-W51, Monday 2026-12-14 ===
Nothing to do.

=== 2026-W52, Monday 2026-12-21 ===
Nothing to do.

=== 2026-W53, Monday 2026-12-28 ===
Pick
  Wed 2026-12-30  oyster  5 kg  flush 1 of 5 blocks from 2026-12-07
Deliver
  Anna  oyster  5 kg  covered
END
"$PROGRAM" farm --from 2026-W48 > out
diff expected out

# A week later, the spawn would have had to be bought last week.
"$PROGRAM" farm --from 2026-W49 > out
grep -qF "5 kg short of 5 kg  can't get enough spawn in time" out
if grep -q '^Buy$' out; then exit 1; fi

# Without --from, it starts on the coming Monday. The date is read twice, in case midnight passes.
export TZ=UTC-14
coming_monday() { date -d "+$(( (8 - $(date +%u)) % 7 )) days" '+%G-W%V, Monday %F'; }
before=$(coming_monday)
"$PROGRAM" farm > out
grep -qxF -e "Buying plan from $before" -e "Buying plan from $(coming_monday)" out
