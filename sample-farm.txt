# Fern Hollow Mushrooms, as of Monday 2026-12-14, which begins week 2026-W51.

[supplies]
# name            | kind      | bag    | lead time | supplier
oyster spawn      | spawn     | 2.5 kg | 10 days   | Northwoods Spawn
lion's mane spawn | spawn     | 1 kg   | 10 days   | Northwoods Spawn
shiitake spawn    | spawn     | 1 kg   | 17 days   | Oak & Spore
chopped straw     | substrate | 12 kg  | 2 days    | Miller's Feed
hardwood pellets  | substrate | 18 kg  | 5 days    | Miller's Feed

[crops]
# name      | spawn             | per block | substrate        | per block
oyster      | oyster spawn      | 250 g     | chopped straw    | 1.5 kg
lion's mane | lion's mane spawn | 125 g     | hardwood pellets | 1 kg
shiitake    | shiitake spawn    | 100 g     | hardwood pellets | 1 kg

[flushes]
# crop      | after inoculation | yield per block
oyster      | 22 days           | 800 g
oyster      | 36 days           | 350 g
lion's mane | 29 days           | 500 g
lion's mane | 44 days           | 200 g
shiitake    | 64 days           | 450 g
shiitake    | 85 days           | 200 g

[stock]
oyster spawn      | 3 bags | expires 2027-01-20
oyster spawn      | 1 bag  | expires 2026-12-11
lion's mane spawn | 1 bag  | expires 2027-01-08
shiitake spawn    | 2 bags | expires 2027-03-15 | arrives 2026-12-18
chopped straw     | 4 bags
hardwood pellets  | 2 bags

[growing]
# crop      | size      | inoculated
oyster      | 14 blocks | 2026-11-09
oyster      | 14 blocks | 2026-11-16
oyster      | 10 blocks | 2026-11-23
oyster      | 10 blocks | 2026-11-30
oyster      | 12 blocks | 2026-12-07
lion's mane | 8 blocks  | 2026-11-30
lion's mane | 8 blocks  | 2026-12-07
shiitake    | 14 blocks | 2026-10-26

[orders]
# When a week is short, the rows nearer the top are filled first.
Chez Anna        | oyster      | 7 kg   | 2026-W51 to 2027-W06
The Copper Pot   | oyster      | 5 kg   | 2026-W51 to 2027-W06
The Copper Pot   | lion's mane | 3.5 kg | 2026-W53 to 2027-W05
Harbor Grill     | oyster      | 4 kg   | 2026-W53
Harbor Grill     | shiitake    | 6 kg   | 2026-W53
Juniper Room     | lion's mane | 3 kg   | 2027-W03
Noodle Bar No. 9 | shiitake    | 5 kg   | 2027-W08 to 2027-W10

# This farm doesn't use the three things below. README.md explains each of them.
#
# To use the rest of an opened bag for later batches, end its supply's row with how long it keeps:
# chopped straw | substrate | 12 kg | 2 days | Miller's Feed | keeps 60 days
#
# An opened bag of such a supply goes under [stock], with the weight that's left in it:
# chopped straw | 7 kg | opened 2026-12-07
#
# The weeks in which a supplier takes no orders go under a heading of their own:
# [closed]
# Northwoods Spawn | 2026-W52 to 2026-W53
