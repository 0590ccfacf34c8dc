#!/bin/sh
# Runs the built program, $PROGRAM.
set -eu

# These sheets are as a Danish spreadsheet saves them.
printf '\357\273\277råvare;price;protein\r\nbyg;1,50;100\r\nsojaskrå;3;400\r\n' > ingredients.csv
printf '\357\273\277fase;uge 1;uge 2\r\nfeed;2;10\r\nmin protein;250;160\r\n' > stages.csv
"$PROGRAM" ingredients.csv stages.csv --batch 1000 --step 1 > out
grep -F 'sojaskrå    500         1000' out
grep -F 'Cost per piglet: 22.50 kr' out

# With steps this coarse, a search that only nudges the blends stops at 112 kr, and one whose
# blends ignore the doses stops at 104.23 kr.
example="$(dirname "$0")/../example"
"$PROGRAM" "$example/ingredients.csv" "$example/stages.csv" --batch 500 --step 2 > out
awk '/^Cost per piglet/ { is_cheap = $4 <= 101.77 } END { exit !is_cheap }' out

# Other runs have printed plans that pay at these prices. Two of the ingredients are barred early on.
awk '$1 == "oats" && $NF + 0 >= 1.35 || $1 == "rapeseed" && $NF + 0 >= 1.25 || $1 == "fava" && $NF + 0 >= 1.06 {
  quotes++
} END { exit quotes != 3 }' out
