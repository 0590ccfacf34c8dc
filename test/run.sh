#!/bin/sh
# Runs the built program, $PROGRAM, on sheets as a Danish spreadsheet saves them.
set -eu

printf '\357\273\277råvare;price;protein\r\nbyg;1,50;100\r\nsojaskrå;3;400\r\n' > ingredients.csv
printf '\357\273\277fase;uge 1;uge 2\r\nfeed;2;10\r\nmin protein;250;160\r\n' > stages.csv
"$PROGRAM" ingredients.csv stages.csv --batch 1000 --step 1 > out
grep -F 'sojaskrå    500         1000' out
grep -F 'Cost per piglet: 22.50 kr' out
