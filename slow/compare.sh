#!/bin/sh
# Sets many more runs of $PROGRAM side by side than test/compare.py does by itself. It takes about
# six minutes on four cores.
set -eu

compare="$(cd "$(dirname "$0")/../test" && pwd)/compare.py"
PROGRAM=$(realpath "$PROGRAM")
folder=$(mktemp -d)
trap 'rm -r "$folder"' EXIT
cd "$folder"
"$compare" all
