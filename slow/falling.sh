#!/bin/sh
# Tries $PROGRAM on many more rows of falling doses than test/falling.py does by itself. It takes
# about ten minutes on four cores.
set -eu

falling="$(cd "$(dirname "$0")/../test" && pwd)/falling.py"
PROGRAM=$(realpath "$PROGRAM")
folder=$(mktemp -d)
trap 'rm -r "$folder"' EXIT
cd "$folder"
"$falling" 60
