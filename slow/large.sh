#!/bin/sh
# Audits $PROGRAM on 40 ingredients, 20 nutrients and 10 stages with narrow limits. Only rounding
# with a margin finds this farm's plan. It takes about a minute on four cores.
set -eu

audit="$(cd "$(dirname "$0")/../test" && pwd)/audit.py"
PROGRAM=$(realpath "$PROGRAM")
folder=$(mktemp -d)
trap 'rm -r "$folder"' EXIT
cd "$folder"
"$audit" 1 40 20 10
