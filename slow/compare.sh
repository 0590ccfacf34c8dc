#!/bin/sh
# Sets many more runs of $PROGRAM side by side than test/compare.py does by itself. It takes about
# six minutes on four cores.
exec "$(dirname "$0")/../test/compare.py" all
