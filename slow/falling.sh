#!/bin/sh
# Tries $PROGRAM on many more rows of falling doses than test/falling.py does by itself. It takes
# about ten minutes on four cores.
exec "$(dirname "$0")/../test/falling.py" 60
