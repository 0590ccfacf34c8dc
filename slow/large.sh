#!/bin/sh
# Audits $PROGRAM on 40 ingredients, 20 nutrients and 10 stages with narrow limits. Only rounding
# with a margin finds this farm's plan. It takes about a minute on four cores.
exec "$(dirname "$0")/../test/figures.py" 1 40 20 10
