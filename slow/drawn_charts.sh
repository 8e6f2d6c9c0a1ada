#!/bin/sh
# Times more drawn charts than the gate has time for. Run it from the top.
set -eu

stet build test/drawn_charts.stet -o tmp/drawn_charts
tmp/drawn_charts 10
