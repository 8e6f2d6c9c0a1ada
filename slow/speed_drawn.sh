#!/bin/sh
# Times more drawn charts than the gate has time for. Run it from the top.
set -eu

stet build test/speed_drawn.stet -o tmp/speed_drawn
tmp/speed_drawn 10
