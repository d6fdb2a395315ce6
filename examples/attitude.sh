#!/bin/sh
# A sample step: one tick of a controller that turns a spacecraft toward an angle of 0. Its state is
# "ANGLE RATE", in millidegrees. With UPSET_ROUND=N, a bit of the angle flips in round N.
set -eu

read -r angle rate
rate=$((rate - angle / 8 - rate / 2))
angle=$((angle + rate))
if [ "$VOTE_ROUND" = "${UPSET_ROUND:-}" ]; then angle=$((angle ^ 4096)); fi
echo "$angle $rate"
