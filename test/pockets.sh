#!/bin/sh
# Fills the pockets of very large boards. At 200 by 200, a call has to take under a second. It takes
# about a millisecond, which leaves room for a slow machine.
set -eu

folder=$(mktemp -d)
trap 'rm -r "$folder"' EXIT

stet build bench/time_fill_pockets.stet -o "$folder/pockets"
timeout 1 "$folder/pockets" 200
"$folder/pockets" 2000
