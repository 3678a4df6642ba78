#!/bin/sh
# Runs awkward requests on large boards. A far keeper at 50 by 50 has to take under 5 s, and a
# refusal under a second. They take 0.15 s and a few milliseconds, which leaves room for a slow
# machine.
set -eu

folder=$(mktemp -d)
trap 'rm -r "$folder"' EXIT

stet build bench/time_awkward_requests.stet -o "$folder/awkward"
timeout 5 "$folder/awkward" 50 far | grep "open cells"
"$folder/awkward" 100 far | grep "open cells"
for request in walled_in dear_push no_sum; do
  timeout 1 "$folder/awkward" 1000 "$request" | grep "^100 stuck"
done
