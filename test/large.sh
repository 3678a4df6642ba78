#!/bin/sh
# Grows and plays puzzles at the README's largest sizes. Times vary by machine, so none is checked.
set -eu

folder=$(mktemp -d)
trap 'rm -r "$folder"' EXIT

stet build bench/time_large_puzzles.stet -o "$folder/timing"
"$folder/timing" 20 2
"$folder/timing" 50 1
"$folder/timing" 20 20 pushes
"$folder/timing" 50 1 pushes
