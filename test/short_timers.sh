#!/bin/sh
# Its times are for an optimized build. A script's own build scans for landmarks ten times as slowly.
set -e
folder=$(mktemp -d)
trap 'rm -r "$folder"' EXIT
stet build optimized_checks/short_timers.stet -o "$folder/short_timers"
"$folder/short_timers"
