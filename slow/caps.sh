#!/bin/sh
# Plans the slowest band that the caps allow. That takes over a minute, so the gate leaves it out.
# Run it from the project's top, as in `PROGRAM=$PWD/tmp/bands slow/caps.sh`.
set -eu

script=$PWD/test/caps.sh
folder=$(mktemp -d)
trap 'rm -rf "$folder"' EXIT
cd "$folder"
"$script" 9223372036854775807
