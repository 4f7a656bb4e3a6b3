#!/bin/sh
# Plans a band at both caps, under a limit that's too high to matter. That can take over a minute,
# so the gate leaves it out.
# Run it from the project's top, as in `PROGRAM=$PWD/tmp/bands slow/caps.sh`.
set -eu

script=$PWD/test/caps.sh
folder=$(mktemp -d)
trap 'rm -rf "$folder"' EXIT
cd "$folder"
"$script" 9223372036854775807
