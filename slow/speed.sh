#!/bin/sh
# Times the largest outages, which take a few minutes in all, so the gate doesn't run this.
# Run it in an empty folder, with the built program's path in PROGRAM.
exec "$(dirname "$0")/../test/speed.sh" pod plane top-level drain:pod
