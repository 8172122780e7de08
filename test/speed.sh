#!/bin/sh
# Runs two of the programs in speed/ side by side. Their limits are in seconds that a user would
# wait, so they're built here. As scripts of their own they wouldn't be optimized.
set -eu

programs="ordinary_tables table_kinds"
builds=$(mktemp -d)
trap 'rm -rf "$builds"' EXIT

for name in $programs; do stet build "speed/$name.stet" -o "$builds/$name"; done

pids=
for name in $programs; do
  "$builds/$name" >"$builds/$name.txt" 2>&1 &
  pids="$pids $!"
done

status=0
for pid in $pids; do wait "$pid" || status=1; done
cat "$builds"/*.txt
exit $status
