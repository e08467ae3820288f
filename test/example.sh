#!/bin/bash
# Runs the built server on the example district, over a real socket, with the example's clients.
set -e
example=$(dirname "$0")/../example
export GAUGE_KEY="a key for this test"

expect() {
  [[ $1 == $2 ]] || { echo "got '$1', and expected '$2'"; exit 1; }
}

map=(--ground "$example/ground.asc" --map "$example/map.json")

start() {
  "$PROGRAM" --listen "127.0.0.1:$PORT" "${map[@]}" &
  server=$!
  for _ in {1..20}; do
    if "$example/send.sh" "$PORT" WHEN >/dev/null 2>&1; then return; fi
    sleep 0.5
  done
  exit 1
}

ask() { "$example/send.sh" "$PORT" "WHEN 25.315 89.623 $1"; }

trap 'kill "$server" 2>/dev/null || true' EXIT
start
expect "$(ask)" "UNKNOWN age=unknown readings=missing road=unknown shelter=High-School"

for hours in 24 21 18 15 12 9 6 3; do
  expect "$("$example/report.sh" "$PORT" border "$hours hours ago" 21.00)" "OK border *"
done
expect "$(ask)" "CLEAR age=3h* road=open shelter=High-School"
expect "$(GAUGE_KEY="somebody else's key" "$example/report.sh" "$PORT" border now 30)" "ERR signature"
expect "$("$example/report.sh" "$PORT" border now -99.99)" "ERR low"
at=$(date -u -d "20 minutes ago" +%Y-%m-%dT%H:%M:00.000Z)
expect "$("$example/report.sh" "$PORT" border "$at" 236.5)" "OK border $at suspect"
expect "$(ask)" "FLOOD age=2?m arrives=* depth=3.60m road=cut:* shelter=High-School"
expect "$("$example/report.sh" "$PORT" border "$at" 23.65 1)" "OK border $at"

kill -KILL "$server"
wait "$server" || true
start
expect "$(ask)" "FLOOD age=2?m arrives=* depth=1.25m road=cut:* shelter=High-School"
expect "$(ask 0)" "FLOOD age=2?m"

# A second server can't share the data folder, and doesn't disturb the first.
code=0
timeout 30 "$PROGRAM" --listen "127.0.0.1:$((PORT + 1))" "${map[@]}" || code=$?
expect "$code" 3
expect "$(ask 0)" "FLOOD age=2?m"

kill "$server"
wait "$server"
