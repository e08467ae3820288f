#!/bin/bash
# GAUGE_KEY=SECRET report.sh PORT GAUGE WHEN METRES [REVISION]
# Signs a reading and sends it. WHEN is anything that `date -d` reads, such as "20 minutes ago".
# This is for trying the server out: the machine's other users can see the key in openssl's arguments.
set -e
message="LEVEL $2 $(date -u -d "$3" +%Y-%m-%dT%H:%M:00Z) $4 ${5:-0}"
signature=$(printf %s "$message" | openssl dgst -sha256 -hmac "$GAUGE_KEY" -r | cut -d' ' -f1)
"$(dirname "$0")/send.sh" "$1" "$message $signature"
