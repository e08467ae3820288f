#!/bin/bash
# send.sh PORT REQUEST
# Sends one datagram to a server on this machine, and prints its reply.
set -e
exec 3<>"/dev/udp/127.0.0.1/$1"
printf %s "$2" >&3
timeout 5 dd bs=512 count=1 status=none <&3
echo
