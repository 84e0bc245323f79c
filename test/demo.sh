#!/bin/sh
# Runs README.md's demo against the built server.
set -e
here=$(dirname "$0")
mkfifo ready
RIG_TOKENS=rig:the-rigs-test-token VIEWER_TOKENS=ann:anns-own-test-token,bo:bos-own-test-token \
  "$PROGRAM" --listen "127.0.0.1:$PORT" >ready &
server=$!
trap 'kill $server; wait $server' EXIT
exec 3<ready
read -r _ <&3

python3 -B "$here/../demo/stutter.py" 127.0.0.1 "$PORT" \
  the-rigs-test-token anns-own-test-token bos-own-test-token >printed
diff "$here/../demo/stutter.txt" printed
