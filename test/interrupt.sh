#!/bin/sh
# A run that's stopped partway leaves nothing behind.
set -eu

mkdir old
truncate -s 200G old/samples.bin  # It's all a hole, so it takes time but no space.
"$PROGRAM" old new --from a --to b &
running=$!
trap 'kill -KILL $running 2> /dev/null || true' EXIT

for _ in $(seq 600); do
  [ "$(ls -A)" = old ] || break
  sleep 0.05
done
kill -TERM $running
code=0
wait $running || code=$?
[ $code = 143 ]
[ "$(ls -A)" = old ]
