#!/bin/sh
# Nothing is copied if a file is cut short while it's read.
set -eu

mkdir -p work/old
truncate -s 200G work/old/samples.bin  # It's all a hole, so it takes time but no space.
"$PROGRAM" work/old work/new --from x --to y 2> message &
running=$!
trap 'kill -KILL $running 2> /dev/null || true' EXIT

for _ in $(seq 600); do
  [ -z "$(find work -path work/old -prune -o -name samples.bin -print)" ] || break
  sleep 0.05
done

# The cut is well ahead of the reading. One that lands in the middle of a read fails that read
# itself, with another message.
truncate -s 2G work/old/samples.bin
code=0
wait $running || code=$?
[ $code = 1 ]
grep -q 'samples.bin: it has changed since it was read' message
[ "$(ls -A work)" = old ]
