#!/bin/sh
# Feeding a stream after `finish` could withdraw a boundary, so it mustn't compile.
set -eu

mkdir -p tmp
program=tmp/finished_stream.stet
trap 'rm -f "$program"' EXIT

check_calls() {
  cat > "$program" <<END
import boundaries { Rules }

fn main() {
  var stream = Rules([], :may).stream()
  Console.print("{stream.$1.size}")
  Console.print("{stream.$2.size}")
}
END
  stet check "$program" 2>&1
}

check_calls 'push("ab")' 'finish()'

if report=$(check_calls 'finish()' 'push("ab")'); then
  echo "a finished stream can be fed" >&2
  exit 1
fi

echo "$report" | grep use-after-move
