#!/bin/sh
# Fails if any call can take more stack than README.md says. The compiler works out each export's
# deepest path when it builds a C library, and writes that in the header.
set -eu

limit=2560

work=$(mktemp -d)
trap 'rm -rf "$work"' EXIT

# Prints each call's name and bytes, for the package in the current folder. The sizes would leave
# out a recursion, but a freestanding build refuses to have one.
measure() {
  stet build hosts/stack.stet --lib c --freestanding -o "$1" >&2
  sed -n 's|^// \([a-z0-9_]*\) .* Its own frames take about \([0-9]*\) bytes of stack\.$|\1 \2|p' \
    "$1/stack.h"
}

over_limit() { awk -v limit="$limit" '$2 > limit' "$1"; }

fail() {
  echo "$1" >&2
  exit 1
}

measure "$work/library" > "$work/sizes"
cat "$work/sizes"
for call in $(sed -n 's/^pub fn Settings\.\([a-z0-9_]*\).*/\1/p' flashsettings.stet); do
  grep -q "^$call " "$work/sizes" || fail "$call wasn't measured. Is it in hosts/stack.stet?"
done

[ -z "$(over_limit "$work/sizes")" ] || fail "over $limit bytes: $(over_limit "$work/sizes")"

# The check has to notice a large buffer in a function that every startup calls.
mkdir -p "$work/enlarged/hosts"
cp ./*.stet "$work/enlarged"
cp hosts/stack.stet "$work/enlarged/hosts"
sed '/^pub fn Scan.is_rest_blank/,/^}/s/\[erased; buffer_size\]/[erased; 4096]/' scan.stet \
  > "$work/enlarged/scan.stet"
(cd "$work/enlarged" && measure library) > "$work/enlarged_sizes"
over_limit "$work/enlarged_sizes" | grep -q '^open ' || fail "a large buffer went unnoticed"
