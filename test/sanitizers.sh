#!/bin/sh
# Runs mutated dumps through the C driver, under the address and undefined-behavior sanitizers.
# For a longer run, give a count, as in `test/sanitizers.sh 1000000`.
set -eu

project=$(cd "$(dirname "$0")/.." && pwd)
work=$(mktemp -d)
trap 'rm -rf "$work"' EXIT
compile="${CC:-cc} -std=c99 -O1 -g -fsanitize=address,undefined -fno-sanitize-recover=all"

echo 'int main(void) { return 0; }' > "$work/empty.c"
if ! { $compile "$work/empty.c" -o "$work/empty" && "$work/empty"; }; then
  echo "the sanitizers don't work with this machine's C compiler" > "${SKIP_FILE:?no sanitizers}"
  exit 0
fi

$compile -I "$project/driver" "$project"/driver/*.c "$project/test/mutate_dumps.c" -o "$work/mutate"
"$work/mutate" "${1:-100000}"
