#!/bin/sh
# The package publishes with no error or warning, and programs that trust it can assume its claims.
# That proves every claim twice, which takes over a minute with no cache.

cd "$(dirname "$0")/.." || exit 1
folder=$(mktemp -d) || exit 1
trap 'rm -r "$folder"' EXIT

# Publishing writes package.proved beside the code, so this works on a copy of what git has.
git checkout-index --all --prefix="$folder/unload/" || exit 1

if (cd "$folder/unload" && stet publish "$folder/release" 1.0.0) >"$folder/log" 2>&1 &&
  grep -q 'Programs that trust unload will assume its claims' "$folder/log" &&
  ! grep -q -e 'error:' -e 'warning:' "$folder/log"; then
  exit 0
fi

cat "$folder/log"
exit 1
