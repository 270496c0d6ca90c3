#!/bin/sh
# Publishes the package to a folder, and checks what that prints. It proves every claim twice, which
# takes over a minute with no cache.

cd "$(dirname "$0")/.." || exit 1
folder=$(mktemp -d) || exit 1
trap 'rm -r "$folder"' EXIT

if stet publish "$folder/release" unload 1.0.0 >"$folder/log" 2>&1 &&
  ! grep -q 'malformed-claim' "$folder/log"; then
  exit 0
fi

cat "$folder/log"
exit 1
