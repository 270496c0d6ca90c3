#!/bin/sh
# Each example in README.md is a whole program, and prints the text that follows it.

mkdir -p tmp
folder=$(mktemp -d tmp/readme_examples.XXXXXX) || exit 1
trap 'rm -r "$folder"' EXIT

# Prints the block in this language that has this number, counting from 1.
block() {
  awk -v fence='```'"$1" -v wanted="$2" '
    /^```/ { is_inside = ($0 == fence && ++seen == wanted); next }
    is_inside' README.md
}

count=$(grep -c '^```stet$' README.md) || exit 1
for number in $(seq "$count"); do
  # Inside this folder, the package goes by its own name.
  block stet "$number" | sed 's|^import news/unload|import unload|' >"$folder/main.stet"
  stet run "$folder/main.stet" >"$folder/printed" || exit 1
  block text "$number" | diff - "$folder/printed" || exit 1
done
