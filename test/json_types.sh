#!/bin/sh
# A host can read the package's plain types from JSON, and none that is an id or has one in it.

mkdir -p tmp
folder=$(mktemp -d tmp/json_types.XXXXXX) || exit 1
trap 'rm -r "$folder"' EXIT
status=0

# Checks a host that reads this type.
check() {
  cat >"$folder/main.stet" <<END
import json { Json }
import unload

data Row is Json { value: unload.$1 }

fn main() { _ = json.decode<Row>("") }
END
  stet check "$folder/main.stet" >"$folder/log" 2>&1
}

wrong() {
  echo "$1"
  cat "$folder/log"
  status=1
}

for type in Link Usage Function; do
  check "$type" || wrong "A host can't read $type from JSON."
done

for type in PluginId TypeId FunctionId ObjectId PinId CallId CallSiteId TableId \
  Holder Step Version Entry Manifest TypeSpec Method Report Runtime; do
  if check "$type" || ! grep -q 'main.stet:.*unmet-trait' "$folder/log"; then
    wrong "Reading $type from JSON wasn't refused for its lack of a format."
  fi
done

exit $status
