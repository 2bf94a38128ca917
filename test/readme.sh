#!/bin/sh
# Runs README.md's examples. Each is named after the language on its fence, as in ```stet controls.
set -eu
. tests/importers/project.sh

example() {
  awk -v name="$1" '/^```/ { on = $2 == name; next } on' "$package/README.md"
}

# An example that's added, lost or renamed mustn't go untried.
awk '/^```/ && ++fences % 2 { print $2 }' "$package/README.md" | sort > "$scratch/names"
printf '%s\n' controls first-output first-program outages setup | diff - "$scratch/names"

# Which bytes a read gets depends on when it's woken, so only their count is compared.
mask_key() { sed -E 's/[0-9a-f]{32}$/KEY/'; }

example setup | NOISE=$package sh -e > /dev/null
example first-program > src/main.stet
timeout 120 stet run > "$scratch/printed"
example first-output | mask_key > "$scratch/shown"
mask_key < "$scratch/printed" | diff "$scratch/shown" -

{ cat "$importers/operator.stet"; example controls; example outages; } > src/main.stet
expect_output "$importers/operator.out"
cp "$importers/operator.tests" src/main.tests
stet test --thorough
