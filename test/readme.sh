#!/bin/sh
# Runs README.md's examples. Each is named after the language on its fence, as in ```stet controls.
set -eu
. tests/importers/project.sh

example() {
  awk -v name="$1" '/^```/ { on = $2 == name; next } on' "$package/README.md"
}

# An example that's added, lost or renamed mustn't go untried.
awk '/^```/ && ++fences % 2 { print $2 }' "$package/README.md" | sort > "$scratch/names"
printf '%s\n' controls first-program outages | diff - "$scratch/names"

new_project
example first-program > src/main.stet
echo 'got 32 bytes' > "$scratch/shown"
expect_output "$scratch/shown"

{ cat "$importers/operator.stet"; example controls; example outages; } > src/main.stet
expect_output "$importers/operator.out"
cp "$importers/operator.tests" src/main.tests
stet test --thorough
