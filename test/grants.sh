#!/bin/sh
# Checks that the package needs no trust, and no grant but tasks.
set -eu
. tests/importers/project.sh

new_project

# A build only asks for the grants of the code that it reaches, but `add` names those that any of
# the package needs.
if [ "$(grep -o '`may [^`]*`' "$scratch/added")" != '`may use tasks`' ]; then
  cat "$scratch/added"
  echo 'The package should need `may use tasks`, and no other grant.'
  exit 1
fi

# `add` passes over a module that needs trust, unless it's the main one. So import each of them.
for file in $(cd "$package" && grep -l '^pub module' *.stet); do
  echo "import local/noise/${file%.stet}"
done | sed 's|/noise/noise$|/noise|' > src/main.stet
echo 'fn main() {}' >> src/main.stet
stet check
