#!/bin/sh
# Runs programs that use the package from outside, in ways that README.md has no example of.
set -eu
. tests/importers/project.sh

new_project
for name in polled outage own_board; do
  cp "$importers/$name.stet" src/main.stet
  expect_output "$importers/$name.out"
done
