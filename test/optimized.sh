#!/bin/sh
# Builds each program in checks/ as a user would, and runs it. As scripts in test/, they'd get a
# development build, which is many times slower and has no vector code.
set -eu

work=$(mktemp -d)
trap 'rm -r "$work"' EXIT
for program in checks/*.stet; do
  # One that has a script of its own is left to that.
  if [ -e "test/$(basename "$program" .stet).sh" ]; then continue; fi

  stet build "$program" -o "$work/check"
  "$work/check"
done
