#!/bin/sh
# `must be proved` covers only its own file and what that imports, so each module needs the line.
# This adds a `tested claim` to a copy of each file in turn, and expects `stet prove` to refuse it.
set -eu

copy=$(mktemp -d)
trap 'rm -rf "$copy"' EXIT
cp ./*.stet "$copy"
cp -R proofs "$copy"

for module in *.stet proofs/*.stet; do
  if [ "$module" = package.stet ]; then continue; fi

  printf '\npub proof fn only_tested(n: Int) { tested claim n - 1 < n }\n' >> "$copy/$module"
  if report=$(cd "$copy" && stet prove 2>&1); then
    echo "$module accepts a tested claim. Put \`must be proved\` at its top."
    exit 1
  fi

  # A failure for any other reason would show nothing.
  if ! echo "$report" | grep -q "^$module:[0-9]*: not proved: .must be proved."; then
    echo "$report"
    exit 1
  fi

  cp "$module" "$copy/$module"
done
