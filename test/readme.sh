#!/bin/sh
# Follows README.md as a new user would. It runs the README's `stet add` in a fresh project, runs
# the example there, and compares what that prints with what the README says it prints.
set -eu

package=$PWD
readme=$package/README.md
work=$(mktemp -d)
trap 'rm -rf "$work"' EXIT
cd "$work"

name=$(sed -n 's/^    stet add DIR //p' "$readme")
sed -n '/^```stet$/,/^```$/p' "$readme" | grep -v '^```' > example
sed -n '/^That prints/,/^[^ ]/s/^    //p' "$readme" > expected
if [ -z "$name" ] || [ ! -s example ] || [ ! -s expected ]; then
  echo "Couldn't find the command, the example and its output in README.md."
  exit 1
fi

mkdir -p app/src
cd app
cp "$package/package.stet" .
cp ../example src/main.stet
stet add "$package" "$name"
stet run src/main.stet > ../printed
diff ../expected ../printed
