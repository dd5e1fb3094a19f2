#!/bin/sh
# Follows README.md as a new user would. It runs the README's `stet add` in a fresh project, runs
# each example there, and compares what that prints with what the README says it prints.
set -eu

package=$PWD
readme=$package/README.md
work=$(mktemp -d)
trap 'rm -rf "$work"' EXIT
cd "$work"

name=$(sed -n 's/^    stet add DIR //p' "$readme")
examples=$(grep -c '^```stet$' "$readme" || true)
if [ -z "$name" ] || [ "$examples" -eq 0 ]; then
  echo "Couldn't find the command and an example in README.md."
  exit 1
fi

mkdir -p app/src
cd app
cp "$package/package.stet" .

for number in $(seq "$examples"); do
  awk -v number="$number" '/^```stet$/ { seen++ } seen == number' "$readme" > ../section
  sed -n '/^```stet$/,/^```$/p' ../section | grep -v '^```' > src/main.stet
  sed -n '/^That prints/,/^[^ ]/s/^    //p' ../section > ../expected
  if [ ! -s ../expected ]; then
    echo "Couldn't find the output of example $number in README.md."
    exit 1
  fi

  if [ "$number" -eq 1 ]; then stet add "$package" "$name"; fi
  stet run src/main.stet > ../printed
  diff ../expected ../printed
done
