#!/bin/sh
# Follows README.md as a user would: adds the package to a new project, and runs each example there.
# Each line that prints ends with a comment that says what it should print.
set -eu

package=$PWD
scratch=$(mktemp -d)
trap 'rm -rf "$scratch"' EXIT
cd "$scratch"

stet new user tool empty > /dev/null
cd user
stet add "$package" local/prefixset
awk '/^```/ { file = ($0 == "```stet" ? "../example" ++count ".txt" : ""); next }
  file { print > file }' "$package/README.md"

for example in ../example*.txt; do
  cp "$example" src/main.stet
  sed -n 's|^ *Console\.print(.*)  // ||p' src/main.stet > ../expected
  [ -s ../expected ] || { echo "README.md has an example that doesn't say what it prints"; exit 1; }

  # A --dev build doesn't prove the package again, which would take half a minute.
  stet build src/main.stet --dev -o ../program
  ../program > ../printed
  diff ../expected ../printed
done
