#!/bin/sh
# Runs README.md's Stet example as a new user would, and expects the numbers that its comments give.
# It starts in the package's folder.
set -e

work=$(mktemp -d)
trap 'rm -rf "$work"' EXIT
mkdir -p "$work/globe" "$work/app/src"
cp -R globe.stet package.stet src "$work/globe"
cp package.stet "$work/app"
sed -n '/^```stet$/,/^```$/p' README.md | grep -v '^```' > "$work/app/src/main.stet"

cd "$work/app"
stet add ../globe local/globe
stet run src/main.stet > printed
sed -n 's|.*Console.print.*  // ||p' src/main.stet | diff - printed
test -s printed
