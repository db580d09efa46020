#!/bin/sh
# Builds the package for JavaScript, and calls it from there. It runs in the package's folder.
set -e

stet build --lib js globe.stet -o dist/js
node hosts/check.mjs
