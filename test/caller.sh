#!/bin/sh
# Adds the library to a new project, as a user would, and runs the example there.
set -eu

library=$(cd "$(dirname "$0")/.." && pwd)
work=$(mktemp -d)
trap 'rm -rf "$work"' EXIT

stet new "$work/caller" tool empty
cd "$work/caller"
stet add "$library" home/solar
sed 's|^import solar|import home/solar|' "$library/examples/quote.stet" > src/main.stet
test "$(stet run)" = "Up to 400 W more keeps the old rate."
