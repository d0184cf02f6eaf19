#!/bin/sh
# Uses the library as someone else would: adds it to a new project, and runs README.md's example.
set -eu

library=$(cd "$(dirname "$0")/.." && pwd)
scratch=$(mktemp -d)
trap 'rm -rf "$scratch"' EXIT

stet new "$scratch/caller" tool empty
cd "$scratch/caller"
stet add "$library" village/minigrid
sed -n '/^```stet$/,/^```$/p' "$library/README.md" | grep -v '^```' > src/main.stet
stet run > printed

printf '[0, 90]\n[360, 0]\n' | diff - printed
