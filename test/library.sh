#!/bin/sh
# Adds the library to a new project, as a user would, and runs README.md's example there.
set -e
project="$(cd "$(dirname "$0")/.." && pwd)"
scratch="$(mktemp -d)"
trap 'rm -rf "$scratch"' EXIT

cd "$scratch"
stet new user tool empty
cd user
stet add "$project" insolvency/liquidate
sed -n '/^```stet$/,/^```$/p' "$project/README.md" | sed '/^```/d' > src/main.stet
stet run > printed
grep -qxF 'Bank gets 900.00' printed
grep -qxF 'Distribution for Co' printed
