#!/bin/sh
set -e

# Runs README.md's example of saving and loading, whose comments say what it prints. Inside the
# package, it's imported by its own name.
mkdir -p tmp/readme
sed -n '/^## Saving and loading/,/^```$/p' README.md | sed '1,/^```stet/d; $d; s|local/||' \
  > tmp/readme/main.stet
stet build tmp/readme/main.stet --dev -o tmp/readme/main
cd tmp/readme
./main > printed
sed -n 's|.*  // ||p' main.stet | diff - printed
