#!/bin/sh
set -e

# Runs each of README.md's examples, whose comments say what it prints. Inside the package, it's
# imported by its own name.
mkdir -p tmp/readme
count=$(grep -c '^```stet$' README.md)
for number in $(seq 1 "$count"); do
  awk -v wanted="$number" '/^```/ { inside = /stet/ && ++seen == wanted; next } inside' README.md \
    | sed 's|local/||' > tmp/readme/main.stet
  stet build tmp/readme/main.stet --dev -o tmp/readme/main
  (cd tmp/readme && ./main > printed)
  sed -n 's|.*  // ||p' tmp/readme/main.stet | diff - tmp/readme/printed
done
