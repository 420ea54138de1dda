#!/bin/sh
# Follows README.md from an empty folder, and checks that each example prints what it shows.
set -eu

package=$PWD
work=$(mktemp -d)
trap 'rm -rf "$work"' EXIT

# Takes a language and a number, and prints that block of README.md, counting from 1.
block() {
  awk -v fence="\`\`\`$1" -v wanted="$2" '
    /^```/ { inside = $0 == fence && ++seen == wanted; next }
    inside
  ' "$package/README.md"
}

mkdir "$work/program"
cd "$work/program"
block sh 1 | sed 's/PATH/"$1"/' | sh -es "$package"

count=$(grep -c '^```stet$' "$package/README.md")
for example in $(seq "$count"); do
  block stet "$example" > src/main.stet
  stet run > "$work/printed"
  block text "$example" | diff - "$work/printed"
done
