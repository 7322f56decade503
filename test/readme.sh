#!/bin/sh
# Runs each program in README.md from a new project, and compares what it prints with the text that
# follows it there.
set -e
package=$PWD
project=$(mktemp -d)
trap 'rm -rf "$project"' EXIT
cd "$project"
stet new . tool empty >/dev/null 2>&1
stet add "$package" tourism/layered >/dev/null 2>&1

# Prints the nth fenced block of a language.
block() {
  awk -v fence='```'"$1" -v wanted="$2" '
    /^```/ { is_inside = $0 == fence && ++seen == wanted; next }
    is_inside' "$package/README.md"
}

count=$(grep -c '^```stet$' "$package/README.md")
for number in $(seq "$count"); do
  block stet "$number" >src/main.stet
  stet run src/main.stet >printed
  block text "$number" | diff - printed
done
