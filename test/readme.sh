#!/bin/sh
# Runs each program in README.md in a project of its own, and expects it to print what its comments
# show.
set -eu

package=$PWD
project=$(mktemp -d)
trap 'rm -rf "$project"' EXIT
cd "$project"
stet new . tool empty > /dev/null
stet add "$package" ui/positional > /dev/null 2>&1

for number in $(seq "$(grep -c '^```stet' "$package/README.md")"); do
  awk -v wanted="$number" '
    /^```stet/ { is_inside = ++seen == wanted; next }
    /^```/ { is_inside = 0 }
    is_inside
  ' "$package/README.md" > src/main.stet
  sed -n 's|.*)  *// ||p' src/main.stet | awk '{ gsub(/, /, "\n"); print }' > expected
  [ -s expected ]
  stet build src/main.stet --dev -o program > build.log 2>&1 || { cat build.log; exit 1; }
  ./program > printed
  diff expected printed
done
