#!/bin/sh
# Runs programs that don't catch an abandoned pass. They're in a project of their own, since a
# package's types print differently inside it.
set -eu

package=$PWD
project=$(mktemp -d)
trap 'rm -rf "$project"' EXIT
cd "$project"
stet new . tool empty > /dev/null
stet add "$package" ui/positional > /dev/null 2>&1

# Builds a program whose pass has the body $1, and expects it to exit with 1 and give the reason $2.
expect_reason() {
  cat > src/main.stet <<END
import ui/positional { Memory }

data Offline { folder: Text }

fn main() {
  var memory = Memory<Text, Text, Text>.new()
  _ = memory.run((edit pass) => {
    $1
  })
}
END
  stet build src/main.stet --dev -o program > build.log 2>&1 || { cat build.log; exit 1; }
  status=0
  ./program 2> errors || status=$?
  cat errors
  [ "$status" = 1 ]
  [ "$(head -n 1 errors)" = "error: a pass was abandoned: $2" ]
  if grep -e zoe -e secret errors; then exit 1; fi
}

expect_reason 'for key in ["zoe", "bo", "zoe"] {
      pass.keyed("row", key, (edit row) => _ = row.remember("note", () => "secret"))
    }' 'two calls named row in one group have the same key'

expect_reason '_ = pass.remember("note", () => "secret")
    fail Offline { folder: "inbox" }' 'Offline { folder: "inbox" }'
