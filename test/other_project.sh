#!/bin/sh
# Adds the library to a new project, and builds the command there from a copy of its source. So the
# library must need no grant, and must give its callers all that the command uses.
set -eu

library=$(cd "$(dirname "$0")/.." && pwd)
scratch=$(mktemp -d)
trap 'rm -rf "$scratch"' EXIT
cd "$scratch"

stet new caller tool empty
cd caller
stet add "$library" studio/dance_entries

for file in main.stet report.stet; do
  sed 's|^import dance_entries|import studio/dance_entries|' \
    "$library/src/dance-entries/$file" > "src/$file"
done

stet needs --fix
stet build src/main.stet --dev -o command
example=$library/example
./command "$example/rules.json" "$example/team.json" "$example/changes.json" > report.txt
diff "$example/report.txt" report.txt
