#!/bin/sh
# Adds the library to another program, as a studio's own would, and runs README.md's example there.
set -eu

project=$(cd "$(dirname "$0")/.." && pwd)
work=$(mktemp -d)
trap 'rm -rf "$work"' EXIT

stet new "$work/desk" tool empty
cd "$work/desk"
stet add "$project" studio/strikes
cp "$project/sample/policy.json" "$project/sample/history.jsonl" src/
sed -n '/^```stet$/,/^```$/p' "$project/README.md" | grep -v '^```' > src/example.stet
cat > src/main.stet <<'END'
import time
import ./example

const policy: [u8] = embed "policy.json"
const history: [u8] = embed "history.jsonl"

fn main() {
  now = time.parse("2027-01-08T12:00:00Z") else panic("it's a time")
  Console.print("{example.restricted_riders(policy.utf8_lossy(), history.utf8_lossy(), now).join(" ")}")
}
END

found=$(stet run)
[ "$found" = ann ] || { echo "expected ann alone to be restricted, but got: $found"; exit 1; }
