#!/bin/sh
# Publishes the package to a scratch folder. A program that trusts a published version only assumes
# its claims if each is proved for every importer, or excused. Run it from the package's folder.
set -eu

scratch=$(mktemp -d)
trap 'rm -rf "$scratch"' EXIT

status=0
stet publish "$scratch/host" standings 1.0.0 > "$scratch/log" 2>&1 || status=$?
cat "$scratch/log"
[ "$status" = 0 ]

if grep -q -e 'warning: not-assumed' -e 'will have to prove' "$scratch/log"; then
  echo "programs that trust the package would have to repeat its proofs" >&2
  exit 1
fi
