#!/bin/sh
set -e

# Adds the package to a new project, as the README says, and releases the README's example. An
# importer proves the package's claims again, and its prover finds fewer facts by itself than ours.
package=$PWD
folder=$(mktemp -d)
trap 'rm -r "$folder"' EXIT
cd "$folder"

example() { sed -n "/^\`\`\`$1\$/,/^\`\`\`\$/p" "$package/README.md" | grep -v '^```'; }

stet new . tool empty
stet add "$package" bank/restarts
example stet > src/main.stet
stet release
out/main > output
example text | diff - output
