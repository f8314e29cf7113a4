#!/bin/sh
set -e

# Adds the package to a new project, as the README says, and builds and runs the README's example.
# With the argument `release`, it runs a release of it instead.
package=$PWD
folder=$(mktemp -d)
trap 'rm -r "$folder"' EXIT
cd "$folder"

example() { sed -n "/^\`\`\`$1\$/,/^\`\`\`\$/p" "$package/README.md" | grep -v '^```'; }

stet new . tool empty
stet add "$package" bank/restarts
example stet > src/main.stet
if [ "$1" = release ]; then
  stet release
  out/main > output
else
  stet build
  tmp/main > output
fi

example text | diff - output
