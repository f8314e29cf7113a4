#!/bin/sh

# Releases the README's example from a new project. An importer proves the package's claims again,
# and its prover finds fewer facts by itself than ours.
exec sh test/importer.sh release
