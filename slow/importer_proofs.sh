#!/bin/sh
# Adds the package to a new project, and proves all of the package's claims again from there. A
# plain `stet prove` in that project would take them as given. This takes over a minute, so the gate
# leaves it out. Run it from the package's folder.
set -eu

package=$PWD
project=$(mktemp -d)
trap 'rm -rf "$project"' EXIT

stet new "$project/importer" tool empty > /dev/null
cd "$project/importer"
stet add "$package" you/mirrors
stet prove deps
