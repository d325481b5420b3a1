#!/bin/sh
# Adds the package to a new project, and releases and runs the README's examples there. A `must` line
# or a contract can pass every check in this project, and still stop a user's release.
set -eu

package=$PWD
work=$(mktemp -d)
trap 'rm -rf "$work"' EXIT
cd "$work"

stet new . tool empty > /dev/null
stet add "$package" lab/tuner > added.txt 2>&1 || { cat added.txt; exit 1; }
if grep -E 'calls? of `panic`|unproved guard|may not terminate' added.txt; then exit 1; fi

example() {
  awk -v wanted="$1" '/^```/ { inside = /stet/ && ++seen == wanted; next } inside' "$package/README.md"
}

rm -f src/main.tests
example 1 > src/main.stet
stet release
out/main | grep '^optimizer=sgd rate='

# The package's guards are proved again for each type of category, and one with a float is hardest.
sed 's/^type Optimizer = sgd | adam/& | mix(F64)/; s/:adam => /else => /' src/main.stet > mixed.txt
mv mixed.txt src/main.stet
stet release

example 2 > src/main.stet
stet release
out/main | grep '^clay=.* atmosphere=argon celsius='

example 2 | sed 's/^type Atmosphere = air | argon/& | mix(F64)/' > src/main.stet
stet release

example 3 > src/main.stet
stet release
out/main | grep -x 'celsius=1275 minutes=70 binder=25'
