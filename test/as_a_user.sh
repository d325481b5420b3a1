#!/bin/sh
# Adds the package to a new project, and releases and runs the README's examples there. A `must` line
# or a contract can pass every check in this project, and still stop a user's release.
set -eu

package=$PWD
work=$(mktemp -d)
trap 'rm -rf "$work"' EXIT
cd "$work"

stet new . tool empty > /dev/null
stet add "$package" lab/tuner > added.txt 2>&1 || { cat added.txt; exit 1; }
if grep -E 'calls? of `panic`|unproved guard|may not terminate' added.txt; then exit 1; fi

example() {
  awk -v wanted="$1" '/^```/ { inside = /stet/ && ++seen == wanted; next } inside' "$package/README.md"
}

rm -f src/main.tests
example 1 > src/main.stet
stet release
out/main > printed.txt
awk '/^```/ { inside = /text/; next } inside' "$package/README.md" | diff - printed.txt

# The package's claims and guards are proved again for each type of category. That's hardest where
# values can be equal without being identical, as with a float, a list of floats, a Set or a Map.
sed 's/^type Optimizer = sgd | adam/& | mix(F64)/; s/:adam => /else => /' src/main.stet > mixed.txt
mv mixed.txt src/main.stet
stet release

for held in 'List<F64>' '[F64; 3]' 'Set<Text>' 'Map<Text, Int>'; do
  example 1 | sed "s/^type Optimizer = sgd | adam/& | custom($held)/; s/:adam => /else => /" > src/main.stet
  stet release
done

cat > src/main.stet <<'END'
import random
import lab/tuner { Setting, Space, Tuner }

fn main() {
  curves: List<List<F64>> = [[600.0, 1200.0], [900.0, 1100.0, 1250.0]]
  var study = Tuner.new(Space.new([Setting.category("curve", curves)]), :minimize)
  var rng = random.new(0)
  for _ in 0..2 {
    trial = study.ask(edit rng)
    study.tell(trial, F64(trial.config.category("curve").size))
  }

  if study.best() is some(best) { Console.print("{best.config.category("curve")}") }
}
END
stet release
out/main | grep -Fx '[600, 1200]'

example 2 > src/main.stet
stet release
out/main | grep '^clay=.* atmosphere=argon celsius='

example 2 | sed 's/^type Atmosphere = air | argon/& | mix(F64)/' > src/main.stet
stet release

example 3 > src/main.stet
stet release
out/main | grep -x 'celsius=1275 minutes=70 binder=25'
