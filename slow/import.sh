#!/bin/sh
# Adds the package to a new program, and releases that. A user's build compiles `cluster` again for
# its own `measure`, so it can refuse code that passes every check in this project.
set -eu

package=$PWD
scratch=$(mktemp -d)
trap 'rm -rf "$scratch"' EXIT
cd "$scratch"
stet new user tool empty > /dev/null
cd user

stet add "$package" local/markers > ../added.txt 2>&1 || { cat ../added.txt; exit 1; }
if grep -E 'panic|unproved|may not terminate' ../added.txt; then exit 1; fi

# This `measure` edits a variable, prints, and has guards of its own.
cat > src/main.stet <<'END'
import local/markers { Badge, Levels, Point }

fn main() {
  store = Point { latitude: 48.8606, longitude: 2.3376 }
  var calls = 0
  clusters = markers.cluster([store, store], Levels { max_zoom: 18 }, count => {
    calls += 1
    Console.print("measuring {count}")
    Badge { width: F64(20 * count), height: 28.0 }
  })

  found = clusters.narrow([1], count => {
    Console.print("measuring {count} again")
    Badge { width: F64(20 * count), height: 28.0 }
  })

  Console.print("found {found.go_to(1, found.frame(390.0, 700.0).viewport).marker.id}")
  Console.print("{calls} calls for {clusters.markers_at(3).map(marker => marker.count)}")
}
END

stet check --fix
stet release
out/main | grep -x "found 1" > /dev/null
test "$(out/main | tail -n 1)" = "2 calls for [2]"
