#!/bin/sh
# Adds the package to a new program, and proves four uses of it there. An importer proves some of the
# package's claims again, and that can fail even when they pass in this folder.
set -eu

package=$PWD
program=$(mktemp -d)
trap 'rm -rf "$program"' EXIT
cd "$program"

stet new . tool empty
stet add "$package" local/closest > added.txt 2>&1 || { cat added.txt; exit 1; }
if grep unproved added.txt; then exit 1; fi
rm -f src/main.tests

# Prints one of the examples in README.md, counting from 1.
example() {
  awk -v wanted="$1" '/^```/ { inside = /stet/ && ++seen == wanted; next } inside' "$package/README.md"
}

# The first is README's example with one way.
example 1 > src/main.stet
stet prove
stet run src/main.stet > output.txt
grep -x "It's probably tweed." output.txt

# Callers copy it, so it has to stop asking when picks can't tell fabrics apart, and name those that
# tie. Here tweed has one twin, then all the fabrics are alike, and then all but one.
cp src/main.stet example.txt
ends_with() {
  sed "$1" example.txt > src/main.stet
  stet run src/main.stet | head -n 100 | tail -n 1 | grep "^It may be one of these: $2"
}

ends_with 's/\[8.0, 1.0\]/[9.0, 0.0]/' "denim, tweed"
ends_with 's/\[[0-9].0, [0-9].0\]/[9.0, 0.0]/g' "voile, satin, poplin"
ends_with 's/\[[3-8].0, [0-9].0\]/[9.0, 0.0]/g' "satin, poplin, taffeta"

# The second is its example with two ways.
example 2 > src/main.stet
stet prove
stet run src/main.stet > output.txt
grep -x "It's taffeta: 0.99" output.txt
grep -x "They go by weave: 0.96" output.txt

# The third is its example that keeps the latest pick.
example 3 > src/main.stet
stet prove
stet run src/main.stet > output.txt
grep -x "It's shade 70." output.txt

# Someone whose shade isn't among 1,000 has to be told so within 40 panels, whether it's between two
# of them, just halfway, or beyond either end.
cp src/main.stet example.txt
is_told() {
  sed -e 's/filled_by(100,/filled_by(1000,/' -e 's/panel.items.has(70)/panel.items.is_empty()/' \
    -e "s/shades.distance(70, item)/(F64(item) - $1).abs()/" example.txt > src/main.stet
  stet run src/main.stet | head -n 41 | tail -n 1 | grep "^Giving up: the answers don't fit"
}

for shade in 700.3 12.5 333.99 "(-40.0)" 5000.0; do is_told "$shade"; done

# The fourth never picks, so it leaves out code that the package's claims mention.
cat > src/main.stet <<'END'
import local/closest { Collection, Search }

fn main() {
  search = Search(Collection.from_distances([[0.0, 1.0], [1.0, 0.0]]))
  Console.print("{search.expected_information([0, 1])}")
}
END
stet prove
