#!/bin/sh
# Adds the package to a new program, and proves two uses of it there. An importer proves some of the
# package's claims again, and that can fail even when they pass in this folder.
set -eu

package=$PWD
program=$(mktemp -d)
trap 'rm -rf "$program"' EXIT
cd "$program"

stet new . tool empty
stet add "$package" local/closest
rm -f src/main.tests

# The first is the example in README.md.
sed -n '/^```stet$/,/^```$/p' "$package/README.md" | grep -v '^```' > src/main.stet
stet prove
stet run src/main.stet > output.txt
grep -x "It's probably tweed." output.txt

# It also has to stop asking when two fabrics have the same features, and name them both.
sed 's/\[8.0, 1.0\]/[9.0, 0.0]/' src/main.stet > twins.txt
mv twins.txt src/main.stet
stet run src/main.stet | head -n 100 > output.txt
grep "^It may be one of these: denim, tweed" output.txt

# The second never picks, so it leaves out code that the package's claims mention.
cat > src/main.stet <<'END'
import local/closest { Collection, Search }

fn main() {
  search = Search(Collection.from_distances([[0.0, 1.0], [1.0, 0.0]]))
  Console.print("{search.expected_information([0, 1])}")
}
END
stet prove
