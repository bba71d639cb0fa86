#!/bin/sh
# Proves a program that uses the public names which only proofs need. Nothing else would notice if
# one were dropped, or came to mean less. The program's numbers are written out for the same reason.
set -eu

package=$PWD
program=$(mktemp -d)
trap 'rm -rf "$program"' EXIT
cd "$program"

stet new . tool empty
stet add "$package" local/closest
rm -f src/main.tests

cat > src/main.stet <<'END_OF_PROGRAM'
import local/closest { Answer, Collection, Options, Search }

fn probabilities(search: Search) -> List<F64> {
  claim every item, probability in result {
    if search.is_remaining(item)
        and search.trails_by_at_most(item, bits: if search.ways.size == 1 { 900 } else { 800 }) {
      probability >= 1e-300
    }
  }

  search.probabilities()
}

fn next_items(search: Search) -> List<Int>? {
  claim if result is some(items) { search.may_offer(items) and search.has_kept_item(items) }

  search.next_panel()?.items
}

pub proof fn companion_is_likely(search: Search, panel: [Int], kept: Int, last_seen: [Int]) {
  require search.keeps(kept), search.remaining().size > 1
  require every seen in last_seen { search.collection.has(seen) }
  require search.has_likely_companion(panel, last_seen)
  claim search.is_good_company(panel, kept, last_seen)
  claim if search.needs_likely_item(kept, last_seen) {
    any item in panel { item != kept and search.is_likely(item, kept) }
  }
}

pub proof fn weights_decide(search: Search, a: Int, b: Int) {
  require search.is_remaining(b), search.leads(search.pair_surprise(0, a))
  claim search.pair_surprise(0, a) <= search.pair_surprise(0, b)
  claim if search.surprise(a) < search.surprise(b) { search.ranks_above(a, b) }
}

pub proof fn rejection_counts(search: Search, answer: Answer, item: Int) {
  require search.answers.has(answer), answer.rejects(item)
  claim not search.is_remaining(item)
}

pub proof fn laws_apply(a: Search, b: Search) {
  require a.adds_up(), b.adds_up(), a.answers == b.answers, identical(a.ways, b.ways)
  require identical(a.collection, b.collection), identical(a.options, b.options)
  claim identical(a, b)

  closest.answers_settle_a_search(a, b)
  closest.ties_are_kept(a, 0, 0)
  if identical(a.options, Options { ..b.options, keeps_latest_pick: true }) {
    closest.keeping_changes_only_panels(a, b, 1)
  }

  if a.ways.size == 1 and b.follows_only(a, way: 0) { closest.warns_as_each_way_alone(a, [b]) }
}

fn main() {
  var search = Search(Collection.from_features([[0.0], [1.0]]))

  // A claim that names `adds_up` is only proved in a program that picks.
  search.pick([0, 1], closest: 0)
  Console.print("{probabilities(search)} {next_items(search) else []}")
}
END_OF_PROGRAM
stet prove
