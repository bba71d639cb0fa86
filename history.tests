import ./helpers { ruler }

test "the items that were seen last are the latest pick's panel, or a later rejection's new ones" {
  var search = Search(ruler(9), Options { panel_size: 2 })
  expect search.last_seen().is_empty()
  search.pick([0, 1], closest: 0)
  search.pick([0, 2], closest: 2)
  search.reject([1, 0])
  search.reject([])
  expect search.last_seen() == [0, 2] and search.times_shown()[..4] == [2, 1, 1, 0]

  search.reject([5, 1])
  expect search.last_seen() == [5]
}
