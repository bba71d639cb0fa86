// Helpers that several test files share.

pub fn are_near(actual: [F64], expected: [F64], tolerance: F64 = 1e-12) -> Bool {
  if actual.size != expected.size { return false }
  for place, value in actual {
    if not value.is_near(expected[place], tolerance) { return false }
  }

  true
}
