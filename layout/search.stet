// Bisects between a number that passes a test and one that doesn't, in either order. Returns one
// that passes, and whose neighbor on the failing side doesn't.
pub fn boundary(passing: Int, failing: Int, passes: pure fn(Int) -> Bool) -> Int {
  var good = passing, bad = failing
  while (good - bad).abs() > 1 {
    invariant if passing < failing { passing <= good < bad <= failing }

    // With the next line, this is why the search ends on a boundary.
    invariant good == passing or passes(good)
    invariant bad == failing or not passes(bad)

    middle = (good + bad) / 2
    if passes(middle) { good = middle } else { bad = middle }
  }

  good
}
