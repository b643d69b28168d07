// Which tags are about to hold or turn on their ways off, so that those behind them can too.
//
// Tags may go back in a row, each in the wake of the next. The one in front can only stop if the
// rest do, and those may be more important, and so have their turns first.

import ./way { Way }

pub type Stops {
  all: Set<Int> = Set(),
  // Those of them that are going back, or are stopped by one that is.
  from_going_back: Set<Int> = Set(),
}

pub fn Stops.empty() -> Stops { Stops {} }

// The `blocked` tags' ways aren't clear. A tag's `followers` would run into it if it stopped.
pub fn Stops.new(blocked: [Int], followers: Map<Int, List<Int>>, ways: [Way?]) -> Stops {
  all = with_followers(blocked, followers)
  going_back = all.keys().filter(index => ways[index] is some(way) and way.route.is_way_back)
  Stops { all, from_going_back: with_followers(going_back, followers) }
}

fn with_followers(take pending: List<Int>, followers: Map<Int, List<Int>>) -> Set<Int> {
  var found = Set<Int>()
  while pending.pop() is some(index) {
    if found.has(index) { continue }
    found.add(index)
    if followers.get(index) is some(behind) { pending.extend(behind) }
  }

  found
}

// Says whether a tag on this way should expect the other to stop. That's only where going back is
// involved, so ways off marked targets are the same with the option as without.
pub fn Stops.is_expected(self, way: Way, other: Int) -> Bool {
  if way.route.is_way_back { @all.has(other) } else { @from_going_back.has(other) }
}
