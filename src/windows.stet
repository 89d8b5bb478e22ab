// Sets of times, which say when a piece may have begun.

// The seconds from `first` to `last`, both included. It's empty if they're the other way round.
pub data Window { first: Int, last: Int }

pub fn Window.has(self, time: Int) -> Bool { @first <= time <= @last }

pub fn Window.plus(self, seconds: Int) -> Window {
  Window { first: @first + seconds, last: @last + seconds }
}

pub type Windows { pub readonly all: List<Window> }
  claim every window in @all { window.first <= window.last }
  claim every j in 0..@all.size {
    every i in 0..j { @all[i].last < @all[j].first }
  }

pub spec fn Windows.holds(self, time: Int) -> Bool { in_some(@all, time) }

spec fn in_some(windows: [Window], time: Int) -> Bool {
  any window in windows { window.first <= time <= window.last }
}

// `earliest` and `latest`, for proofs. They're 0 if there are no times.
pub spec fn Windows.lowest(self) -> Int {
  claim @is_empty() or @holds(result)
  claim every time: Int {
    if @holds(time) { result <= time }
  }

  if @is_empty() { 0 } else { @all[0].first }
}

pub spec fn Windows.highest(self) -> Int {
  claim @is_empty() or @holds(result)
  claim every time: Int {
    if @holds(time) { time <= result }
  }

  if @is_empty() { 0 } else { @all[@all.size - 1].last }
}

pub fn Windows.new() -> Windows { Windows { all: [] } }

pub fn Windows.between(first: Int, last: Int) -> Windows {
  claim every time: Int { result.holds(time) == (first <= time <= last) }

  Windows { all: if first <= last { [Window { first, last }] } else { [] } }
}

pub fn Windows.is_empty(self) -> Bool { @all.is_empty() }

pub fn Windows.overlaps(self, other: Window) -> Bool {
  @all.any(window => max(window.first, other.first) <= min(window.last, other.last))
}

pub fn Windows.earliest(self) -> Int {
  require not @is_empty()
  claim @holds(result)
  claim every time: Int {
    if @holds(time) { result <= time }
  }

  @all[0].first
}

pub fn Windows.latest(self) -> Int {
  require not @is_empty()
  claim @holds(result)
  claim every time: Int {
    if @holds(time) { time <= result }
  }

  @all[@all.size - 1].last
}

pub fn Windows.hull(self) -> Window { Window { first: @earliest(), last: @latest() } }

fn Windows.ends_before(self, time: Int) -> Bool { @is_empty() or @all[@all.size - 1].last < time }

// Adds the times from `first` to `last`, if there are any, after those that it has.
pub fn Windows.add(edit self, first: Int, last: Int) {
  require first > last or @ends_before(first)
  claim @all == if first <= last { old @all + [Window { first, last }] } else { old @all }
  claim every time: Int {
    @holds(time) == ((old self).holds(time) or first <= time <= last)
  }

  if first <= last { @all.push(Window { first, last }) }
}

pub fn Windows.within(self, first: Int, last: Int) -> Windows {
  claim every time: Int {
    result.holds(time) == (@holds(time) and first <= time <= last)
  }

  var kept = Windows()
  for window in @all { kept.add(max(window.first, first), min(window.last, last)) }

  kept
}

// Takes all the cuts in one pass, since a noisy log can give thousands of them, and of windows.
pub fn Windows.without(self, cuts: Windows) -> Windows {
  claim every time: Int {
    result.holds(time) == (@holds(time) and not cuts.holds(time))
  }

  var kept = Windows()
  for window in @all { kept.add_uncut(window, cuts) }

  kept
}

fn Windows.add_uncut(edit self, window: Window, cuts: Windows) {
  proved require window.first <= window.last, @ends_before(window.first)
  claim every kept in @all { kept.last <= window.last }
  claim every time: Int {
    @holds(time)
      == ((old self).holds(time) or (window.first <= time <= window.last and not cuts.holds(time)))
  }

  var next = window.first, at = cuts.all.partition_point(cut => cut.last < window.first)
  while at < cuts.all.size and cuts.all[at].first <= window.last {
    invariant 0 <= at <= cuts.all.size and next >= window.first
    invariant every i in 0..cuts.all.size { (cuts.all[i].last < next) == (i < at) }
    invariant every time: Int {
      @holds(time)
        == ((old self).holds(time)
          or (window.first <= time <= window.last and time < next and not cuts.holds(time)))
    }

    @add(next, cuts.all[at].first - 1)
    next = cuts.all[at].last + 1
    at += 1
  }

  @add(next, window.last)
}
