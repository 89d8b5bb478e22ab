// Sets of times, which say when a piece may have begun.

// The seconds from `first` to `last`, both included. It's empty if they're the other way round.
pub data Window { first: Int, last: Int }

pub fn Window.has(self, time: Int) -> Bool { @first <= time <= @last }

pub fn Window.plus(self, seconds: Int) -> Window {
  Window { first: @first + seconds, last: @last + seconds }
}

pub type Windows { pub readonly all: List<Window> }
  claim every window in @all { window.first <= window.last }

pub spec fn Windows.holds(self, time: Int) -> Bool { in_some(@all, time) }

spec fn in_some(windows: [Window], time: Int) -> Bool {
  any window in windows { window.first <= time <= window.last }
}

pub fn Windows.between(first: Int, last: Int) -> Windows {
  claim every time: Int { result.holds(time) == (first <= time <= last) }

  Windows { all: if first <= last { [Window { first, last }] } else { [] } }
}

pub fn Windows.is_empty(self) -> Bool { @all.is_empty() }

pub fn Windows.overlaps(self, other: Window) -> Bool {
  @all.any(window => max(window.first, other.first) <= min(window.last, other.last))
}

pub fn Windows.earliest(self) -> Int {
  require not @is_empty()
  claim @holds(result)
  claim every time: Int {
    if @holds(time) { result <= time }
  }

  @all.map(window => window.first).min() else panic("there is a window")
}

pub fn Windows.latest(self) -> Int {
  require not @is_empty()
  claim @holds(result)
  claim every time: Int {
    if @holds(time) { time <= result }
  }

  @all.map(window => window.last).max() else panic("there is a window")
}

pub fn Windows.hull(self) -> Window { Window { first: @earliest(), last: @latest() } }

fn add_unless_empty(edit windows: List<Window>, first: Int, last: Int) {
  proved require every window in windows { window.first <= window.last }
  claim every window in windows { window.first <= window.last }
  claim every time: Int {
    in_some(windows, time) == (in_some(old windows, time) or first <= time <= last)
  }

  if first <= last { windows.push(Window { first, last }) }
}

pub fn Windows.within(self, first: Int, last: Int) -> Windows {
  claim every time: Int {
    result.holds(time) == (@holds(time) and first <= time <= last)
  }

  var kept = List<Window>()
  for at, window in @all {
    invariant every each_kept in kept { each_kept.first <= each_kept.last }
    invariant every time: Int {
      in_some(kept, time) == (in_some(@all[..at], time) and first <= time <= last)
    }

    add_unless_empty(edit kept, max(window.first, first), min(window.last, last))
  }

  Windows { all: kept }
}

pub fn Windows.without(self, first: Int, last: Int) -> Windows {
  claim every time: Int {
    result.holds(time) == (@holds(time) and not (first <= time <= last))
  }

  if first > last { return self }

  var kept = List<Window>()
  for at, window in @all {
    invariant every each_kept in kept { each_kept.first <= each_kept.last }
    invariant every time: Int {
      in_some(kept, time) == (in_some(@all[..at], time) and not (first <= time <= last))
    }

    add_unless_empty(edit kept, window.first, min(window.last, first - 1))
    add_unless_empty(edit kept, max(window.first, last + 1), window.last)
  }

  Windows { all: kept }
}
