// Lives through a clinic's history and writes the files that it leaves, so that tests can compare
// their review with what really happened. Times here are in minutes since the history began.
import ./checks { Margins }
import ./evidence { Evidence }
import ./log_file
import ./options { Setup }
import ./outages
import ./pieces { Logger, Reading }
import ./review { Review }
import ./stamps
import ./temperature { SafeRange }
import ./totals

const factory = 946_684_800
const started = 1_772_323_200
pub const interval = 10
const slack = 3

pub type Minutes = Int where 1 <= it <= 90
pub type WatchError = Int where -slack <= it <= slack
pub type WholeDegrees = Int where 0 <= it <= 14
pub type Misses = Int where 1 <= it <= 5
pub type Delay = Int where 0 <= it <= 4

// What happens at the end of an episode.
pub type Event =
  | cut(length: Minutes, is_written: Bool)
  | check_clock
  | check_thermometer
  | set_clock
  | tear_next_line
  | spoil_next_temperature
  | miss(readings: Misses)  // These leave no line at all.

// The logger runs for `length` minutes with the fridge at `degrees`, and then `event` happens.
pub data Episode {
  length: Minutes,
  degrees: WholeDegrees,
  event: Event,
  error: WatchError,
  delay: Delay = 0,  // from the end of a cut until the first reading is due
}

// A clock that has yet to give a whole reading since it was reset, or since the log began.
pub data Restart {
  missed: Int = 0,
  is_checked: Bool = false,
  is_late: Bool = false,  // whether its first reading wasn't due at once
}

pub data Clinic {
  shown: Int = started,  // the logger's clock, in seconds
  uptime: Int = 0,
  log_began: Int = 0,
  is_tearing: Bool = false,
  is_spoiling: Bool = false,
  to_miss: Int = 0,
  last_stamp: Int = started,  // of the last line that has one,
  was_spoiled: Bool = false,  // whether that line lacks its temperature,
  torn: Int = 0,              // and the lines since
  restart: Restart? = none,
  has_hidden_reset: Bool = false,  // one of those that README.md says can't be seen
  fridge: List<Int> = [],          // the temperature in each minute so far
  line_times: List<Int> = [],
  log: Text = "time,temperature\n",
  check_sheet: Text = "time,temperature,logger_clock\n",
  outage_sheet: Text = "start,end\n",
}

pub fn real(minute: Int) -> Int { started + 60 * minute }

fn Clinic.take_reading(edit self, degrees: Int) {
  if @to_miss > 0 {
    @to_miss -= 1
    if edit @restart is some(restart) { restart.missed += 1 }
    return
  }

  @line_times.push(@fridge.size)
  if @is_tearing {
    @log.add("20\n")
    (@is_tearing, @torn) = (false, @torn + 1)
    return
  }

  @log.add("{stamps.show(@shown)},{if @is_spoiling { "" } else { "{degrees}" }}\n")
  may_miss = if @torn > 0 or @was_spoiled or @is_spoiling { 1 } else { 0 }
  if @restart is some(restart) and @last_stamp < @shown and restart.missed > may_miss {
    @has_hidden_reset = true
  }

  (@last_stamp, @torn, @restart) = (@shown, 0, none)
  (@was_spoiled, @is_spoiling) = (@is_spoiling, false)
}

// The clock is about to be reset or set, or the log to be downloaded.
fn Clinic.stop_clock(edit self) {
  restart = @restart.take() else return
  if restart.is_checked and (restart.missed > 1 or restart.missed == 1 and restart.is_late) {
    @has_hidden_reset = true
  }
}

// Empties the logger, whose clock runs on. The staff keep their sheets.
fn Clinic.begin_log(edit self) {
  (@log_began, @log, @line_times) = (@fridge.size, "time,temperature\n", [])
  (@last_stamp, @torn, @has_hidden_reset) = (Int.max_value(), 0, false)
  @restart = Restart { is_late: @uptime % interval != 0 }
}

// The temperature only changes as a reading is due, since no log could show any other change.
fn Clinic.run_a_minute(edit self, degrees: Int) {
  if @uptime % interval == 0 {
    @take_reading(degrees)
    @fridge.push(degrees)
  } else {
    @fridge.push(@fridge[@fridge.size - 1])
  }

  @uptime += 1
  @shown += 60
}

pub fn Clinic.live(edit self, episode: Episode) {
  for _ in 0..episode.length { @run_a_minute(episode.degrees) }

  now = @fridge.size
  written = stamps.show(real(now + episode.error))
  match episode.event {
    :cut(length, is_written) => {
      end = stamps.show(real(now + length + episode.error))
      if is_written { @outage_sheet.add("{written},{end}\n") }

      // As the README assumes, the last reading holds until the next is due.
      held = min(length, (-@uptime).floor_mod(interval))
      @fridge.grow_by(held, @fridge[now - 1])
      @fridge.grow_by(length - held, episode.degrees + length / 10)
      @stop_clock()
      (@shown, @uptime, @restart) =
        (factory, -episode.delay, Restart { is_late: episode.delay > 0 })
    }
    :check_clock => {
      @check_sheet.add("{written},,{stamps.show(@shown)}\n")
      if edit @restart is some(restart) { restart.is_checked = true }
    }
    :check_thermometer => @check_sheet.add("{written},{@fridge[now - 1] + episode.error.sign()},\n")
    :set_clock => {
      @stop_clock()
      @shown = real(now)
    }
    :tear_next_line => @is_tearing = true
    :spoil_next_temperature => @is_spoiling = true
    :miss(readings) => @to_miss = readings
  }
}

pub fn Clinic.review(self, from: Int, to: Int) -> Review {
  logger = Logger {
    factory,
    started: real(@log_began),
    downloaded: real(@fridge.size),
    interval: 60 * interval,
  }

  margins = Margins { slack: 60 * slack, tolerance: 1 }
  period = totals.Period { from: real(from), to: real(to) }
  Review(
    Setup { logger, format: none, period, range: SafeRange { low: 2, high: 8 } },
    log_file.parse(@log, none, logger),
    Evidence { outages: outages.parse(@outage_sheet), checks: checks.parse(@check_sheet), margins },
  )
}

// The log begins after the `earlier` episodes. Returns none if it has a reset that no log could
// show.
pub fn after(episodes: [Episode], earlier: [Episode] = []) -> Clinic? {
  var clinic = Clinic {}
  for episode in earlier { clinic.live(episode) }
  if not earlier.is_empty() { clinic.begin_log() }

  for episode in episodes { clinic.live(episode) }
  clinic.stop_clock()
  if clinic.has_hidden_reset { none } else { clinic }
}

// The minutes from and to, for a period that's given in 255ths of the log.
pub fn Clinic.period(self, a: u8, b: u8) -> (Int, Int) {
  (@fridge.size * min(a, b) / 255, @fridge.size * max(a, b) / 255)
}

// The minute in which a reading was really taken. The header is line 1.
pub fn Clinic.minute_of(self, reading: Reading) -> Int { @line_times[reading.line - 2] }
