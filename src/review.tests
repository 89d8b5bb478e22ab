// Lives through a clinic's history, writes the files that it leaves, and compares their review with
// what really happened. Times here are in minutes since the log started.
import ./checks { Margins }
import ./outages
import ./pieces { Logger }
import ./stamps
import ./temperature { SafeRange }

const factory = 946_684_800
const started = 1_772_323_200
const interval = 10
const slack = 3

type Minutes = Int where 1 <= it <= 90
type WatchError = Int where -slack <= it <= slack
type Degrees = Int where 0 <= it <= 14

// What happens at the end of a spell.
type Event =
  | cut(length: Minutes, is_written: Bool)
  | check_clock
  | check_thermometer
  | set_clock
  | tear_next_line

data Spell { length: Minutes, degrees: Degrees, event: Event, error: WatchError }

data Clinic {
  shown: Int = started,  // the logger's clock, in seconds
  uptime: Int = 0,
  is_tearing: Bool = false,
  fridge: List<Int> = [],  // the temperature in each minute so far
  line_times: List<Int> = [],
  log: Text = "time,temperature\n",
  check_sheet: Text = "time,temperature,logger_clock\n",
  outage_sheet: Text = "start,end\n",
}

fn real(minute: Int) -> Int { started + 60 * minute }

// The temperature only changes as a reading is taken, since no log could show any other change.
fn Clinic.run_a_minute(edit self, degrees: Int) {
  if @uptime % interval == 0 {
    @log.add(if @is_tearing { "20\n" } else { "{stamps.show(@shown)},{degrees}\n" })
    @is_tearing = false
    @line_times.push(@fridge.size)
    @fridge.push(degrees)
  } else {
    @fridge.push(@fridge[@fridge.size - 1])
  }

  @uptime += 1
  @shown += 60
}

fn Clinic.live(edit self, spell: Spell) {
  for _ in 0..spell.length { @run_a_minute(spell.degrees) }

  now = @fridge.size
  written = stamps.show(real(now + spell.error))
  match spell.event {
    :cut(length, is_written) => {
      end = stamps.show(real(now + length + spell.error))
      if is_written { @outage_sheet.add("{written},{end}\n") }

      // As the README assumes, the last reading holds until the next is due.
      held = min(length, (-@uptime).floor_mod(interval))
      @fridge.grow_by(held, @fridge[now - 1])
      @fridge.grow_by(length - held, spell.degrees + length / 10)
      (@shown, @uptime) = (factory, 0)
    }
    :check_clock => @check_sheet.add("{written},,{stamps.show(@shown)}\n")
    :check_thermometer => @check_sheet.add("{written},{@fridge[now - 1] + spell.error.sign()},\n")
    :set_clock => @shown = real(now)
    :tear_next_line => @is_tearing = true
  }
}

fn Clinic.review(self, from: Int, to: Int) -> Review {
  logger = Logger { factory, started, downloaded: real(@fridge.size), interval: 60 * interval }
  margins = Margins { slack: 60 * slack, tolerance: 1 }
  period = totals.Period { from: real(from), to: real(to) }
  Review(
    Setup { logger, format: none, period, range: SafeRange { low: 2, high: 8 }, margins },
    log_file.parse(@log, none, logger),
    Evidence { outages: outages.parse(@outage_sheet), checks: checks.parse(@check_sheet), margins },
  )
}

test "what really happened is within the bounds" (spells: List<Spell>, a: u8, b: u8) {
  var clinic = Clinic {}
  for spell in spells { clinic.live(spell) }

  from = clinic.fridge.size * min(a, b) / 255
  to = clinic.fridge.size * max(a, b) / 255
  review = clinic.review(from, to)

  outside = clinic.fridge[from..to].count(degrees => degrees < 2 or degrees > 8)
  expect review.totals.least_outside() <= 60 * outside <= review.totals.greatest_outside()

  for at, piece in review.log.pieces {
    for reading in piece.readings {
      start = real(clinic.line_times[reading.line - 2]) - piece.offset(reading.stamp)
      expect review.placement.bounds[at].starts.all.any(window => window.has(start))
    }
  }
}

test "a check of a clock whose every line was torn is no contradiction" {
  var clinic = Clinic {}
  history: [(Minutes, Event); 5] = [
    (1, :tear_next_line),
    (1, :cut(1, false)),
    (10, :check_clock),
    (1, :set_clock),
    (10, :set_clock),
  ]
  for (length, event) in history {
    clinic.live(Spell { length, degrees: 5, event, error: 0 })
    if event == :check_clock { clinic.is_tearing = true }
  }

  review = clinic.review(0, 20)
  expect review.log.pieces.size == 1 and review.log.longest_loss == 2
  expect review.placement.notes.map(note => note.source) == [:check(2)]
}
