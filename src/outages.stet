// Known power cuts. A cut resets the clock, so no piece can span one.
import ./rows
import ./stamps { Stamp }
import ./windows { Windows }

pub data Outage { line: Int, start: Stamp, end: Stamp }

pub fn parse(contents: [u8]) -> List<Outage> {
  rows.read(contents, ["start", "end"]).map(row => {
    outage = Outage { line: row.line, start: row.stamp(0), end: row.stamp(1) }
    if outage.end < outage.start { fail row.remark("the outage ends before it starts") }
    outage
  })
}

// Whether a piece could have been wholly before this cut, or wholly after it.
pub spec fn Outage.allows(self, start: Int, length: Int, slack: Int) -> Bool {
  start + length <= @start + slack or start >= @end - slack
}

// The starts at which a piece would overlap this outage, even if its times are off by `slack`.
pub fn Outage.rules_out(self, length: Size, slack: Size) -> Windows {
  // A piece that really came before or after the cut is never ruled out.
  claim every start: Int, off: Int, on: Int {
    if off <= @start + slack and on >= @end - slack and (start + length <= off or start >= on) {
      not result.holds(start)
    }
  }

  Windows.between(@start + slack - length + 1, @end - slack - 1)
}

test "outages are read, and a mistake in one refuses the file" {
  expect parse("start,end\n1970-01-01 00:01,1970-01-01 00:02\n")
    == [Outage { line: 2, start: 60, end: 120 }]
  bad = each(
    "2026-03-02 10:00,2026-03-02 09:00",
    "2026-02-30 10:00,2026-03-02 11:00",
    "2026-03-02 10:00",
    "2026-03-02 10:00,2026-03-02 11:3",
  )
  expect parse("start,end\n{bad}\n") fails rows.Remark { line: 2, .. }
}
