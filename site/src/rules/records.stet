// What a life test found: how long each part ran, and whether it failed.

// An age is exact, so that two tests which ended together are always seen as a tie.
pub type Hours = Decimal(3)
pub type Age = Hours where 0.001 <= it <= 100_000_000
pub type PartCount = Int where 1 <= it <= 1_000_000_000

// A part that `survived` was still working when its test ended.
pub type Ending = failed | survived

// Some parts whose tests ended in the same way at the same age. With `since`, they're in a range:
// they were working at that age, and had failed by this one.
pub data Record { age: Age, ending: Ending, parts: PartCount = 1, since: Hours? = none }
  where if since is some(start) { ending == :failed and 0 <= start < age } else { true }

pub data Tally { failed: Int, survived: Int }

pub fn in_hours(age: Hours) -> F64 { F64(age.units) / 1000.0 }

pub fn Record.parts_that(self, ending: Ending) -> Int {
  if @ending == ending { @parts } else { 0 }
}

pub fn tally(records: [Record]) -> Tally {
  claim result.failed == records.filter(it => it.ending == :failed).sum(it => it.parts)
  claim result.survived == records.filter(it => it.ending == :survived).sum(it => it.parts)
  claim result.failed + result.survived == records.sum(it => it.parts)

  Tally {
    failed: records.sum(it => it.parts_that(:failed)),
    survived: records.sum(it => it.parts_that(:survived)),
  }
}

pub fn Tally.parts(self) -> Int { @failed + @survived }
