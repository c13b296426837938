// The bathtub curve is the sum of three failure rates, since a part fails of whichever cause comes
// first. Ages are in hours, and rates are in failures per part and hour.
//
// A rate added up from age zero is called the hazard. The chance of surviving is exp(-hazard).
import json { Json }

pub table Cause | title: Str {
  early         | "Early failures"
  random        | "Random failures"
  wear_out      | "Wear-out"
}

pub type Life = F64 where 0.001 <= it <= 1e10
pub type WeakPercent = F64 where 1e-6 <= it <= 90.0
pub type RandomRate = F64 where 1e-6 <= it <= 1e9

// A Weibull rate falls with age if its shape is under 1, and rises if it's over 1.
pub type FallingShape = F64 where 0.2 <= it <= 0.95
pub type RisingShape = F64 where 1.1 <= it <= 30.0

pub const million = 1e6

// A hazard of this size leaves no survivors, and stopping here keeps sums and differences finite.
const certain_failure = 1e100

// Flaws are scattered among the parts at random, so that `percent` of them have at least one. Each
// flaw has a Weibull life, and 63% of them have shown by `life`.
pub data EarlyFailures is Json {
  is_on: Bool = true,
  percent: WeakPercent,
  life: Life,
  shape: FallingShape,
}

pub data RandomFailures is Json { is_on: Bool = true, per_million_hours: RandomRate }

// Every part has a Weibull life, and without other causes 63% would have worn out by `life`.
pub data WearOut is Json { is_on: Bool = true, life: Life, shape: RisingShape }

pub data Curve is Json { early: EarlyFailures, random: RandomFailures, wear_out: WearOut }

fn EarlyFailures.flaws_per_part(self) -> F64 { -(-@percent / 100.0).log1p() }

fn EarlyFailures.hazard(self, age: F64) -> F64 {
  @flaws_per_part() * -(-(age / @life).pow(@shape)).expm1()
}

fn EarlyFailures.rate(self, age: F64) -> F64 {
  flaw_hazard = (age / @life).pow(@shape)
  @flaws_per_part() * (-flaw_hazard).exp() * flaw_hazard * @shape / age
}

fn WearOut.hazard(self, age: F64) -> F64 { min((age / @life).pow(@shape), certain_failure) }

pub fn Curve.has(self, cause: Cause) -> Bool {
  match cause {
    :early => @early.is_on
    :random => @random.is_on
    :wear_out => @wear_out.is_on
  }
}

pub spec fn Curve.has_causes_of(self, other: Curve) -> Bool {
  @early.is_on == other.early.is_on
    and @random.is_on == other.random.is_on
    and @wear_out.is_on == other.wear_out.is_on
}

pub fn Curve.switch(edit self, cause: Cause, is_on: Bool) {
  match cause {
    :early => @early.is_on = is_on
    :random => @random.is_on = is_on
    :wear_out => @wear_out.is_on = is_on
  }
}

// The age has to be above zero, where the rate of early failures is infinite.
pub fn Curve.rate_of(self, cause: Cause, age: F64) -> F64 {
  if not @has(cause) { return 0.0 }
  match cause {
    :early => @early.rate(age)
    :random => @random.per_million_hours / million
    :wear_out => @wear_out.hazard(age) * @wear_out.shape / age
  }
}

pub fn Curve.hazard_of(self, cause: Cause, age: F64) -> F64 {
  if not @has(cause) { return 0.0 }
  match cause {
    :early => @early.hazard(age)
    :random => @random.per_million_hours / million * age
    :wear_out => @wear_out.hazard(age)
  }
}

pub fn Curve.rate(self, age: F64) -> F64 {
  @rate_of(:early, age) + @rate_of(:random, age) + @rate_of(:wear_out, age)
}

pub fn Curve.hazard(self, age: F64) -> F64 {
  @hazard_of(:early, age) + @hazard_of(:random, age) + @hazard_of(:wear_out, age)
}

// The share of new parts that are still working at this age.
pub fn Curve.survival(self, age: F64) -> F64 { (-@hazard(age)).exp() }

// The share of the parts that are working at one age which have failed by a later one.
pub fn Curve.failing(self, from: F64, to: F64) -> F64 { -(@hazard(from) - @hazard(to)).expm1() }

// Random failures and wear-out never fall. Early failures start from an infinite rate, so a curve
// that has them always falls at first.
pub fn Curve.never_falls(self) -> Bool {
  spec early_falls = @early.is_on and @early.shape < 1.0
  spec wear_out_falls = @wear_out.is_on and @wear_out.shape < 1.0
  claim result == not (early_falls or wear_out_falls)

  not @early.is_on
}
