// Studies to start from. Each one's records are simulated from the curve that it starts with.
import ./burn_in { Factory }
import ./curve { Curve, EarlyFailures, RandomFailures, WearOut }
import ./simulation { HotTest, Rack, simulate_readouts, simulate_test }
import ./study { Study }

pub table Example | title: Str       | lesson: Str {
  power_supplies  | "Power supplies" | "The whole bathtub"
  laser_diodes    | "Laser diodes"   | "A short life, which burn-in eats into"
  sensor_chips    | "Sensor chips"   | "A short test that nearly all survive"
  cooling_fans    | "Cooling fans"   | "Nothing but wear-out"
  motor_drives    | "Motor drives"   | "A hot test, checked at readouts"
}

type Trial = watched(List<Rack>) | read_out(HotTest)
data Recipe { curve: Curve, trial: Trial, factory: Factory, seed: Int }

pub fn Example.study(self) -> Study {
  Recipe { curve, trial, factory, seed } = match self {
    :power_supplies => power_supplies()
    :laser_diodes => laser_diodes()
    :sensor_chips => sensor_chips()
    :cooling_fans => cooling_fans()
    :motor_drives => motor_drives()
  }

  (records, test_acceleration) = match trial {
    :watched(racks) => (simulate_test(curve, racks, seed), 1.0)
    :read_out(hot) => (simulate_readouts(curve, hot, seed), hot.acceleration)
  }

  Study {
    title: "{@title} (simulated)",
    records,
    test_acceleration,
    curve,
    factory,
    burn_in_hours: 8,
  }
}

const usual_factory = Factory {
  warranty_hours: 26_280,
  acceleration: 25.0,
  oven_limit: 168,
  shipped: 10_000,
  oven_price: 0.05,
  part_price: 40.0,
  return_price: 450.0,
}

const usual_curve = Curve {
  early: EarlyFailures { percent: 6.0, life: 250.0, shape: 0.65 },
  random: RandomFailures { per_million_hours: 1.5 },
  wear_out: WearOut { life: 65_000.0, shape: 4.0 },
}

fn power_supplies() -> Recipe {
  racks = [
    Rack { parts: 250, hours: 2000 },
    Rack { parts: 150, hours: 12_000 },
    Rack { parts: 250, hours: 36_000 },
    Rack { parts: 150, hours: 72_000 },
  ]
  Recipe { curve: usual_curve, trial: :watched(racks), factory: usual_factory, seed: 6 }
}

fn laser_diodes() -> Recipe {
  curve = Curve {
    early: EarlyFailures { percent: 14.0, life: 120.0, shape: 0.7 },
    random: RandomFailures { per_million_hours: 8.0 },
    wear_out: WearOut { life: 14_000.0, shape: 5.0 },
  }

  racks = [Rack { parts: 120, hours: 1500 }, Rack { parts: 280, hours: 15_000 }]
  factory = Factory {
    ..usual_factory,
    warranty_hours: 8760,
    part_price: 120.0,
    return_price: 900.0,
  }

  Recipe { curve, trial: :watched(racks), factory, seed: 0 }
}

fn sensor_chips() -> Recipe {
  var curve = usual_curve
  curve.early = EarlyFailures { percent: 0.8, life: 40.0, shape: 0.5 }
  curve.switch(:wear_out, false)
  racks = [Rack { parts: 3000, hours: 1000 }, Rack { parts: 2000, hours: 6000 }]
  factory = Factory {
    ..usual_factory,
    oven_limit: 72,
    oven_price: 0.01,
    part_price: 4.0,
    return_price: 150.0,
  }

  Recipe { curve, trial: :watched(racks), factory, seed: 1 }
}

fn cooling_fans() -> Recipe {
  var curve = usual_curve
  curve.wear_out = WearOut { life: 55_000.0, shape: 2.8 }
  curve.switch(:early, false)
  curve.switch(:random, false)
  racks = [Rack { parts: 40, hours: 25_000 }, Rack { parts: 80, hours: 60_000 }]
  factory = Factory { ..usual_factory, oven_price: 0.01, part_price: 12.0, return_price: 90.0 }
  Recipe { curve, trial: :watched(racks), factory, seed: 1 }
}

// The test ran hotter than the oven does.
fn motor_drives() -> Recipe {
  curve = Curve {
    early: EarlyFailures { percent: 7.0, life: 900.0, shape: 0.7 },
    random: RandomFailures { per_million_hours: 2.0 },
    wear_out: WearOut { life: 55_000.0, shape: 4.5 },
  }

  hot = HotTest { parts: 600, readouts: [12, 24, 48, 168, 500, 750, 1000], acceleration: 40.0 }
  factory = Factory { ..usual_factory, part_price: 90.0, return_price: 700.0 }
  Recipe { curve, trial: :read_out(hot), factory, seed: 1 }
}
