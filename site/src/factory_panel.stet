// The facts about the factory and the warranty that the costs depend on.
import ./field { Limits, NumberField, acceleration_limits }
import ./rules/burn_in { Factory }
import ./state
import ./temperatures_dialog { TemperaturesButton, TemperaturesDialog, WorkedOut }

table Fact     | label: Str                | unit: Str         | tip: Str {
  warranty     | "Warranty"                | "h of use"        | "A year of running day and night is 8,760 hours."
  shipped      | "Parts shipped"           | ""                | "Each part that's scrapped is made up by another."
  acceleration | "Heat ages a part"        | "× faster"        | "An hour in the oven counts as this many hours of normal use."
  oven_limit   | "Longest burn-in"         | "h"               | "The cheapest length is sought up to this one."
  required     | "Required burn-in"        | "h"               | "The least time in the oven that a contract demands, or 0 for none."
  oven_price   | "Cost of the oven"        | "$ per part-hour" | "Power, racks and labor, for one part for one hour."
  part_price   | "Cost of a scrapped part" | "$"               | "What's lost when a part fails in the oven."
  return_price | "Cost of a return"        | "$"               | "Include the replacement, the shipping and the lost goodwill."
}

const clash = "The required burn-in can't exceed the longest burn-in."

fn limits_of(fact: Fact, factory: Factory) -> Limits {
  (required, longest) = (F64(factory.required_hours), F64(factory.oven_limit))
  match fact {
    :warranty => Limits { low: 1.0, high: 1e6, is_whole: true }
    :shipped => Limits { low: 1000.0, high: 1e8, is_whole: true }
    :acceleration => acceleration_limits
    :oven_limit if required == 0.0 => Limits { low: 1.0, high: 1000.0, is_whole: true }
    :oven_limit => Limits { low: required, high: 1000.0, is_whole: true, reason: clash }
    :required => Limits { low: 0.0, high: longest, is_whole: true, reason: clash }
    :oven_price => Limits { low: 0.0, high: 1e4 }
    :part_price | :return_price => Limits { low: 0.0, high: 1e7 }
  }
}

pub view FactoryPanel() {
  var is_working_out = false

  <section class="panel" id="factory">
    <header><h2>"Your factory"</h2></header>
    <div class="factory-fields">
      for fact in Fact.all {
        if fact == :acceleration {
          <div class="heat-field">
            <FactField fact={fact}/>
            <TemperaturesButton place="the oven" on.open={@is_working_out = true}/>
          </div>
        } else {
          <FactField fact={fact}/>
        }
      }
    </div>
  </section>
  if @is_working_out {
    <TemperaturesDialog
      place="the oven"
      known={state.study.aging}
      on.fill={fill_acceleration(value)}
      on.close={@is_working_out = false}
    />
  }
}

fn fill_acceleration(worked_out: WorkedOut) {
  state.change(study => {
    study.factory.acceleration = worked_out.acceleration
    study.aging = worked_out.aging
  })
}

view FactField(fact: Fact) {
  <NumberField
    label={fact.label}
    unit={fact.unit}
    tip={fact.tip}
    number={fact.get(state.factory)}
    limits={limits_of(fact, state.factory)}
    on.enter={state.change(study => fact.set(edit study.factory, value))}
  />
}

fn Fact.get(self, factory: Factory) -> F64 {
  match self {
    :warranty => F64(factory.warranty_hours)
    :shipped => F64(factory.shipped)
    :acceleration => factory.acceleration
    :oven_limit => F64(factory.oven_limit)
    :required => F64(factory.required_hours)
    :oven_price => factory.oven_price
    :part_price => factory.part_price
    :return_price => factory.return_price
  }
}

fn Fact.set(self, edit factory: Factory, number: F64) {
  match self {
    :warranty => factory.warranty_hours = number.to_int_clamped()
    :shipped => factory.shipped = number.to_int_clamped()
    :acceleration => factory.acceleration = number
    :oven_limit => factory.oven_limit = number.to_int_clamped()
    :required => factory.required_hours = number.to_int_clamped()
    :oven_price => factory.oven_price = number
    :part_price => factory.part_price = number
    :return_price => factory.return_price = number
  }
}

test "a factory can hold all that its fields accept" (before: Factory, fact: Fact) {
  var factory = before
  for number in [limits_of(fact, before).low, limits_of(fact, before).high] {
    fact.set(edit factory, number)
    expect fact.get(factory) == number
  }
}
