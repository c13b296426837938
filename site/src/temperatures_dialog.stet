// Works out how much faster heat ages a part, for the oven's field or for the test's.
import icons { Icon }
import widgets/dialog
import ./field { DraftField, read_number }
import ./figures
import ./rules/heat { Acceleration, Aging }

pub data WorkedOut { acceleration: Acceleration, aging: Aging }

type Answer = incomplete | refused(Text) | found(WorkedOut)

pub view TemperaturesButton(place: Str, on.open) {
  <button type="button" aria-label="From temperatures, for {place}" on.click={on.open()}>
    <Icon name={icons.thermometer}/>"From temperatures"
  </button>
}

pub view TemperaturesDialog(place: Str, known: Aging?, on.fill: WorkedOut, on.close) {
  var in_use = known?.use_celsius.without_exponent() else ""
  var hot = ""
  var energy = known?.activation_energy.without_exponent() else ""
  live answer = work_out(@in_use, @hot, @energy)

  fn fill() {
    :found(worked_out) = @answer else return
    on.fill(worked_out)
    on.close()
  }

  <dialog.Dialog class="temperatures-dialog" aria-label="From temperatures" on.close={on.close()}>
    <form on.submit={fill()}>
      <h2>"How much faster does {place} age a part?"</h2>
      <DraftField label="Temperature in use" unit="°C" text={edit @in_use}/>
      <DraftField label="Hot temperature" unit="°C" text={edit @hot}/>
      <DraftField label="Activation energy" unit="eV" text={edit @energy}/>
      <p role="status" class.worse={@answer is :refused(_)}>
        match @answer {
          :incomplete => "Give all three, and Arrhenius's law gives the factor."
          :refused(reason) => "{reason}"
          :found(worked_out) => <strong>"{figures.exact(worked_out.acceleration)}× faster"</strong>
        }
      </p>
      <footer>
        <button type="button" on.click={on.close()}>"Back"</button>
        <button class="primary" disabled={@answer is not :found(_)}>"Use this factor"</button>
      </footer>
    </form>
  </dialog.Dialog>
}

fn work_out(in_use: Str, hot: Str, energy: Str) -> Answer {
  texts = [in_use, hot, energy]
  if texts.any(text => text.is_blank()) { return :incomplete }
  [use_celsius, hot_celsius, activation_energy] = texts.filter_map(text => read_number(text))
    else return :refused("Each has to be a number, with a point for any decimals, as in 0.7.")

  aging = Aging { use_celsius, activation_energy }
  acceleration = aging.acceleration_at(hot_celsius) catch refusal {
    return :refused(refusal.explanation)
  }

  :found(WorkedOut { acceleration, aging })
}
