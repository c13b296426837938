// The study that's open, the ways to change it, and all that follows from it.
import storage
import extra/undo
import ./charts/frame { Frame }
import ./rules/burn_in { Plan }
import ./rules/examples { Example }
import ./rules/life_table { tabulate }
import ./rules/reading { read_records }
import ./rules/records
import ./rules/returns { by_period }
import ./rules/spans
import ./rules/study { Study }
import ./rules/survival
import ./rules/verdict

// A drag shows its changes as it goes, and is saved as one step when it ends. The axes hold still
// meanwhile, so that what's held stays under the pointer.
data Gesture { study: Study, frame: Frame }

var gesture: Gesture? = none
var history = new_history()

live saved =
  storage.slot("study", Example.power_supplies.study(), on.outside_change: forget_steps())

pub live study = @gesture?.study else @saved.value
pub live can_undo = @history.can_undo()
pub live can_redo = @history.can_redo()

// These stand between the study and the slower formulas, which then only run when their part
// changes.
live records_text = @study.records
live test_acceleration = @study.test_acceleration
pub live curve = @study.curve
pub live factory = @study.factory

live reading = read_records(@records_text, acceleration: @test_acceleration)

// A study that was saved earlier may have text that's now refused, and then it has no records.
pub live needs_mending = not @reading.problems.is_empty()
live test_records = @reading.records
pub live tally = records.tally(@test_records)
pub live rows = tabulate(@test_records)
pub live steps = survival.estimate(@rows)
pub live unwatched_until = life_table.unwatched_until(@rows).map(records.in_hours)
pub live has_shared_age = life_table.has_shared_age(@rows)
pub live has_range_past_failure = life_table.has_range_past_failure(@rows)
pub live longest_test = @rows.last()?.hours() else 0.0

// A span that's drawn needs enough failures for its rate to mean something.
pub live drawn_spans = spans.split(@rows, (@tally.failed / 16).clamp(2, 50))
live judged_spans = spans.judged(@rows)
pub live mismatch = verdict.worst_mismatch(@judged_spans, @curve)

pub live plan = Plan(@curve, @factory)
pub live untreated = @plan.after(0)
pub live chosen = @plan.after(@study.burn_in_hours)
pub live cheapest = @plan.advice.cheapest().map(hours => copy @plan.after(hours))
pub live untreated_periods = by_period(@curve, @factory, 0.0)
pub live chosen_periods = by_period(@curve, @factory, @chosen.age)

pub live frame = @gesture?.frame else Frame.around(@drawn_spans, @curve, @factory)

// No step is ever forgotten, since the oldest may hold the only copy of someone's records.
fn new_history() -> undo.History<Study> { undo.History<Study>.new(max_steps: Size.largest()) }

// Makes one step that can be undone.
pub fn change(make_change: fn(edit Study)) {
  var changed = copy @study
  make_change(edit changed)

  // A press takes the focus from a field, whose change comes just after. The drag goes on from it.
  is_just_pressed = @gesture is not none and @study == @saved.value
  @gesture = if is_just_pressed { Gesture { study: changed, frame: @frame } } else { none }
  if changed == @saved.value { return }
  @history.record(@saved.value)
  @saved.set(changed)
}

pub fn begin_gesture() { @gesture = Gesture { study: @study, frame: @frame } }

// This does nothing once the gesture has been canceled, though the pointer may still be moving.
pub fn preview(make_change: fn(edit Study)) {
  if edit @gesture is some(going) { make_change(edit going.study) }
}

pub fn preview_burn_in(hours: F64) {
  nearest = hours.round().to_int_clamped(0, @plan.longest())
  preview(study => study.burn_in_hours = nearest)
}

pub fn finish_gesture() {
  change(_ => {})
  @gesture = none
}

pub fn cancel_gesture() { @gesture = none }

// In the middle of a gesture, what's undone is the gesture.
pub fn undo_step() {
  if @study != @saved.value { return cancel_gesture() }
  restore(study => _ = @history.undo(edit study))
}

pub fn redo_step() { restore(study => _ = @history.redo(edit study)) }

fn restore(travel: fn(edit Study)) {
  cancel_gesture()
  var restored = copy @saved.value
  travel(edit restored)
  @saved.set(restored)
}

// Neither Undo nor the end of a drag may erase what another tab has done.
fn forget_steps() {
  cancel_gesture()
  @history.clear()
}
