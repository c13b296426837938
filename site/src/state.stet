// The study that's open, the ways to change it, and all that follows from it.
import storage
import extra/undo
import ./charts/frame { Frame }
import ./rules/examples { Example }
import ./rules/life_table { tabulate }
import ./rules/reading { read_records }
import ./rules/records
import ./rules/spans
import ./rules/study { Study }
import ./rules/survival

var history = undo.History<Study>.new(max_steps: 200)

// Undo mustn't erase what another tab has done.
live saved =
  storage.slot("study", Example.power_supplies.study(), on.outside_change: @history.clear())

pub live study = @saved.value
pub live can_undo = @history.can_undo()
pub live can_redo = @history.can_redo()

// These stand between the study and the slower formulas, which then only run when their part
// changes.
live records_text = @study.records
pub live curve = @study.curve
pub live factory = @study.factory

live test_records = read_records(@records_text).records
pub live tally = records.tally(@test_records)
pub live rows = tabulate(@test_records)
pub live steps = survival.estimate(@rows)
pub live longest_test = @rows.last()?.hours() else 0.0

// A span that's drawn needs enough failures for its rate to mean something.
pub live drawn_spans = spans.split(@rows, (@tally.failed / 16).clamp(2, 50))
live judged_spans = spans.split(@rows, 1)
pub live mismatch = spans.worst_mismatch(@judged_spans, @curve)

pub live frame = Frame.around(@drawn_spans, @curve, @factory)

// Makes one step that can be undone.
pub fn change(make_change: fn(edit Study)) {
  var changed = copy @saved.value
  make_change(edit changed)
  if changed == @saved.value { return }
  @history.record(@saved.value)
  @saved.set(changed)
}

pub fn undo_step() {
  var restored = copy @saved.value
  if @history.undo(edit restored) { @saved.set(restored) }
}

pub fn redo_step() {
  var restored = copy @saved.value
  if @history.redo(edit restored) { @saved.set(restored) }
}
