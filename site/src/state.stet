// The study that's open, and all that follows from it.
import ./charts/frame { Frame }
import ./rules/examples { Example }
import ./rules/life_table { tabulate }
import ./rules/reading { read_records }
import ./rules/records
import ./rules/spans
import ./rules/survival

pub var study = Example.power_supplies.study()

// These stand between the study and the slower formulas, which then only run when their part
// changes.
live records_text = @study.records
pub live curve = @study.curve
pub live factory = @study.factory

live test_records = read_records(@records_text).records
pub live tally = records.tally(@test_records)
pub live rows = tabulate(@test_records)
pub live steps = survival.estimate(@rows)
pub live longest_test = @rows.last()?.hours() else 0.0

// A span that's drawn needs enough failures for its rate to mean something.
pub live drawn_spans = spans.split(@rows, (@tally.failed / 16).clamp(2, 50))
live judged_spans = spans.split(@rows, 1)
pub live mismatch = spans.worst_mismatch(@judged_spans, @curve)

pub live frame = Frame.around(@drawn_spans, @curve, @factory)
