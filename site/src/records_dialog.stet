// Where records are pasted or edited. Nothing changes until every line can be read.
import router
import uploads
import extra/code_view
import widgets/dialog
import ./field { DraftField, acceleration_limits }
import ./figures
import ./rules/fit { refit }
import ./rules/heat { Aging }
import ./rules/life_table { tabulate }
import ./rules/reading { Reading, read_records }
import ./rules/records { tally }
import ./state
import ./temperatures_dialog { TemperaturesButton, TemperaturesDialog, WorkedOut }

const problems_listed = 3

// There's only `aging` once the factor has been worked out from temperatures.
pub data Draft {
  title: Text = "",
  records: Text = "",
  acceleration: Text = "1",
  aging: Aging? = none,
}

// A click outside doesn't close this dialog, since that would lose what's been typed.
pub view RecordsDialog(start: Draft, on.close) {
  var draft = start
  var refits = true
  var notice = ""
  var is_working_out = false
  live acceleration = acceleration_limits.read(@draft.acceleration)
  live reading = read_records(@draft.records, acceleration: @acceleration else 1.0)
  live is_usable =
    @acceleration is not none and @reading.problems.is_empty() and not @reading.records.is_empty()
  live is_changed = @draft != start

  task guard_draft {
    run while @is_changed

    await router.ask_before_leaving("Leave without using these records?")
  }

  action close_unless_kept() {
    skip if running

    if @is_changed {
      question = "Discard what you've typed?"
      if not await dialog.confirm(
        question,
        accept: "Discard",
        decline: "Keep editing",
        is_destructive: true,
      ) {
        return
      }
    }

    await on.close()
  }

  // Tab indents in the field, so Escape is the way out of it, and mustn't close the dialog too.
  fn leave_field(event: KeyEvent) {
    if not event.in_text_field { return }
    event.prevent_default()
    Window.focus("open-file")
  }

  action open_file(file: File) {
    restart if running

    text = await Files.read_text(file)
    @notice = if text is none { "That file isn't plain text. Save it as CSV in UTF-8." } else { "" }
    @draft.records = text else return
  }

  fn fill_acceleration(worked_out: WorkedOut) {
    @draft.acceleration = figures.exact(worked_out.acceleration)
    @draft.aging = worked_out.aging
  }

  fn use_records() {
    if not @is_usable { return }
    factor = @acceleration else return
    state.change(study => {
      study.title = if @draft.title.is_blank() { "Your records" } else { @draft.title.trim() }
      study.records = copy @draft.records
      study.test_acceleration = factor
      if @draft.aging is not none { study.aging = @draft.aging }
      if @refits { study.curve = refit(study.curve, tabulate(@reading.records)) }
    })

    on.close()
  }

  <dialog.AlertDialog
    class="records-dialog"
    aria-label="Test records"
    on.close={close_unless_kept()}
  >
    <form on.submit={use_records()}>
      <h2>"Test records"</h2>
      <div class="records-facts">
        <label>
          "Name" <input placeholder="Your records" maxlength="60" value={edit @draft.title}/>
        </label>
        <div class="heat-field">
          <DraftField label="The test aged parts" unit="× faster" text={edit @draft.acceleration}/>
          <TemperaturesButton place="the test" on.open={@is_working_out = true}/>
        </div>
      </div>
      <div class="records-entry" on.keydown.escape={leave_field(event)}>
        <div>
          <uploads.DropZone on.files={if value.first() is some(file) { open_file(file) }}>
            <code_view.CodeField
              aria-label="Lifetimes"
              placeholder="Paste lifetimes here"
              autofocus
              marks={marks(@draft.records, @reading)}
              value={edit @draft.records}
            />
          </uploads.DropZone>
          <div class="findings" role="status">
            if not @notice.is_empty() { <p class="worse">{@notice}</p> }
            if @acceleration is none {
              <p class="worse">
                <strong>"The test aged parts: "</strong>"Enter {acceleration_limits.describe()}."
              </p>
            } else {
              <Findings reading={@reading}/>
            }
          </div>
        </div>
        <Help>
          <uploads.FileButton
            id="open-file"
            class="small"
            accept=".csv,.tsv,.txt"
            multiple={false}
            on.files={if value.first() is some(file) { open_file(file) }}
          >
            "Open a file"
          </uploads.FileButton>
        </Help>
      </div>
      <footer>
        <label><input type="checkbox" checked={edit @refits}/>"Fit the curve to them"</label>
        <button type="button" on.click={on.close()}>"Cancel"</button>
        <button class="primary" disabled={not @is_usable}>"Use these records"</button>
      </footer>
    </form>
  </dialog.AlertDialog>
  if @is_working_out {
    <TemperaturesDialog
      place="the test"
      known={if @draft.aging is none { state.study.aging } else { @draft.aging }}
      on.fill={fill_acceleration(value)}
      on.close={@is_working_out = false}
    />
  }
}

view Help(children: view()) {
  <div class="records-help">
    <p>"Put an age on each line, in the test's own hours."</p>
    <dl>
      <dt><code>"120 F"</code></dt><dd>"failed at 120 hours"</dd>
      <dt><code>"24-168 F"</code></dt><dd>"worked at 24 hours, and had failed by 168"</dd>
      <dt><code>"5000 S"</code></dt><dd>"still working when its test ended at 5,000"</dd>
      <dt><code>"5000 S 40"</code></dt><dd>"40 parts like that"</dd>
    </dl>
    <p>
      "If the test ran hot, say above how much faster it aged the parts. At 25×, its 24 hours count as 600 hours of use."
    </p>
    <p>"Columns from a spreadsheet work too, as does a plain list with a + after each survivor."</p>
    <details>
      <summary>"Limits"</summary>
      <ul aria-label="Limits">
        <li>"With no heading, the columns are taken as age, F or S, and parts."</li>
        <li>
          "An age alone is a failure. A heading has to call the ages Hours, Time or Age. One such as Good hours won't make them survivors."
        </li>
        <li>
          "A # and a space begin a remark, which is ignored. Every age then needs its F, S or +."
        </li>
        <li>"Write decimals with a point. Beside a tab, 1,500 is 1500."</li>
        <li>
          "A range has no spaces, and may start at 0. The life table has its parts fail at its end, which flatters survival between readouts. If it runs past other failures, survival can also be too low."
        </li>
        <li>
          "Failures that only share an age are taken as exact, which can hide weak parts or invent them, so give them a range. A fit can also miss slight wear-out, or a change inside a wide range."
        </li>
        <li>
          "Lots are taken to be alike. Two readouts can show weak parts, but not how long they last."
        </li>
        <li>
          "A paste or an example replaces the records in use. Undo brings them back, but only until this page is closed or reloaded, or you change something in another tab."
        </li>
      </ul>
    </details>
    children()
  </div>
}

view Findings(reading: Reading) {
  live counts = tally(reading.records)
  live unlisted = reading.problems.size - problems_listed

  if not reading.problems.is_empty() {
    for problem in reading.problems[..min(problems_listed, reading.problems.size)] {
      <p class="worse"><strong>"Line {problem.line}: "</strong>{problem.fault.explanation}</p>
    }
    if @unlisted > 0 {
      <p class="worse">"And {@unlisted.with_noun("more line", "more lines")}."</p>
    }
  } else if reading.records.is_empty() {
    <p class="muted">"No parts yet."</p>
  } else {
    <p>
      <strong>"{@counts.parts().with_noun("part", "parts")}: "</strong>
      "{@counts.failed.with_commas()} failed, {@counts.survived.with_commas()} still working."
    </p>
  }
}

// The first hundred marks are enough to show the way.
fn marks(text: Str, reading: Reading) -> List<code_view.Mark> {
  lines = text.lines()
  reading.problems[..min(100, reading.problems.size)].map(problem => {
    code_view.Mark { line: problem.line, start: 0, end: lines.get(problem.line - 1)?.size else 0 }
  })
}
