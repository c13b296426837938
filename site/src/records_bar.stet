// Says which records are in use, and offers others.
import icons { Icon }
import widgets/dialog
import widgets/menus
import ./figures
import ./records_dialog { Draft, RecordsDialog }
import ./rules/examples { Example }
import ./state

pub view RecordsBar() {
  var draft: Draft? = none
  live acceleration = figures.exact(state.study.test_acceleration)

  fn edit_records() {
    @draft = Draft {
      title: state.study.title,
      records: state.study.records,
      acceleration: @acceleration,
    }
  }

  <section class="records-bar" aria-label="Records in use">
    <h2>{state.study.title}</h2>
    if state.study.test_acceleration != 1.0 {
      <span class="badge">"Aged {@acceleration}× faster"</span>
    }
    if state.needs_mending {
      <p class="mending worse" role="status">
        "These records need mending. Press Edit to see which lines."
      </p>
    } else {
      <Counts/>
    }
    <div class="row">
      <button class="ghost" on.click={edit_records()}>
        <Icon name={icons.pencil}/>"Edit"
      </button>
      <ExampleMenu/>
      <button class="primary" on.click={@draft = Draft {}}>
        <Icon name={icons.clipboard_paste}/>"Paste your records"
      </button>
    </div>
  </section>
  if @draft is some(start) { <RecordsDialog start={start} on.close={@draft = none}/> }
}

view Counts() {
  live tally = state.tally
  live failed_percent = F64(@tally.failed) * 100.0 / F64(max(@tally.parts(), 1))

  <p class="tally">
    <span><strong>{@tally.parts().with_commas()}</strong>" tested"</span>
    <span class="meter"><span style.width="{@failed_percent}%"></span></span>
    <span><strong>{@tally.failed.with_commas()}</strong>" failed"</span>
    <span class="survived"><strong>{@tally.survived.with_commas()}</strong>" still working"</span>
  </p>
}

view ExampleMenu() {
  <menus.Menu class="ghost">
    view label() { "Examples"<Icon name={icons.chevron_down}/> }
    for example in Example.all {
      <menus.MenuItem aria-label={example.title} on.click={open_example(example)}>
        <span class="example">{example.title}<small class="muted">{example.lesson}</small></span>
      </menus.MenuItem>
    }
  </menus.Menu>
}

// Undo doesn't outlast a reload, so this asks before it replaces someone's own records.
action open_example(example: Example) {
  skip if running

  is_own = Example.all.all(it => it.study().records != state.study.records)
  if is_own {
    question = "Replace “{state.study.title}” with an example?"
    detail = "Undo brings your records back, but only until this page is closed or reloaded, or you change something in another tab."
    if not await dialog.confirm(question, detail: detail, accept: "Replace") { return }
  }

  state.change(study => study = example.study())
}
