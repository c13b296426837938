import icons { Icon }
import widgets/dialog
import widgets/shortcuts
import widgets/toasts
import widgets/tooltips
import ./burn_in_panel { BurnInPanel }
import ./comparison_panel { ComparisonPanel }
import ./factory_panel { FactoryPanel }
import ./life_table_panel { LifeTablePanel }
import ./records_bar { RecordsBar }
import ./returns_panel { ReturnsPanel }
import ./shape_panel { ShapePanel }
import ./state

type Shortcut = undo | redo

const commands: List<shortcuts.Command<Shortcut>> = [
  shortcuts.Command { id: Shortcut.undo, label: "Undo", keys: "mod+z" },
  shortcuts.Command { id: Shortcut.redo, label: "Redo", keys: "mod+shift+z" },
]

view Page() {
  var listener = shortcuts.Listener()

  <main
    on.keydown={if @listener.press(event, commands) is some(shortcut) { run(shortcut) }}
    on.keydown.escape={state.cancel_gesture()}
  >
    <Masthead/>
    <RecordsBar/>
    <div class="bench">
      <ShapePanel/>
      <ComparisonPanel/>
      <BurnInPanel/>
      <ReturnsPanel/>
      <FactoryPanel/>
      <LifeTablePanel/>
    </div>
    <Method/>
    <dialog.ConfirmDialog/>
    <toasts.ToastList/>
    <tooltips.Tooltips/>
  </main>
}

fn run(shortcut: Shortcut) {
  match shortcut {
    :undo => state.undo_step()
    :redo => state.redo_step()
  }
}

view Masthead() {
  <header class="masthead">
    <hgroup>
      <h1>"Bathtub Curve and Burn-In"</h1>
      <p>"Weak parts fail young. How long should the factory run them hot before they ship?"</p>
    </hgroup>
    <div class="row">
      <button
        class="ghost icon"
        aria-label="Undo"
        data-tip="Undo"
        disabled={not state.can_undo}
        on.click={state.undo_step()}
      >
        <Icon name={icons.undo_2}/>
      </button>
      <button
        class="ghost icon"
        aria-label="Redo"
        data-tip="Redo"
        disabled={not state.can_redo}
        on.click={state.redo_step()}
      >
        <Icon name={icons.redo_2}/>
      </button>
    </div>
  </header>
}

view Method() {
  <footer class="method">
    <p>
      <strong>"The curve"</strong>
      " adds three rates: flaws in a few weak parts, a steady rate of accidents, and Weibull wear-out. A fit picks the curve under which the records are likeliest, and leaves out a cause that they barely show."
    </p>
    <p>
      <strong>"The oven"</strong>
      " speeds up all three alike. Parts that fail there are scrapped and made up, and the rest start their warranty already aged. A replacement that fails in its turn isn't counted."
    </p>
    <p>
      <strong>"Your records"</strong>
      " stay in this browser. The costs are what to expect if the curve is right, and a small test leaves a lot of room for it to be wrong."
    </p>
  </footer>
}
