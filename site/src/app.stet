// The page: a picture that fills the window, with the controls over it.
import widgets/dialog
import widgets/shortcuts { Command }
import widgets/toasts
import widgets/tooltips
import ./controls { Dock, Heading, Ledger, Toolbar }
import ./gallery { Gallery }
import ./hand { Tool }
import ./reloading
import ./session
import ./shelf
import ./studio { Order }
import ./surface { Picture }

// A sculpture leaves the shelf only after the viewer has said yes, and nothing else writes there.
claim before Storage.set_file(_, file) { file is not none or dialog.confirm returned true }
claim never uses Storage.set_file except [shelf.keep, shelf.ask_to_delete]

// The reload's copy is written only after a look for newer work in another tab.
claim before Storage.set(_, key, _) { key != reloading.key or reloading.may_save returned true }

type Action = choose(Tool) | order(Order)

const commands: List<Command<Action>> = [
  Command { id: :choose(:dust), label: "Dust", keys: "1" },
  Command { id: :choose(:stone), label: "Stone", keys: "2" },
  Command { id: :choose(:brush), label: "Brush", keys: "3" },
  Command { id: :choose(:melt), label: "Melt", keys: "4" },
  Command { id: :order(:toggle_pause), label: "Pause", keys: "p" },
  Command { id: :order(:toggle_speed), label: "Hurry the days", keys: "f" },
  Command { id: :order(:storm), label: "Bring fresh snow", keys: "s" },
  Command { id: :order(:back), label: "Back", keys: "z" },
  Command { id: :order(:forward), label: "Forward", keys: "x" },
  Command { id: :order(:keep), label: "Keep", keys: "k" },
]

fn run(chosen: Action) {
  match chosen {
    :choose(tool) => session.choose(tool)
    :order(order) => session.order(order)
  }
}

view Page() {
  var listener = shortcuts.Listener()

  <main
    class="dark"
    on.keydown={
      if not event.repeat and @listener.press(event, commands) is some(chosen) { run(chosen) }
    }
    on.wheel={surface.turn_wheel(event)}
  >
    <Picture/>
    <header class.stormy={session.readout.is_snowing}><Heading/><Ledger/></header>
    if session.has_gpu == false { <p class="alert">"This page needs WebGPU."</p> }
    <Dock/>
    <Toolbar/>
    // The wheel scrolls a dialog, and doesn't pan the picture behind it.
    <div on.wheel={event.stop_propagation()}><Gallery/><dialog.ConfirmDialog/></div>
    <toasts.ToastList/>
    <tooltips.Tooltips/>
  </main>
}
