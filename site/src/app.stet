// The page: a picture that fills the window, with the controls over it.
import widgets/shortcuts { Command }
import widgets/toasts
import widgets/tooltips
import ./controls { Dock, Heading, Ledger }
import ./hand { Tool }
import ./session
import ./surface { Picture }

type Action = choose(Tool) | pause | hurry | storm

const commands: List<Command<Action>> = [
  Command { id: :choose(:dust), label: "Dust", keys: "1" },
  Command { id: :choose(:stone), label: "Stone", keys: "2" },
  Command { id: :choose(:brush), label: "Brush", keys: "3" },
  Command { id: :pause, label: "Pause", keys: "p" },
  Command { id: :hurry, label: "Hurry the days", keys: "f" },
  Command { id: :storm, label: "Bring fresh snow", keys: "s" },
]

fn run(chosen: Action) {
  match chosen {
    :choose(tool) => session.choose(tool)
    :pause => session.order(:toggle_pause)
    :hurry => session.order(:toggle_speed)
    :storm => session.order(:storm)
  }
}

view Page() {
  var listener = shortcuts.Listener()

  <main
    class="dark"
    on.keydown={
      if not event.repeat and @listener.press(event, commands) is some(chosen) { run(chosen) }
    }
    on.wheel={surface.turn_wheel(event)}
  >
    <Picture/>
    <header class.stormy={session.readout.is_snowing}><Heading/><Ledger/></header>
    if session.has_gpu == false { <p class="alert">"This page needs WebGPU."</p> }
    <Dock/>
    <toasts.ToastList/>
    <tooltips.Tooltips/>
  </main>
}
