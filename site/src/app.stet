// The page: a picture that fills the window, with the controls over it.
import browser
import shading { vec2 }
import widgets/shortcuts { Command }
import widgets/tooltips
import ./controls { Dock, Heading, Ledger }
import ./hand { Tool }
import ./session

type Action = choose(Tool) | pause | hurry | storm

const commands: List<Command<Action>> = [
  Command { id: :choose(:dust), label: "Dust", keys: "1" },
  Command { id: :choose(:stone), label: "Stone", keys: "2" },
  Command { id: :choose(:brush), label: "Brush", keys: "3" },
  Command { id: :pause, label: "Pause", keys: "p" },
  Command { id: :hurry, label: "Hurry the days", keys: "f" },
  Command { id: :storm, label: "Bring fresh snow", keys: "s" },
]

fn run(chosen: Action) {
  match chosen {
    :choose(tool) => session.choose(tool)
    :pause => session.toggle_pause()
    :hurry => session.toggle_speed()
    :storm => session.call_storm()
  }
}

view Page() {
  var listener = shortcuts.Listener()

  <main
    class="dark"
    on.keydown={
      if not event.repeat and @listener.press(event, commands) is some(chosen) { run(chosen) }
    }
  >
    <Picture/>
    <header><Heading/><Ledger/></header>
    if session.has_gpu == false { <p class="alert">"This page needs WebGPU."</p> }
    <Dock/>
    <tooltips.Tooltips/>
  </main>
}

view Picture() {
  // Only the finger or button that pressed first is followed.
  var pressed: Int? = none

  fn follow(event: PointerEvent) {
    if @pressed is some(id) and id != event.id { return }
    uv = vec2(F32(event.x / max(event.width, 1.0)), F32(event.y / max(event.height, 1.0)))
    session.order(:point(uv, @pressed is not none))
  }

  fn press(event: PointerEvent) {
    if @pressed is none and event.button == 0 { @pressed = event.id }
    follow(event)
  }

  fn release(event: PointerEvent) {
    if @pressed == event.id { @pressed = none }
    follow(event)
  }

  <canvas
    role="img"
    aria-label="A snowfield in profile, which the sun is carving into blades, pits and pedestals."
    on.mount={session.draw_on(element)}
    on.pointerdown={press(event)}
    on.pointermove={follow(event)}
    on.pointerup={release(event)}
    on.pointercancel={release(event)}
    on.pointerleave={if @pressed is none { session.order(:leave) }}
  ></canvas>
}
