// The page: a picture that fills the window, with the controls over it.
import widgets/dialog
import widgets/shortcuts
import widgets/toasts
import widgets/tooltips
import ./commands
import ./controls { Dock, Heading, Ledger, Toolbar }
import ./gallery { Gallery }
import ./reloading
import ./session
import ./shelf
import ./surface { Picture }

// A sculpture leaves the shelf only after the viewer has said yes, and nothing else writes there.
claim before Storage.set_file(_, file) { file is not none or dialog.confirm returned true }
claim never uses Storage.set_file except [shelf.keep, shelf.ask_to_delete]

// The reload's copy is written only after a look for newer work in another tab.
claim before Storage.set(_, key, _) { key != reloading.key or reloading.may_save returned true }

view Page() {
  var listener = shortcuts.Listener()

  <main
    class="dark"
    on.keydown={
      if not event.repeat and @listener.press(event, commands.keyboard) is some(command) {
        commands.run(command)
      }
    }
    on.wheel={surface.turn_wheel(event)}
  >
    <Picture/>
    <header class.stormy={session.readout.is_snowing}><Heading/><Ledger/></header>
    if session.has_gpu == false { <p class="alert">"This page needs WebGPU."</p> }
    <Dock/>
    <Toolbar/>
    // The wheel scrolls a dialog, and doesn't pan the picture behind it.
    <div on.wheel={event.stop_propagation()}><Gallery/><dialog.ConfirmDialog/></div>
    <toasts.ToastList/>
    <tooltips.Tooltips/>
  </main>
}
