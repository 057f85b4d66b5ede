// Each of the page's buttons, with its label, its key and what it does.
import icons
import widgets/shortcuts
import ./gallery
import ./hand { Tool }
import ./session
import ./studio { Order }

pub type Effect = choose(Tool) | order(Order) | show_shelf

pub table Command | label: Str         | key: Str? | icon: icons.Drawing  | effect: Effect {
  dust            | "Dust"             | "1"       | icons.grip           | :choose(:dust)
  stone           | "Stone"            | "2"       | icons.stone          | :choose(:stone)
  brush           | "Brush"            | "3"       | icons.brush_cleaning | :choose(:brush)
  melt            | "Melt"             | "4"       | icons.flame          | :choose(:melt)
  pause           | "Pause"            | "P"       | icons.pause          | :order(:toggle_pause)
  hurry           | "Hurry the days"   | "F"       | icons.fast_forward   | :order(:toggle_speed)
  storm           | "Bring fresh snow" | "S"       | icons.cloud_snow     | :order(:storm)
  back            | "Back"             | "Z"       | icons.undo_2         | :order(:back)
  forward         | "Forward"          | "X"       | icons.redo_2         | :order(:forward)
  keep            | "Keep"             | "K"       | icons.bookmark_plus  | :order(:keep)
  shelf           | "Shelf"            | none      | icons.images         | :show_shelf
  start_over      | "Start over"       | none      | icons.refresh_ccw    | :order(:start_over)
}

pub const keyboard: List<shortcuts.Command<Command>> = Command.all.filter_map(
  command => shortcuts.Command {
    id: command,
    label: command.label,
    keys: (try command.key).lower_ascii(),
  }
)

pub fn run(command: Command) {
  match command.effect {
    :choose(tool) => session.choose(tool)
    :order(order) => session.order(order)
    :show_shelf => gallery.show()
  }
}
