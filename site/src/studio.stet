// The world as the viewer works on it: how fast it goes, and how far the picture has been slid. The
// page changes this only by orders and steps.
import shading { Camera2d, Vec2 }
import ./hand { Tool }
import ./panning { Panning }
import ./world { Pace, World }

const fast_pace = 4

// `uv` runs from (0, 0) to (1, 1) across the window, and `slide` looks further right by a share of
// its width.
pub type Order =
  | point(uv: Vec2, is_pressed: Bool)
  | leave
  | slide(F32)
  | lean(F32)
  | breadth(F32)
  | toggle_pause
  | toggle_speed
  | storm

pub type Studio {
  pub readonly world: World,
  pub readonly pan: Panning = Panning(),
  pub readonly is_paused: Bool = false,
  pub readonly is_fast: Bool = false,
}

pub fn Studio.new(take opening: World) -> Studio { Studio { world: opening } }

fn Studio.pace(self) -> Pace {
  if @is_paused { 0 } else if @is_fast { fast_pace } else { 1 }
}

pub fn Studio.step(edit self) { @world.step(@pace()) }

pub fn Studio.obey(edit self, order: Order, held: Tool, camera: Camera2d) {
  // Sliding the picture changes nothing in the world, unless a tool is being pressed meanwhile.
  claim if order is :point(_, _) | :slide(_) and @pan.press is not :for_tool {
    @world.is_untouched_since(old @world) and @world.hand.grip is :open
  }

  match order {
    :point(uv, is_pressed) => {
      @pan.follow(uv, is_pressed, camera)
      @move_hand(held, camera)
    }
    :slide(share) => {
      @pan.slide(share, camera)
      @move_hand(held, camera)
    }
    :leave => {
      @pan.leave()
      @move_hand(held, camera)
    }
    :lean(lean) => @world.path.lean = lean
    :breadth(breadth) => @world.path.breadth = breadth
    :toggle_pause => @is_paused = not @is_paused
    :toggle_speed => (@is_fast, @is_paused) = (not @is_fast, false)
    :storm => {
      @world.call_storm()
      @is_paused = false
    }
  }
}

fn Studio.move_hand(edit self, held: Tool, camera: Camera2d) {
  @world.point(@pan.pointer(camera), held)
}
