// The count of the snow, the buttons and sliders along the bottom, and the buttons in the corner.
import icons { Icon }
import ./commands { Command }
import ./hand { Tool }
import ./readout { Readout }
import ./session

fn hint(tool: Tool, readout: Readout) -> Str {
  if readout.is_snowing {
    return "A storm is bringing the water and vapor back as fresh snow."
  }

  match tool {
    :dust if readout.dust_left == 0 => "The pouch is empty. Brush up some dust to use it again."
    :dust => "Sweep dust on thinly to dig pits, or hold still to heap it up and raise a cone."
    :stone if readout.stones_left == 0 => "Every stone is on the field. Drag one to move it."
    :stone => "Press to set down a stone, or drag one. Its shade will leave it on a pedestal."
    :brush => "Brush over dust and stones to take them back."
    :melt => "Press or drag to melt a little snow."
  }
}

pub view Heading() {
  <hgroup>
    <h1>"Sculpting Ice With Shade"</h1>
    <p role="status">
      if session.brought_back is some(occasion) {
        <strong>"Day {session.readout.day}, {occasion.words}"</strong>
        ". All is still. Unpause or use a tool to go on."
      } else {
        {hint(session.tool, session.readout)}
      }
    </p>
  </hgroup>
}

pub view Ledger() {
  <section class="ledger" aria-label="Where the snow has gone">
    <h2>"Day {session.readout.day}"</h2>
    <div class="shares" aria-hidden="true">
      <span class="snow" style.width="{session.readout.snow}%"></span>
      <span class="water" style.width="{session.readout.water}%"></span>
      <span class="vapor" style.width="{session.readout.vapor}%"></span>
    </div>
    <ul>
      <li class="snow">"{session.readout.snow}% snow"</li>
      <li class="water">"{session.readout.water}% water"</li>
      <li class="vapor">"{session.readout.vapor}% vapor"</li>
    </ul>
  </section>
}

pub view Dock() {
  <div class="dock">
    <div role="group" aria-label="Tool" class="tools">
      <Button command={:dust} is_on={session.tool is :dust} left="{session.readout.dust_left}%"/>
      <Button command={:stone} is_on={session.tool is :stone} left="{session.readout.stones_left}"/>
      <Button command={:brush} is_on={session.tool is :brush}/>
      <Button command={:melt} is_on={session.tool is :melt}/>
    </div>
    <SunSliders/>
    <div role="group" aria-label="Time">
      <Button command={:pause} is_on={session.is_paused}/>
      <Button command={:hurry} is_on={session.is_fast}/>
      <Button command={:storm} is_on={session.readout.is_snowing}/>
    </div>
  </div>
}

pub view Toolbar() {
  <div class="toolbar" role="group" aria-label="Going back and keeping">
    <Button command={:back} is_disabled={not session.can_go_back}/>
    <Button command={:forward} is_disabled={not session.can_go_forward}/>
    <Button command={:keep}/>
    <Button command={:shelf}/>
    <Button command={:start_over}/>
  </div>
}

// `left` says how much of a tool remains. A button that isn't a switch can be disabled, and then
// keeps the focus, so that someone who uses keys doesn't lose their place.
view Button(command: Command, is_on: Bool? = none, is_disabled: Bool = false, left: Str = "") {
  is_tool = command.effect is :choose(_)

  <button
    class="ghost"
    class.icon={not is_tool}
    aria-label={command.label}
    data-tip={command.label}
    data-tip-keys={command.key}
    aria-pressed={is_on}
    aria-disabled={if is_on is none { is_disabled } else { none }}
    on.click={commands.run(command)}
  >
    <Icon name={command.icon}/>
    if is_tool { <span>{command.label}</span> }
    if not left.is_empty() { <small>{left}</small> }
  </button>
}

view SunSliders() {
  <div role="group" aria-label="The sun's path" class="sun">
    <Icon name={icons.sun}/>
    <Slider
      label="Lean"
      tip="Blades lean toward the noon sun. You can also drag the ring in the sky."
      least={-100}
      hundredths={session.readout.lean}
      on.adjust={session.order(:lean(value))}
    />
    <Slider
      label="Arch"
      tip="A narrow arch cuts tall blades, and a broad one undercuts stones."
      least={0}
      hundredths={session.readout.breadth}
      on.adjust={session.order(:breadth(value))}
    />
  </div>
}

// The label has the tip for the mouse, and the input has it for the keyboard.
view Slider(label: Str, tip: Str, least: Int, hundredths: Int, on.adjust: F32) {
  var is_dragged = false
  var drags_ended = 0

  // A drag can only be ended by replacing the input.
  task end_drag {
    restart on session.swaps

    if @is_dragged { (@is_dragged, @drags_ended) = (false, @drags_ended + 1) }
  }

  <label data-tip={tip}>
    {label}
    <input
      key={@drags_ended}
      type="range"
      data-tip={tip}
      min={least}
      max="100"
      value={hundredths}
      on.input={on.adjust(F32(value) / 100)}
      on.pointerdown={@is_dragged = true}
      on.pointerup={@is_dragged = false}
      on.pointercancel={@is_dragged = false}
    />
  </label>
}
