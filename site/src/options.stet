// The player's choices, and the buttons that change them.
import icons { Icon }
import storage
import ./clicks

live sound = storage.slot("sound", true)
live slow_swing = storage.slot("slow-swing", false)

pub live has_sound = @sound.value
pub live pace = if @slow_swing.value { 0.5 } else { 1.0 }

pub view Options() {
  <div class="options">
    <Toggle is_on={@slow_swing.value} on.flip={@slow_swing.set(value)}>
      <Icon name={icons.snail}/>"Slow swing"
    </Toggle>
    <Toggle is_on={@has_sound} on.flip={@sound.set(value)}>
      if @has_sound { <Icon name={icons.volume_2}/> } else { <Icon name={icons.volume_x}/> }
      "Sound"
    </Toggle>
  </div>
}

view Toggle(is_on: Bool, children: view(), on.flip: Bool) {
  fn flip(event: PointerEvent) {
    on.flip(not is_on)
    clicks.return_to_stage(event)
  }

  <button class="small" aria-pressed={is_on} on.click={flip(event)}>children()</button>
}
