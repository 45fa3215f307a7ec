// The buttons, slider and keys that move through a hand.
import icons { Icon }
import widgets/shortcuts { Command }
import ../state/place
import ../words { say }

pub type Jump = start | back | forward | end

pub live commands = [
  Command { id: Jump.start, label: say(:to_start), keys: "shift+left" },
  Command { id: Jump.back, label: say(:step_back), keys: "left" },
  Command { id: Jump.forward, label: say(:step_forward), keys: "right" },
  Command { id: Jump.end, label: say(:to_end), keys: "shift+right" },
]

fn target(jump: Jump) -> Int {
  match jump {
    :start => 0
    :back => max(place.step - 1, 0)
    :forward => min(place.step + 1, place.last_step)
    :end => place.last_step
  }
}

pub fn run(jump: Jump) { place.go_to(target(jump)) }

pub view Transport() {
  <div class="transport">
    <JumpButton jump={:start} hint="Shift+←"><Icon name={icons.chevron_first}/></JumpButton>
    <JumpButton jump={:back} hint="←"><Icon name={icons.chevron_left}/></JumpButton>
    label = say(if place.is_playing { :pause } else { :autoplay })
    <button
      class="primary icon"
      aria-label={label}
      data-tip={label}
      disabled={place.last_step == 0}
      on.click={place.toggle_playing()}
    >
      <Icon name={if place.is_playing { icons.pause } else { icons.play }}/>
    </button>
    <JumpButton jump={:forward} hint="→"><Icon name={icons.chevron_right}/></JumpButton>
    <JumpButton jump={:end} hint="Shift+→"><Icon name={icons.chevron_last}/></JumpButton>
    <input
      type="range"
      aria-label={say(:move_slider)}
      min="0"
      max={place.last_step}
      value={place.step}
      on.input={place.go_to(value)}
    />
    <span class="counter">"{place.step} / {place.last_step}"</span>
  </div>
}

view JumpButton(jump: Jump, hint: Str, children: view()) {
  label = @commands[Int(jump)].label

  <button
    class="ghost icon"
    aria-label={label}
    data-tip={label}
    data-tip-keys={hint}
    disabled={target(jump) == place.step}
    on.click={run(jump)}
  >
    children()
  </button>
}
