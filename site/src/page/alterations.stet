// The selected part's size, and the buttons that alter it.
import icons { Drawing, Icon }
import ../puppet/pattern { Part }
import ../shape/plane { Bounds }
import ../shape/pose { one_degree, one_size }
import ./workshop { alter_selected }

const turn_for_a_press = 15 * one_degree

pub view Alterations(part: Part) {
  live size = Bounds.of(part.pillow.outline.corners).size()

  <p class="size" aria-live="polite">"{@size.x.to_fixed(0)} × {@size.y.to_fixed(0)} mm"</p>
  <div class="alterations" role="group" aria-label="Alter {part.title()}">
    <Press label="Smaller" icon={icons.minimize_2} on.click={alter_selected(:grow(-one_size))}/>
    <Press label="Larger" icon={icons.maximize_2} on.click={alter_selected(:grow(one_size))}/>
    <Press
      label="Turn left"
      icon={icons.rotate_ccw}
      on.click={alter_selected(:turn(-turn_for_a_press))}
    />
    <Press
      label="Turn right"
      icon={icons.rotate_cw}
      on.click={alter_selected(:turn(turn_for_a_press))}
    />
    <Press label="Flip" icon={icons.flip_vertical_2} on.click={alter_selected(:flip)}/>
    <Press label="Mirror copy" icon={icons.copy_plus} on.click={workshop.add_mirror_copy()}/>
  </div>
}

view Press(label: Str, icon: Drawing, ...button) {
  <button class="small icon ghost" aria-label={label} data-tip={label} ...>
    <Icon name={icon}/><span>{label}</span>
  </button>
}
