// The stage, where the puppet stands and breathes. Dragging turns it.
import browser
import icons { Icon }
import ../picture/camera { Camera, Framing, picture_height, picture_width }
import ../picture/figure { Figure }
import ../picture/portrait { Portrait, Shot }
import ../picture/shadows { Shadow }
import ./clock
import ./drawing { Pen }
import ./swelling
import ./workshop

// These are in radians.
const turn_for_a_drag_across = 6.0
const turn_for_a_key = 0.25

// A circle on the floor looks this much as high as it's wide.
const floor_flattening = 0.22

var turn = 0.4
var turning_pointer: Int? = none
var shows_breath = false

live framing = Framing.of(workshop.puppet)
live floor_shadows = shadows.shadows_of(workshop.puppet, @framing.floor)
live mood = workshop.breathing.mood()

live shot = Shot {
  view: Camera(@framing, @turn),
  breathing: workshop.breathing,
  seconds: clock.seconds,
  puff: swelling.puff,
  shows_breath: @shows_breath,
}

fn animate(canvas: HTMLCanvasElement) {
  pen = canvas.get_context("2d") else return
  var painter = Portrait()
  var painted_revision: Int? = none, painted_shot: Shot? = none
  loop {
    _ = await Window.next_frame()
    if painted_revision != workshop.revision {
      painter.show(Figure.of(workshop.puppet, workshop.drawn.parts.map(part => part.cloth)))
    } else if painted_shot == @shot {
      continue
    }

    paint(pen, painter)
    painted_revision = workshop.revision
    painted_shot = @shot
  }
}

fn paint(pen: Pen, painter: Portrait) {
  patch = painter.paint(@shot)
  pen.clear_rect(0, 0, picture_width, picture_height)
  pen.put_image_data(ImageData(patch.pixels, patch.width), patch.left, patch.top)
  pen.global_composite_operation = :destination_over
  for shadow in @floor_shadows { paint_shadow(pen, shadow) }
}

fn paint_shadow(pen: Pen, shadow: Shadow) {
  center = @shot.view.project(shadow.center)
  radius = shadow.radius * @framing.scale
  var reach = @shot.view.turned(shadow.reach).xy() * @framing.scale
  reach.y /= floor_flattening
  pen.set_transform(1, 0, 0, floor_flattening, center.x, center.y)
  pen.rotate(reach.y.atan2(reach.x))
  pen.scale(max(reach.length(), radius), radius)
  fading = pen.create_radial_gradient(0, 0, 0, 0, 0, 1)
  fading.add_color_stop(0, "rgb(24 12 20 / {shadow.darkness})")
  fading.add_color_stop(1, "rgb(24 12 20 / 0)")
  pen.fill_style = fading
  pen.fill_rect(-1, -1, 2, 2)
  pen.reset_transform()
}

action save_picture() {
  skip if running

  picture = await document.element("canvas#stage").blob("image/png") else return
  Files.download(File([picture], "puppet.png"))
}

pub view Stage() {
  live is_empty = workshop.drawn.parts.is_empty()

  <section class="panel stage" aria-labelledby="stage-title">
    <header>
      <h2 id="stage-title">"Stage"</h2>
      <p>"Drag to turn it."</p>
      <Controls is_empty={@is_empty}/>
    </header>
    <div class="surface" class.night={@mood == :asleep} class.hot={@mood == :winded}>
      <canvas
        id="stage"
        width={picture_width}
        height={picture_height}
        tabindex="0"
        role="img"
        aria-label="The puppet. The left and right arrows turn it."
        on.mount={await animate(element)}
        on.pointerdown={if event.button == 0 { @turning_pointer = event.id }}
        on.pointermove={
          if @turning_pointer == event.id {
            @turn += turn_for_a_drag_across * event.dx / event.width
          }
        }
        on.pointerup={@turning_pointer = none}
        on.pointercancel={@turning_pointer = none}
        on.keydown.left.prevent={@turn -= turn_for_a_key}
        on.keydown.right.prevent={@turn += turn_for_a_key}
      ></canvas>
      if @is_empty {
        <p class="invitation">"Your puppet will stand here."</p>
      } else if @mood == :asleep {
        <p class="snore" aria-hidden="true">"z"<sup>"z"<sup>"z"</sup></sup></p>
      }
    </div>
  </section>
}

view Controls(is_empty: Bool) {
  live pause_label = if clock.is_paused { "Play" } else { "Pause" }

  <label class="switch">
    <input type="checkbox" role="switch" checked={edit @shows_breath}/>"Show breath"
  </label>
  <button
    class="small icon ghost"
    aria-label={@pause_label}
    data-tip={@pause_label}
    on.click={clock.toggle_pause()}
  >
    <Icon name={if clock.is_paused { icons.play } else { icons.pause }}/>
  </button>
  <button
    class="small icon ghost"
    aria-label="Save a picture"
    data-tip="Save a picture"
    disabled={is_empty}
    on.click={save_picture()}
  >
    <Icon name={icons.camera}/>
  </button>
}
