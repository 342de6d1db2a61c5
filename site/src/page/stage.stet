// The stage, where the puppet stands and breathes. Dragging turns it.
import browser
import ../picture/camera { Camera, Framing, picture_height, picture_width }
import ../picture/portrait { Portrait, Shot }
import ../picture/figure { Figure }
import ./clock
import ./swelling
import ./workshop

var turn = 0.4

live framing = Framing.of(workshop.puppet.knots.map(knot => knot.rest))

fn animate(canvas: HTMLCanvasElement) {
  pen = canvas.get_context("2d") else return
  var painter = Portrait()
  var shown: Int? = none
  loop {
    _ = await Window.next_frame()
    if shown != workshop.revision {
      painter.show(Figure.of(workshop.puppet, workshop.drawn.parts.map(part => part.cloth)))
      shown = workshop.revision
    }

    shot = Shot {
      view: Camera(@framing, @turn),
      breathing: workshop.breathing,
      seconds: clock.seconds,
      puff: swelling.puff,
    }

    patch = painter.paint(shot)
    pen.clear_rect(0, 0, picture_width, picture_height)
    pen.put_image_data(ImageData(patch.pixels, patch.width), patch.left, patch.top)
  }
}

pub view Stage() {
  <section class="panel stage" aria-labelledby="stage-title">
    <header>
      <h2 id="stage-title">"Stage"</h2>
    </header>
    <div class="surface">
      <canvas
        id="stage"
        width={picture_width}
        height={picture_height}
        role="img"
        aria-label="The puppet"
        on.mount={await animate(element)}
      ></canvas>
    </div>
  </section>
}
