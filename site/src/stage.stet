// The canvas, and the loop that paints each frame on it.
import browser
import ./game
import ./paint/camera { Camera }
import ./paint/picture { Easel }
import ./rules/scene { Scene }
import ./rules/vector { Vector }

pub view Stage() {
  <canvas role="img" aria-label="The courtyard wall" on.mount={await animate(element)}></canvas>
}

fn animate(canvas: HTMLCanvasElement) {
  easel = Easel.on(canvas) else return
  var last_frame = await Window.next_frame()
  loop {
    now = await Window.next_frame()

    // A hidden tab gets no frames, so a long gap counts as a short one.
    seconds = min(now - last_frame, 250.0) / 1000.0
    last_frame = now
    game.pass_time(seconds)
    size = Vector { x: F64(max(canvas.client_width, 1)), y: F64(max(canvas.client_height, 1)) }
    camera = Camera.whole_wall(size)
    easel.frame(camera, min(window.device_pixel_ratio, 2.0))
    easel.paint(Scene(game.race), camera)
  }
}
