// The canvas, and the loop that paints each frame on it.
import browser
import ./paint/camera { Camera }
import ./paint/picture { Easel }
import ./rules/race { Race }
import ./rules/vector { Vector }

pub view Stage() {
  <canvas role="img" aria-label="The courtyard wall" on.mount={await animate(element)}></canvas>
}

fn animate(canvas: HTMLCanvasElement) {
  easel = Easel.on(canvas) else return
  race = Race(1)
  loop {
    _ = await Window.next_frame()
    size = Vector { x: F64(max(canvas.client_width, 1)), y: F64(max(canvas.client_height, 1)) }
    camera = Camera.whole_wall(size)
    easel.frame(camera, min(window.device_pixel_ratio, 2.0))
    easel.paint(race, camera)
  }
}
