// The canvas, and the loop that paints each frame on it.
import browser
import ./clock
import ./game
import ./paint/aim
import ./paint/camera { Camera }
import ./paint/picture { Easel }
import ./rules/courtyard
import ./rules/scene { Scene }
import ./rules/species { player }
import ./rules/vector { Vector }
import ./steering
import ./time_lapse

pub var shows_whole_wall = false

pub fn toggle_zoom() { @shows_whole_wall = not @shows_whole_wall }

pub view Stage() {
  <canvas
    id="wall"
    role="img"
    aria-label="The courtyard wall"
    class.steering={game.is_steering}
    on.mount={await animate(element)}
    on.pointermove={steering.point(event)}
    on.pointerdown={steering.press(event, game.race.vine(player).shoot)}
    on.pointerup={steering.lift(game.race.vine(player).shoot)}
    on.pointercancel={steering.cancel_press()}
  ></canvas>
}

fn animate(canvas: HTMLCanvasElement) {
  easel = Easel.on(canvas) else return
  var last_frame = await Window.next_frame()
  var camera = wanted_camera(canvas)
  loop {
    now = await Window.next_frame()

    // A hidden tab gets no frames, so a long gap counts as a short one.
    seconds = min(now - last_frame, 250.0) / 1000.0
    last_frame = now
    if game.screen is :racing(_) {
      steering.follow_pointer(camera, game.race.vine(player).shoot)
    }

    if game.screen is :finished(_) {
      time_lapse.pass_time(seconds)
    } else {
      clock.pass_time(seconds)
    }

    camera = camera.eased_toward(wanted_camera(canvas), seconds)
    paint(easel, camera)
  }
}

fn wanted_camera(canvas: HTMLCanvasElement) -> Camera {
  size = Vector { x: F64(max(canvas.client_width, 1)), y: F64(max(canvas.client_height, 1)) }
  if @shows_whole_wall or not game.is_steering { return Camera.whole_wall(size) }
  Camera.close_up(size, game.race.vine(player).shoot.hold.at)
}

fn paint(easel: Easel, camera: Camera) {
  easel.frame(camera, min(window.device_pixel_ratio, 2.0))
  easel.paint(current_scene(), camera)
  if game.screen is :ready(_, _) {
    aim.paint_pot_marker(easel.pen, courtyard.rim(game.race.pot(player)), camera)
  }

  if game.is_steering {
    aim.paint(easel.pen, game.race.vine(player).shoot, steering.sweep, game.race.trellis)
    aim.paint_signpost(easel.pen, courtyard.patch(game.race.tick), camera)
  }
}

fn current_scene() -> Scene {
  if game.screen is :finished(_) {
    game.film.scene(time_lapse.frame, game.race)
  } else {
    Scene(game.race)
  }
}
