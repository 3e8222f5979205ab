// The panel during a race, and the dialog that pauses one.
import icons { Icon }
import widgets/dialog { Dialog }
import ./game
import ./stage
import ./steering
import ./welcome { HowToPlay }

pub view Racing() {
  <div class="actions">
    <button class="primary" disabled={not game.is_steering} on.click={steering.let_go()}>
      "Let go"
    </button>
    <button aria-pressed={stage.shows_whole_wall} on.click={stage.toggle_zoom()}>
      <Icon name={icons.zoom_out}/>"Whole wall"
    </button>
    <button on.click={game.pause()}><Icon name={icons.pause}/>"Pause"</button>
  </div>
  if game.phase == :paused { <Paused/> }
}

view Paused() {
  <Dialog class="paused" aria-label="Paused" on.close={game.resume()}>
    <h2>"Paused"</h2>
    <HowToPlay/>
    <div class="actions">
      <button class="primary" autofocus on.click={game.resume()}>"Resume"</button>
      <button on.click={game.start()}>"Start again"</button>
      <button on.click={game.leave()}>"Leave the race"</button>
    </div>
  </Dialog>
}
