// A race between four climbing vines. This file lays out the page, and hears its keys and fingers.
import browser
import widgets/dialog
import widgets/list_keys { Move }
import widgets/shortcuts { Command }
import ./before_race { BeforeRace }
import ./ceremony { Petals }
import ./fingers
import ./game
import ./racing { Advice, Racing }
import ./results { Results }
import ./saved
import ./stage { Stage }
import ./steering
import ./welcome { Welcome }

// The player is always asked before a season is thrown away.
claim before saved.abandon_season(_) { dialog.confirm returned true }

type Shortcut = let_go | zoom | pause

const commands: List<Command<Shortcut>> = [
  Command { id: :let_go, label: "Let go", keys: "space" },
  Command { id: :zoom, label: "Whole wall", keys: "z" },
  Command { id: :pause, label: "Pause", keys: "p" },
]

const pot_commands: List<Command<Move>> = [
  Command { id: :previous, label: "Choose a pot further left", keys: "left" },
  Command { id: :next, label: "Choose a pot further right", keys: "right" },
]

task pause_when_left {
  loop {
    await Window.wait_for(["blur", "visibilitychange"])
    game.pause()
  }
}

view Page() {
  var listener = shortcuts.Listener()

  // Each screen gets a new panel, so that it doesn't open as far down as the last was scrolled.
  live screen = (if game.phase == :paused { :racing } else { game.phase }, game.season?.round())

  fn press_key(event: KeyEvent) {
    if game.phase == :ready and @listener.press(event, pot_commands) is some(move) {
      // An arrow that's held down mustn't spin through the pots.
      if not event.repeat { before_race.move_choice(move) }
    }

    if game.phase != :racing { return }
    match @listener.press(event, commands) {
      // A Space that's held down mustn't drop each support as it's caught.
      some(_) if event.repeat => return
      some(:let_go) => steering.let_go()
      some(:zoom) => stage.toggle_zoom()
      some(:pause) => game.pause()
      none => steering.hold_key(event)
    }
  }

  <main
    class="game dark phase-{game.phase.name}"
    class.in-season={game.season is not none}
    on.keydown={press_key(event)}
    on.keyup={steering.release_key(event)}
    on.mount={fingers.listen(element)}
  >
    <div class="stage">
      <Stage/>
      if game.phase is :racing | :paused { <Advice/> }
      if game.finished_season is some(season) { <Petals season={season}/> }
    </div>
    <aside class="panel" key={@screen}>
      match game.phase {
        :welcome => <Welcome/>
        :ready => if game.season is some(season) { <BeforeRace season={season}/> }
        :racing | :paused => <Racing/>
        :finished => <Results/>
      }
    </aside>
    <dialog.ConfirmDialog/>
  </main>
}
