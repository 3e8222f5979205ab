// A race between four climbing vines. This file lays out the page, and hears its keys and fingers.
import browser
import widgets/dialog
import widgets/list_keys { Move }
import widgets/shortcuts { Command }
import ./before_race { BeforeRace }
import ./ceremony { Petals }
import ./fingers
import ./game
import ./racing { Advice, Racing }
import ./results { Results }
import ./saved
import ./stage { Stage }
import ./steering
import ./welcome { Welcome }

// The player is always asked before a season is thrown away.
claim before saved.abandon_season(_) { dialog.confirm returned true }

type Shortcut = let_go | zoom | pause

const commands: List<Command<Shortcut>> = [
  Command { id: :let_go, label: "Let go", keys: "space" },
  Command { id: :zoom, label: "Whole wall", keys: "z" },
  Command { id: :pause, label: "Pause", keys: "p" },
]

const pot_commands: List<Command<Move>> = [
  Command { id: :previous, label: "Choose a pot further left", keys: "left" },
  Command { id: :next, label: "Choose a pot further right", keys: "right" },
]

task pause_when_left {
  loop {
    await Window.wait_for(["blur", "visibilitychange"])
    game.pause()
  }
}

view Page() {
  var listener = shortcuts.Listener()

  // Each screen gets a new panel, so that it doesn't open as far down as the last was scrolled.
  live panel_key = (game.screen.panel(), game.season?.round())

  fn press_key(event: KeyEvent) {
    if game.screen is :ready(season, _) and @listener.press(event, pot_commands) is some(move) {
      // An arrow that's held down mustn't spin through the pots.
      if not event.repeat { before_race.move_choice(season, move) }
    }

    if game.screen is not :racing(_) { return }
    match @listener.press(event, commands) {
      // A Space that's held down mustn't drop each support as it's caught.
      some(_) if event.repeat => return
      some(:let_go) => steering.let_go()
      some(:zoom) => stage.toggle_zoom()
      some(:pause) => game.pause()
      none => steering.hold_key(event)
    }
  }

  <main
    class="game dark {game.screen.panel()}"
    on.keydown={press_key(event)}
    on.keyup={steering.release_key(event)}
    on.mount={fingers.listen(element)}
  >
    <div class="stage">
      <Stage/>
      if game.is_under_way { <Advice/> }
      if game.screen is :finished(:season_over(season)) { <Petals season={season}/> }
    </div>
    <aside class="panel" key={@panel_key}>
      match game.screen {
        :welcome(was_turned_back) => <Welcome was_turned_back={was_turned_back}/>
        :ready(season, was_turned_back) => <BeforeRace
          season={season}
          was_turned_back={was_turned_back}
        />
        :racing(_) | :paused(_) => <Racing/>
        :finished(ending) => <Results ending={ending}/>
      }
    </aside>
    <dialog.ConfirmDialog/>
  </main>
}
