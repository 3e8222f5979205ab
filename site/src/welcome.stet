// The panel on the first screen.
import icons { Icon }
import widgets/shortcuts { KeyCaps }
import ./bests { BestTime }
import ./game
import ./rules/rival { Skill }
import ./season_offer { SeasonOffer }

pub view Welcome(was_turned_back: Bool) {
  <h1>"Race for the Sun Patch"</h1>
  <p class="lead">
    "You're the " <b class="glory">"morning glory"</b>
    ". Beat three rival vines to the patch of sun at the top of the wall."
  </p>
  <div class="setting">
    <span>"Trellis"</span>
    <div class="setting">
      <button class="icon ghost" aria-label="Previous wall" on.click={game.change_wall(-1)}>
        <Icon name={icons.chevron_left}/>
      </button>
      <b role="status">"Wall {game.contest.wall}"</b>
      <button class="icon ghost" aria-label="Next wall" on.click={game.change_wall(1)}>
        <Icon name={icons.chevron_right}/>
      </button>
    </div>
  </div>
  <div class="setting">
    <span>"Rivals"</span>
    <div class="segmented" role="group" aria-label="Rivals">
      for skill in Skill.all {
        <button aria-pressed={game.contest.skill == skill} on.click={game.choose_skill(skill)}>
          {skill.label}
        </button>
      }
    </div>
  </div>
  if was_turned_back {
    <p class="notice" role="alert">"Another tab has finished or abandoned that season."</p>
  }
  <button class="primary large" autofocus on.click={game.start_single_race()}>
    "Start climbing"
  </button>
  <BestTime contest={game.contest}/>
  <SeasonOffer/>
  <HowToPlay/>
}

pub view HowToPlay() {
  <dl class="how">
    <dt>"Point to aim your sweep"</dt>
    <dd>
      "Your tip circles until it touches a cane or a string, and twines along it. "
      "The blue arrow shows what it would catch. On a keyboard, lean with "
      <kbd>"←"</kbd> " "
      <kbd>"→"</kbd>
      ", widen with "
      <kbd>"↑"</kbd>
      " and narrow with "
      <kbd>"↓"</kbd> "."
    </dd>
    <dt>"Click or tap to let go early"</dt>
    <dd>
      "Or press "
      <KeyCaps keys="space"/>
      ". Strings are quick, canes are steady, and gaps are slow."
    </dd>
    <dt>"Steal their sun"</dt>
    <dd>
      "Sunlit leaves are your speed, the newest most of all. Each ray feeds only the first leaf it meets, "
      "so cross just above a rival to starve it."
    </dd>
    <dd class="wide-only">
      <KeyCaps keys="z"/> " shows the whole wall, and " <KeyCaps keys="p"/> " pauses."
    </dd>
  </dl>
}
