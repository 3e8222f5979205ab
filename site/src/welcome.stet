// The panel on the first screen.
import widgets/shortcuts { KeyCaps }
import ./game
import ./rules/rival { Skill }

pub view Welcome() {
  <h1>"Race for the Sun Patch"</h1>
  <p class="lead">
    "You're the " <b class="glory">"morning glory"</b>
    ". Beat three rival vines to the patch of sun at the top of the wall."
  </p>
  <div class="setting">
    <span>"Rivals"</span>
    <div class="segmented" role="group" aria-label="Rivals">
      for skill in Skill.all {
        <button aria-pressed={game.skill == skill} on.click={game.choose_skill(skill)}>
          {skill.label}
        </button>
      }
    </div>
  </div>
  <button class="primary large" autofocus on.click={game.start()}>"Start climbing"</button>
  <HowToPlay/>
}

pub view HowToPlay() {
  <dl class="how">
    <dt>"Point to aim your sweep"</dt>
    <dd>
      "Your tip circles until it touches a cane or a string, and twines along it. Or lean with "
      <kbd>"←"</kbd> " "
      <kbd>"→"</kbd>
      ", widen with "
      <kbd>"↑"</kbd>
      " and narrow with "
      <kbd>"↓"</kbd> "."
    </dd>
    <dt>"Click or tap to let go early"</dt>
    <dd>
      "Or press "
      <KeyCaps keys="space"/>
      ". Strings are quick, canes are steady, and gaps are slow."
    </dd>
    <dt>"Steal their sun"</dt>
    <dd>
      "Sunlit leaves are your speed, the newest most of all. Each ray feeds only the first leaf it meets, "
      "so cross just above a rival to starve it."
    </dd>
  </dl>
}
