// Names a season's champions, and showers the wall with their petals.
import icons { Icon }
import ./rules/season { Season }
import ./words

const petal_count = 36

pub view Ceremony(season: Season) {
  live champions = season.champions()

  <div class="ceremony">
    <div>
      for champion in @champions {
        <span class={champion.name}><Icon name={icons.trophy}/></span>
      }
    </div>
    <h1 tabindex="-1" autofocus>{words.proclamation(season)}</h1>
    <p>"{season.total(@champions[0])} points in a {season.skill.name} season"</p>
  </div>
}

// The steps have no factor in common with their ranges, so the petals look scattered.
pub view Petals(season: Season) {
  live champions = season.champions()

  <div class="petals" aria-hidden="true">
    for petal in 0..petal_count {
      <i
        class={@champions[petal % @champions.size].name}
        style.left="{petal * 37 % 97}%"
        style.animation-delay="{petal * 13 % 31 * 100}ms"
      ></i>
    }
  </div>
}
