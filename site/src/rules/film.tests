import ./driving { race_rivals }
import ./rival

fn advance(edit race: Race, edit film: Film) {
  race.advance(Species.all.map(species => rival.controls(race, species, :gentle)))
  film.watch(race)
}

test "the time-lapse shows each moment just as it was, up to the very last" {
  var race = Race(3), seen = List<(Int, Scene)>()
  var film = Film(race)
  while not race.is_over() {
    if race.tick % 500 == 0 { seen.push((race.tick / 4, Scene(race))) }
    advance(edit race, edit film)
  }

  seen.push((film.last_frame(), Scene(race)))
  for (frame, original) in seen {
    replayed = film.scene(frame, race)
    expect replayed.tick == original.tick and replayed.daylight == original.daylight
    for index, figure in original.figures {
      expect replayed.figures[index]
        == Figure { ..figure, plant: Plant { ..figure.plant, bare_length: 0.0 } }
    }
  }
}

test "the times in shade agree with a count that's kept at every tick" {
  var race = Race(1), shading = [0; 4], shaded = [0; 4]
  var film = Film(race)
  while not race.is_over() {
    advance(edit race, edit film)
    var shaders = Set<Species>()
    for index, vine in race.vines {
      if race.has_arrived(vine.species()) { continue }
      shaders.add(race.daylight.shader_of(vine.shoot.plant) else continue)
      shaded[index] += 1
    }

    for species in shaders {
      if not race.has_arrived(species) { shading[Int(species)] += 1 }
    }
  }

  // The film only sees every fourth tick, and the page shows whole seconds.
  expect shaded.sum() > 600
  for index, species in Species.all {
    expect (film.ticks_shading(species) - shading[index]).abs() < 30
    expect (film.ticks_shaded(species) - shaded[index]).abs() < 30
  }
}

test "a vine's Shading stops when it arrives, though the vine under it is still shaded" {
  set_time_limit(120s)
  var race = Race(8)
  var film = Film(race)
  race_rivals(
    edit race,
    :keen,
    until: now => now.has_arrived(:bindweed),
    watch: now => film.watch(now),
  )
  (shading, arrived_at) = (film.ticks_shading(:bindweed), film.last_frame())
  shaded = Species.all.sum(species => film.ticks_shaded(species))

  race_rivals(edit race, :keen, watch: now => film.watch(now))
  in_its_shade = film.frames[arrived_at..].count(frame => {
    frame.marks.any(mark => mark.condition == :shaded(:bindweed))
  })

  expect in_its_shade > 30 and film.ticks_shading(:bindweed) == shading
  expect Species.all.sum(species => film.ticks_shaded(species)) - shaded >= 4 * in_its_shade
}

// A film in which the vines have somehow shaded for these ticks, in the order of the species.
pub fn film_of_shading(ticks: [Int]) -> Film {
  var frames = List<Frame>()
  for index, species in Species.all {
    var frame = Frame(Race(1))
    frame.marks[(index + 1) % 4].condition = :shaded(species)
    frames.append(List.filled(ticks[index] / 4, frame))
  }

  Film { frames }
}
