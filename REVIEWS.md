# Reviews

The four bugs below have since been fixed, and the owner has settled the questions. README.md has
the rules as they stand.

## 2027-01-08, at dd586df, after choosing a pot was added

### Bugs, worst first

**1. Letting go at the very start can leave you with nothing to catch for the whole race.**
- Input: choose wall 36 and gentle rivals, start a season, and choose the second or third pot. Press
  "Start the race", and let go within the first 4 ticks, which is under 0.1 s. Enter and then Space,
  60 ms apart, did it in real time. Walls 12 and 59 do the same from those pots, within 1 tick.
- Right: some sweep leads higher, as it does from the left and right pots. README.md says "No wall
  has a dead end", and that every rule of a race holds from every pot.
- Seen: the tip circles at the pot until sunset, and the page keeps saying "Your sweep touches
  nothing. Lean it, widen it or narrow it." No reach or lean catches anything. You end last, "0% up",
  and the season scores that unless you start again. A search of 1,001 places along every support of
  all 99 walls found no other dead end.

**2. On a short phone, the screen before a race opens with its heading out of sight.** This is small.
- Input: in a window of 375 by 553 or 320 by 568, scroll down to "Start a season" and tap it.
- Right: "Race 1 of 4", the wall and your pot are shown. README.md says that the page shows those
  before each race, and that windows from 320 by 300 up are tested.
- Seen: the panel opens partly scrolled, and "Race 1 of 4" is above its top edge. At 320 by 480 so is
  the whole sentence that names the wall and your pot. The pots and the start button are in view.
  Windows of 360 by 640 and up are fine, and so are phones on their sides.

### For the owner to decide

- **When two vines shade a third, should both get Shading?** A vine is shaded when another takes a
  third of the rays from its twelve newest leaves. If two each take that much, only the one that
  takes more is credited, which README.md doesn't say. Crediting both would change who gets the bonus
  in 26 of the 720 races that I tried. On wall 4, against ruthless rivals, holding ↑ from the left
  pot, Runner bean gets it with 20 s to Black-eyed Susan's 9 s. Susan would have 23 s.
- **Should the screen before a race notice that another tab has scored it?** Today it still offers
  that race and its pots, and only says "This race didn't count" after you've run all of it.
- **Does a season have to survive the game from before pots could be chosen?** I ran race 1 from the
  third pot, and race 2 in that older game.
  - In a tab that had stayed open, race 2 was shown as scored, with "Your changes couldn't be saved
    on this device". Its points were lost, and the season still waited at race 2.
  - After a rollback, the points were kept but the pots weren't. Back in today's game, race 3 offered
    the third pot again, and marked the left one "Used".
- README.md's own question, on choosing a pot twice, is still open.

### What I tried, and found nothing wrong with

- The built page in Chromium: the ticket's cases 1 to 6, apart from the pot in case 6's single race.
  Also a season of mixed choices, choosing by mouse, touch and keys, a double tap on the start button,
  pausing and starting again, reloading, two tabs on one race from different pots, full storage,
  and plain HTTP.
- The rules, in about 6,000 whole races that took in every wall, grade and pot. The player held ↑,
  stood still, steered as a rival does, or steered and let go at random. No rival made a third catch,
  broke README.md's limits on headway, or went to and fro along the top strings.
- I didn't try case 7, the sound, other browsers, or two tabs that end a race within a few
  milliseconds, which README.md names as a gap.

## 2027-01-08, at 5dee451, a second look at the same code

This looked where the review above didn't: single races, touch, pausing, sound, the time-lapse and
records. The two bugs above are still open, since the code hasn't changed.

### Bugs, worst first

Neither loses data or changes how a race is scored. Both were seen with Chromium's emulated touch
screen, and not on a real phone.

**1. While one finger steers, the race's buttons ignore the other.**
- Input: on a touch screen of 390 by 750, tap "Start climbing". Put a finger on the wall to steer,
  and keep it there. With a second finger, tap "Let go", "Pause" or "Whole wall".
- Right: the vine lets go, the race pauses, or the whole wall shows, as each does with no finger on
  the wall. README.md gives a finger both jobs, and two thumbs is an ordinary way to hold a phone.
- Seen: nothing happens. The vine keeps climbing, and the clock keeps running. Once the vine has made
  a catch, lifting the first finger doesn't let go either (see below), so it takes a lift and a
  fresh tap.

**2. On many touch screens, the results cut off the "Shaded" column, even within a number.** This is
small, since the table can be swiped sideways.
- Input: on a touch screen of 844 by 390, choose wall 14 and ruthless rivals. Tap "Start climbing",
  hold ↑ to the end, and scroll down to the table.
- Right: "Shaded" is 0 s, 9 s, 38 s and 57 s. README.md says that what's shown is tested in windows
  from 320 by 300 up.
- Seen: the column reads blank, blank, "3" and "5". It's cut as far at 360 by 640, 667 by 320 and 820
  by 1180, and is wholly out of sight at 320 by 568. A season's results lose less, and fit at
  320 by 568. Every figure shows at 390 by 750, and with a mouse at 1280 by 720.

### For the owner to decide

- **Should lifting a finger always let go?** README.md says so, with no exception. But a finger that
  has been down since before the latest catch doesn't. On wall 1, I held one from the start and
  lifted it at 8 s, about 3 s after the catch, and the vine climbed on. A test asks for that, so that
  aiming a catch doesn't drop it. Neither README.md nor the page tells the player.
- **Should a new lean turn you round on a level string?** README.md says "you go the way you lean",
  but only the lean at the moment of the catch counts. In the rules, on wall 1 against gentle rivals,
  the widest upright sweep catches one at 25.9 s. I leaned 90 degrees left from then on. The vine
  reached the string a second later, and went right, from 72 to 250 across.
- **Should the bars show in a high-contrast theme?** With forced colors, the four bars of height and
  the bar of sunlight vanish. The words and figures stay.

### What I tried, and found nothing wrong with

- What the last review left. Case 6's single race starts from the left pot, and case 7 passes in the
  rules' own test. A single race starts a note for each catch and a tune on arrival, and none when
  the sound is off. I counted the notes, and didn't listen.
- Two tabs that end one race together behave as README.md says. Up to 4 ms apart, both showed it as
  counted, and one was kept. At 18 ms, the later one said that it didn't count.
- Pausing, resuming and starting again by mouse, touch and keys, with Caps Lock too. Winding and
  replaying the time-lapse, and saving its picture twice. One race gave the same results in real time
  and at about 1, 30 and 144 frames a second.
- All 297 records with two tabs adding to them, each of the four saved values damaged in turn, a whole
  season with storage blocked, and coming back by the Back button after another tab scored a race.
- The rules, in about 1,870 whole races. The player held ↑, or steered to get over one rival, or it
  was the first screen. No rival needed its slow search of every sweep, circled for 10 s, or spent
  1,800 units at the top without arriving.
- I didn't try other browsers, a real phone or a screen reader.
