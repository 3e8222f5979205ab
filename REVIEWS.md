# Reviews

## 2027-01-08, at dd586df, after choosing a pot was added

### Bugs, worst first

**1. Letting go at the very start can leave you with nothing to catch for the whole race.**
- Input: choose wall 36 and gentle rivals, start a season, and choose the second or third pot. Press
  "Start the race", and let go within the first 4 ticks, which is under 0.1 s. Enter and then Space,
  60 ms apart, did it in real time. Walls 12 and 59 do the same from those pots, within 1 tick.
- Right: some sweep leads higher, as it does from the left and right pots. README.md says "No wall
  has a dead end", and that every rule of a race holds from every pot.
- Seen: the tip circles at the pot until sunset, and the page keeps saying "Your sweep touches
  nothing. Lean it, widen it or narrow it." No reach or lean catches anything. You end last, "0% up",
  and the season scores that unless you start again. A search of 1,001 places along every support of
  all 99 walls found no other dead end.

**2. On a short phone, the screen before a race opens with its heading out of sight.** This is small.
- Input: in a window of 375 by 553 or 320 by 568, scroll down to "Start a season" and tap it.
- Right: "Race 1 of 4", the wall and your pot are shown. README.md says that the page shows those
  before each race, and that windows from 320 by 300 up are tested.
- Seen: the panel opens partly scrolled, and "Race 1 of 4" is above its top edge. At 320 by 480 so is
  the whole sentence that names the wall and your pot. The pots and the start button are in view.
  Windows of 360 by 640 and up are fine, and so are phones on their sides.

### For the owner to decide

- **When two vines shade a third, should both get Shading?** A vine is shaded when another takes a
  third of the rays from its twelve newest leaves. If two each take that much, only the one that
  takes more is credited, which README.md doesn't say. Crediting both would change who gets the bonus
  in 26 of the 720 races that I tried. On wall 4, against ruthless rivals, holding ↑ from the left
  pot, Runner bean gets it with 20 s to Black-eyed Susan's 9 s. Susan would have 23 s.
- **Should the screen before a race notice that another tab has scored it?** Today it still offers
  that race and its pots, and only says "This race didn't count" after you've run all of it.
- **Does a season have to survive the game from before pots could be chosen?** I ran race 1 from the
  third pot, and race 2 in that older game.
  - In a tab that had stayed open, race 2 was shown as scored, with "Your changes couldn't be saved
    on this device". Its points were lost, and the season still waited at race 2.
  - After a rollback, the points were kept but the pots weren't. Back in today's game, race 3 offered
    the third pot again, and marked the left one "Used".
- README.md's own question, on choosing a pot twice, is still open.

### What I tried, and found nothing wrong with

- The built page in Chromium: the ticket's cases 1 to 6, apart from the pot in case 6's single race.
  Also a season of mixed choices, choosing by mouse, touch and keys, a double tap on the start button,
  pausing and starting again, reloading, two tabs on one race from different pots, full storage,
  and plain HTTP.
- The rules, in about 6,000 whole races that took in every wall, grade and pot. The player held ↑,
  stood still, steered as a rival does, or steered and let go at random. No rival made a third catch,
  broke README.md's limits on headway, or went to and fro along the top strings.
- I didn't try case 7, the sound, other browsers, or two tabs that end a race within a few
  milliseconds, which README.md names as a gap.
