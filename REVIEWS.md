# Reviews

## 2027-01-09, after "Forgive a press that comes a moment early"

I found one small bug, in the keyboard. I found none in the rules, the forgiven press, the score or
what's kept. Each case starts on season 1 with nothing saved, and was seen in Chromium.

### Bug: a double press on Begin or Go on, by key, cracks a patch

- **Input.** Open the page, where Begin day 1 has the focus. Press Enter twice, 120 ms apart, and
  rest until night.
- **Right answer.** No missteps, and 0% damage on patch 12. README.md says that "a double press on
  Begin or Go on takes no step", and a double click on Begin takes none.
- **What it did.** "You trod out 0 ml, with 1 misstep.", and patch 12 has 12% damage, which is all
  that Fine allows. Space does the same. So does Go on: begin, pause after two seconds, and press
  Space twice, 250 ms apart. Patch 9 then has 12% damage.

If that promise was meant only for a mouse and a finger, it's README.md that's wrong.

### For the owner to decide

1. **In the rain, "Press now." can wring out a patch around a potato that's still frozen.** Rest
   through two days, swap 6 and 11, and begin. From 22.75 seconds, press whenever the panel says to.
   Steps land at 12:39, 13:00, 13:20 and 13:34, and the first three miss one frozen potato. The patch
   is then wrung out, with fourteen potatoes at about 75% water and that one at 98%. Treading it
   further would crush the rest. README.md allows this, though the ticket says that the step "treads
   out the patch's water". It's rare: 2 of 147 forgiven steps, in 25 seasons of play, met a frozen
   potato.
2. **"Press now." also shows on a patch that has next to no water to give.** Of those 147 steps, 14
   gave 0 ml. They harm nothing, but she stands and waits for them.
3. **A pinch to zoom the field by day is two steps.** At 360x640, two seconds into day 1, it left
   patch 9 with 24% damage, so none of it can be Fine. A tap on the field is meant to act as it goes
   down, but the field also lets a finger zoom it.
4. **A score that met full storage isn't tried again at a later sunset.** Finish season 1 while
   storage is full, and the page says so. Press Next season, make room, rest through a day and
   reload. Season 2's day is kept, but season 1's score is gone, and season 2 no longer counts as
   reached. Pressing Sound once there's room does save the score.
5. **The field vanishes in a very small window that's wider than it's tall.** At 320x256, as in a
   browser at 400% zoom, only the panel shows. It's fine at 568x320 and 320x568.

### What I tried

- Seasons 1 to 25 through the rules, pressing on soft patches alone and on nearly soft ones too.
  Neither player made a misstep. Season 5 on the page gave the same score as the rules did, 73, and
  its sacks, table and picture agreed.
- With her foot raised: Restart and then Escape, keys in that dialog, Help, Slow, and a hidden tab.
  The step landed once, for 49 ml.
- Whether a patch can be nearly soft at sunset. In 12 seasons, with each patch swapped to the east
  in turn, nothing was frozen after 15:40.
- Enter and Space held down on Begin and Step, double taps on Gather all and Next season, a finger
  held on Step through a pause and a sunset, and 300 random steps.
- Saves that were cut short, edited, or written by a tab that this one hadn't heard from. An edited
  season is taken up with whatever damage it's been given.

I didn't try a real phone or another browser, and didn't listen to the sound.

## 2027-01-09, a second look at the same code

I found one more small bug, also in the keyboard, and none in the rules or the score. I played the
released site in Chromium. Each case starts on season 1 with nothing saved. The code hasn't changed
since the review above, so its findings are still open.

### Bug: a step that comes just after sunset undoes Slow or Sound

- **Input.** Begin day 1, click Slow with the mouse, and press R. Press Space once, 0.2 seconds
  after sunset, as someone who's still treading would.
- **Right answer.** Nothing happens, and Slow stays on. A moment earlier that key was a step, and
  a late press does nothing for a player who hasn't clicked a setting.
- **What it did.** Slow went off, and was still off after a reload, so day 2 is played at full
  speed. Clicking Sound instead, to mute the game, ends with the sound back on. It can happen until
  it's dark, which takes 1.6 seconds.

### For the owner to decide

1. **Once the notice of full storage is dismissed, later losses are silent.** Fill the storage,
   click Sound, and dismiss the notice. Rest through the season, and dismiss it again at the first
   sunset. The other four sunsets and the score then fail to save with no notice, and the page
   shows "Season 1 · best 10". A reload has none of it. README.md says "If storage is full, the
   page says so", which holds once for sunsets and once for scores and settings, until a save of
   that kind works again.
2. **Restart by night leaves Begin out of sight on a phone.** At 390x664, rest through day 1, scroll
   to Restart and start again. The panel stays at its foot, with Begin above the top of the screen.
   On any screen the focus stays on Restart, so Space doesn't begin the day. Restart by day brings
   Begin into view, with the focus.
3. **By day, Space on another button is a step.** Two seconds into day 1, Tab to Pause and press
   Space. The game goes on, and the frozen patch is cracked. It looks deliberate, but Space is
   how many people press a button.
4. **Enter twice on Next season begins its first day,** and so loses that night's two chores until
   it's restarted. The presses were 120 ms apart. It's akin to the first review's bug.

### What I tried

- Nine whole seasons on the page, from 30 to 9,999, beside a model of the rules in Python. They had
  random chores, undoing, turns, rests, missteps, 49 forgiven presses, uneven frames and reloads.
  The clock and advice agreed in every frame, and all 180 potatoes to the milligram at every sunset.
  So did the reports, tables, sacks and scores, which ran from 0 to 85. The model was written after
  reading the code, so it checks the built page and its wiring more than the rules themselves.
- A whole season with storage blocked by the browser, storage that was really full, and scores that
  couldn't be read. Those open on season 1 with no notice, though their text is set aside.
- Choosing among 9,999 seasons with 9,998 scores, sorted and searched. It opened in 0.13 seconds.
- Picking each patch by its badge and by the edges of its bed, at three sizes and pixel densities.
- Escape in each dialog with a swap half picked, and Enter twice on Restart and on a season.
  Nothing was lost.
- A second tab, which pauses the day, and leaving and coming Back, which goes on without a pause.
- Windows from 280x653 to 3840x1080.

I didn't try a real phone, another browser or a screen reader, and didn't listen to the sound.
