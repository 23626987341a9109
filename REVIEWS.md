# Reviews

## 2027-01-09, after "Forgive a press that comes a moment early"

I found one small bug, in the keyboard. I found none in the rules, the forgiven press, the score or
what's kept. Each case starts on season 1 with nothing saved, and was seen in Chromium.

### Bug: a double press on Begin or Go on, by key, cracks a patch

- **Input.** Open the page, where Begin day 1 has the focus. Press Enter twice, 120 ms apart, and
  rest until night.
- **Right answer.** No missteps, and 0% damage on patch 12. README.md says that "a double press on
  Begin or Go on takes no step", and a double click on Begin takes none.
- **What it did.** "You trod out 0 ml, with 1 misstep.", and patch 12 has 12% damage, which is all
  that Fine allows. Space does the same. So does Go on: begin, pause after two seconds, and press
  Space twice, 250 ms apart. Patch 9 then has 12% damage.

If that promise was meant only for a mouse and a finger, it's README.md that's wrong.

### For the owner to decide

1. **In the rain, "Press now." can wring out a patch around a potato that's still frozen.** Rest
   through two days, swap 6 and 11, and begin. From 22.75 seconds, press whenever the panel says to.
   Steps land at 12:39, 13:00, 13:20 and 13:34, and the first three miss one frozen potato. The patch
   is then wrung out, with fourteen potatoes at about 75% water and that one at 98%. Treading it
   further would crush the rest. README.md allows this, though the ticket says that the step "treads
   out the patch's water". It's rare: 2 of 147 forgiven steps, in 25 seasons of play, met a frozen
   potato.
2. **"Press now." also shows on a patch that has next to no water to give.** Of those 147 steps, 14
   gave 0 ml. They harm nothing, but she stands and waits for them.
3. **A pinch to zoom the field by day is two steps.** At 360x640, two seconds into day 1, it left
   patch 9 with 24% damage, so none of it can be Fine. A tap on the field is meant to act as it goes
   down, but the field also lets a finger zoom it.
4. **A score that met full storage isn't tried again at a later sunset.** Finish season 1 while
   storage is full, and the page says so. Press Next season, make room, rest through a day and
   reload. Season 2's day is kept, but season 1's score is gone, and season 2 no longer counts as
   reached. Pressing Sound once there's room does save the score.
5. **The field vanishes in a very small window that's wider than it's tall.** At 320x256, as in a
   browser at 400% zoom, only the panel shows. It's fine at 568x320 and 320x568.

### What I tried

- Seasons 1 to 25 through the rules, pressing on soft patches alone and on nearly soft ones too.
  Neither player made a misstep. Season 5 on the page gave the same score as the rules did, 73, and
  its sacks, table and picture agreed.
- With her foot raised: Restart and then Escape, keys in that dialog, Help, Slow, and a hidden tab.
  The step landed once, for 49 ml.
- Whether a patch can be nearly soft at sunset. In 12 seasons, with each patch swapped to the east
  in turn, nothing was frozen after 15:40.
- Enter and Space held down on Begin and Step, double taps on Gather all and Next season, a finger
  held on Step through a pause and a sunset, and 300 random steps.
- Saves that were cut short, edited, or written by a tab that this one hadn't heard from. An edited
  season is taken up with whatever damage it's been given.

I didn't try a real phone or another browser, and didn't listen to the sound.
