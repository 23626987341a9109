# Frost, Sun and Footsteps

This is a small browser game about making *chuño*, the freeze-dried potato of the Andes. Each night
your potatoes freeze, and each morning the sun thaws them. You walk round the field, and tread the
water out of each patch after it softens and before the next frost. After five days you sort them
into sacks, where the driest and least damaged score the most. A season takes about four minutes.

## Play a first day

Run this in the project's folder, and open http://127.0.0.1:8080.

    stet run --watch

A browser with nothing saved opens on the first night of season 1.

1. Press **Begin day 1**. The walker sets off round the field by herself.
2. Wait about twelve seconds, until she reaches a yellow badge and the panel says
   "Soft! 2 steps to go." That's patch 8.
3. Press **Space** twice before she walks on. The panel says "Wrung out. Let it dry."
4. Press **R** to rest until night. The report is "You trod out 55 ml, with no missteps.", and the
   table shows that patch 8 is down to 72% water.

To score well, tread every yellow badge as often as it says, and work downhill. You can also step by
tapping the field or the Step button. **T** turns her around, **P** pauses, and **Slow** makes the
whole game gentler.

## The rules that must always hold

1. A step squeezes water only from thawed potatoes that have frozen before.
2. Each potato thaws by its size and the sun that it has had.
3. Every potato ends in exactly one sack, graded by its water and damage.
4. A forgiven press gives one step at most, on the patch that was pressed, and never harms a potato
   or counts as a misstep. Forgiving changes nothing in a season with no press on a nearly soft
   patch.
5. No chore adds or loses a potato, or changes its weight, water, damage or thaw. No night has more
   than two chores, and undoing one leaves the season exactly as it was before it.
6. After a reload, a season goes on exactly as it would have from its last sunset.
7. Nothing that you do in any tab lowers a best score or the furthest season.
8. A double press on a button that begins, goes on or starts a season never treads, gathers or skips
   a night, by key, mouse or finger. Scrolling the panel never treads or gathers.

## The rest of the rules

### Frost, sun and rain

The field has twelve patches of fifteen potatoes, numbered clockwise from the top. Each numbered
season has its own field and weather, which are the same every time. Help gives all five days'
forecast in words.

- A season starts with a fresh crop, and each night has a frost. A hard one freezes every potato,
  and a light one those of up to 60 grams.
- A frozen potato needs two minutes of full sun for each gram. It gets none in a mountain's shadow
  or in rain, three tenths under a cloud, and seven tenths in haze.
- *Loose water* is what a frost has freed from the cells, or rain or runoff has added. It's all that
  a step can get at.
- The sun dries a thawed potato, four times as fast if it has no loose water, and twice as fast in
  the wind. A shower wets the crop from 12:30 to 13:30. Between steps, nothing else changes a
  potato's water.
- The day passes eight times as fast while she rests. Sunset brings the next night, or after the
  fifth day the sorting.

### Treading

By day, a press is a step on the patch underfoot, unless that's covered or nearly soft, or her foot
is raised. The step squeezes each potato there that has thawed and has loose water. It damages the
others, up to 100%, and counts as a misstep if there are any. Nothing else changes a potato's
damage.

A quarter of a step's water runs into the next patch down, whose potatoes share it by weight until
they're sodden. From patches 6 and 7 it runs off the field.

Each patch gets the first of these badges that fits.

| Badge | It means | A step |
|-|-|-|
| Purple umbrella, covered | It's raining, and the patch is under a cloth. | does nothing |
| Red cross, never frozen | At least one potato has never frozen. | bruises those |
| Snowflake on pale green, nearly soft | It's daytime, at least one is still frozen, and the ring is at least 90% full. | is forgiven |
| Blue snowflake, frozen | At least one is still frozen. The ring shows the thaw of the one that's furthest behind. | cracks those |
| Dark tick, wrung out | All have thawed, and at least one has no loose water left. | crushes those |
| Yellow number, soft | All have thawed and have loose water. The number is the steps until the first runs out. | harms none |

So *wrung out* means that another step would do harm, and not that the whole patch is dry. Rain or
runoff can turn it soft again.

### A press that comes a moment early

A press on a nearly soft patch is *forgiven*. It ends a rest, and she stands with her foot raised
while the day goes on. She brings it down in the minute that the snowflake goes, or after 20 minutes
on the clock if that's sooner.

- That's a good step, with the usual runoff, and she lingers as after any other. Its milliliters go
  in the day's report, and float up even if it leaves the patch wrung out.
- A potato that's still frozen, or has no loose water, is left as it is. So "Press now." promises no
  harm, but not water. The step may give 0 ml, or wring out a patch around a frozen potato.
- While her foot is raised, further presses and Rest do nothing, and aren't saved up. Turn changes
  the way that she'll walk on, and Pause holds the step along with the clock.
- If the sun sets or a cloth covers the patch, the step is dropped, even in the minute that it's
  due, and she walks on at once.

### The nights

Each night, the first included, has time for two chores, and unused ones are lost.

| Chore | What it does | It's refused |
|-|-|-|
| Swap | Each potato of two patches trades places with the one at the same place in the other. It then gets the sun and runoff of its new place. | for a patch with itself |
| Ditch | For the rest of the season, that patch's steps wet no other. They squeeze as much, and it still gets runoff from above. | below 6 or 7, or where there's one already |
| Cloth | It covers a patch and its two neighbors for just the hour of rain. No rain reaches them, though runoff does. | unless the shower is tomorrow, or if it would cover nothing new |

- Like Begin, the chores wait until it's dark. Choose one, and pick its patches on the field, where
  each bed shows its number, or from the numbered buttons. Tab and the arrow keys move among those.
- Escape, the chore's own button or beginning the day drops a half-picked chore.
- A chore that's refused costs nothing, and the page says why, above the field.
- Until the day begins, Undo takes back that night's chores, the latest first, with their time.
- Ditches and cloths belong to the ground, so a swap doesn't move them. A ditch replaces its arrow.
  A cloth lies rolled beside its beds while it's dry, and is taken in at sunset.

Each night, and once all is gathered, a table gives every patch's size, its water and damage rounded
up, and the sacks that its potatoes would go to.

### The sorting

A press now gathers the patch underfoot, and each potato goes in the first sack that it fits. Water
is measured against what the potato held when fresh, so rain or runoff can take it over 100%. The
score is the average worth of a potato, rounded down.

| Sack | Water | Damage | Worth |
|-|-|-|-|
| Fine | at most 15% | at most 12% | 100 |
| Good | at most 40% | at most 50% | 60 |
| Damp | any | at most 50% | 10 |
| Broken | any | any | 0 |

### Seasons, and what's saved

The browser remembers your best scores, your settings, the furthest season that you've reached, and
one season in progress.

- Finishing a season reaches the next one, even if you don't press Next season, and so does having a
  best score in it. After 9,999, Next season goes to 1, and the furthest stays 9,999.
- Choose season pauses the game, and lists the seasons up to the furthest with their best scores. A
  list of more than ten has a search box.
- Restart and choosing a season both start afresh. They ask first if there's work to lose, which
  includes a chore on the first night.
- However a season starts, Begin is in view and has the focus, with the panel at its top.
- Each sunset saves the season. The page then opens on that night, with its crop, report, swaps and
  ditches, or after day 5 at the start of the sorting. Play since then is lost, and that includes
  tonight's chores, whose time comes back.
- The saved season is that of the latest sunset in any tab. Finishing it, restarting it or choosing
  another drops it, unless another tab has saved one since. If it can't be read, it's dropped and
  all else stays. With none saved, the page opens on the first night of the furthest season.
- If storage is full, the page says so. While the tab stays open, each later sunset tries again to
  save any unsaved setting or score, with the season that it reached. Another tab's better score or
  further season stays, and so does a setting that only the other tab changed.

### Keys, mouse and fingers

- A key, a mouse and a finger on the field act as they go down, and each finger there is a press,
  even in a pinch. A finger on Step or Gather acts as it lifts, unless it scrolled the panel.
- By day, Space is a step whichever of the game's buttons has the focus, and Enter presses that
  button. Two quick presses are two steps. On the notice of full storage, Space presses Dismiss.
- From sunset until it's dark, Space does nothing outside a dialog. After dark, and during a pause,
  it presses the button that has the focus.
- When Enter or Space begins a day, goes on from a pause or starts a season, more presses of that
  key do nothing for half a second, and aren't saved up. Other keys act as usual.

### Small windows

In any window that's wider than it's tall, down to 320x256, the field gets at least two fifths of
the window, with all twelve badges in view. Begin, and then Step, shows beside it without scrolling.
The rest of the panel may scroll, but never sideways. On a field that's under 244 pixels wide, the
badges and words shrink with the picture, so that they don't overlap.

## Limits

- In an upright window under about 350 pixels wide, Choose season's table has to be scrolled
  sideways to read the scores.
- A browser has no lock on its storage, so of two tabs that save within a few milliseconds, one may
  lose its save. A browser that's killed can lose its last minute of saves.
- Once the notice of full storage is dismissed, it may stay away until saving has worked again.
- Stet's pages are experimental, and this one has been tried only in Chromium.

## What's proved, and what's only tested

What `stet prove` proves holds in every season, however it's played. `stet test` runs the tests,
which take some minutes, since many play in Chromium.

| Part | What's proved | What's only tested |
|-|-|-|
| Frost, sun and rain | Rule 2 is proved, and so is what each frost, and each minute of sun, wind or rain, does to each potato. The clock loses none of the time that it's given. | Tests cover where the shadows fall, each season's field and weather, and that a season ends. |
| Treading | Rule 1 is proved, and so is which potatoes a step damages and what it adds to the day's totals. Each potato below gets its share of the runoff to within a milligram, the crop loses just the rest, and no other patch changes. | Tests cover how much a step squeezes or damages, how she walks, and that careful play beats late or heavy treading. |
| Badges | Each patch counts as the table says. A yellow number counts down the safe steps to wrung out, and an ordinary step on any other badge finds a potato to harm. | Tests read each badge's color back from the canvas. |
| Forgiven presses | The first sentence of rule 4 is proved, and so is when her foot rises, lands or is dropped. She neither moves nor rests meanwhile. | Its second sentence is tested on four seasons of random play. Lingering, walking on, Turn and Pause are tested too, and random seasons are compared with a plain model. The test of a step that's due at sunset sets the clock by hand. |
| Chores | Rule 5 is proved, and so is when a chore is refused, and that each does its own job and no other. So are a patch's water, damage and sacks. | Tests cover a patch's size, that a swap keeps each potato's place in its row, a refusal's reason, and picking. Random nights are compared with a plain model. |
| Sorting | Rule 3 is proved, with the table of sacks and the score. What's sorted is the field as it was left, with no potato added or lost. A press gathers only the patch underfoot, and being drier or less damaged never makes a potato worth less. | Tests play whole seasons on the page, and read back the sacks and the score. |
| Saving | Every sunset makes a save that opens as that very season, as rule 6 needs. A save opens only with its season's own potatoes, and ditches that are allowed. Recording scores keeps the better of each, reaches the next season and lowers nothing, as rule 7 needs. | Tests cover that the page stores, retries, opens and drops the right saves, with two tabs, full storage and a save that has no chores in it. |
| The canvas | The numbers on the badges and beds, the dial's time, the sacks' names, and the shadows until the sorting come from the season that's drawn. The names are drawn over the walker and the sacks, and a floating word comes from its step. | Tests read back those, the ice, arrows, runoff, ditches, cloths and raised foot. They also cover which word a step gets, and how a time is written. |
| The page | Nothing is proved of the controls, the panel, the layout or the time that the page gives the clock. | Tests cover rule 8, the keys, mouse and fingers, the panel's figures, Help, choosing a season, the first day above, phones and some fifty wide windows. |

The proofs about the canvas say what's sent to be drawn, and not where or whether it shows. They
assume that Stet's pages behave as documented. Nothing proves that the game never stops with an
error, since indexes and sums that the compiler couldn't prove safe are checked as it runs. Nothing
checks that a save's water and damage came from real play.

The rest of the picture has only been looked at, and a touch that stops a gliding panel has only
been tried by hand. Nobody has tried a pen, which is treated as a finger, or a browser's real zoom.
Nobody has listened to the sound, and the tests check only that it doesn't stop the game.

## The code

`stet release` writes the site to site/dist. Its source is in site/src.

| Where | What's there |
|-|-|
| rules/ | This is the game itself, with no vars or views. season.stet says what a season is, and season/ how it changes. |
| game.stet, picking.stet | These hold the season in progress, and the chore that's half picked. |
| presses.stet, keys.stet | The first decides whether a press counts, and the second lists the shortcuts. |
| saved_season.stet, saved_progress.stet | The first stores the last sunset, and the second the scores and settings. |
| scene/, panel/ | These draw the canvas, and the views beside it. |
| tests/ | These test the rules that span several files, and are named for them. Any other test is beside its code. |

The page and its tests number the patches from 1, while the code and the tests in rules/ count them
from 0. Claims, spec functions and the tests' plain models restate the code on purpose, so keep each
apart from the code that it checks.

The page uses Stet's look, icons, dialog, shortcuts, list_keys, tooltips and data_table. It leaves
out toasts, since the word for a step has to appear beside the walker, where the player is looking,
and a chore's prompt has to stay above the field until it's answered. It leaves out combobox, since
the seasons and their scores read best as a table, and extra/undo, since undoing a chore is one of
the season's own proved rules.
