# Frost, Sun and Footsteps

A small game about making *chuño*, the freeze-dried potato of the Andes. You circle a field of
potatoes for five days. Each night they freeze, and each morning the mountain's shadow draws back
across them. Tread each patch after it softens and before the next frost, and then sort the harvest
into sacks. A season takes about four minutes.

- **Step** with Space, or by tapping the field. A yellow badge says how many steps a patch wants.
  A step on any other patch does damage, unless it's nearly soft or a cloth is covering it. A finger
  on the Step or Gather button acts as it lifts, and not at all if it scrolled the panel. A mouse, a
  key and a tap on the field act as they go down.
- **Turn** around with T, **rest** with R to hurry the sun, and **pause** with P. Slow makes the
  whole game gentler.
- Work downhill, since a quarter of each step's water runs into the patch below.
- **Each night has time for two chores:** swap two patches, dig a ditch, or lay out a cloth.

Each numbered season has its own field and weather, which are the same every time. Help gives this
season's forecast in words, for all five days.

It's written in Stet, whose pages are experimental. It has been tried only in Chromium.

    stet run --watch    # serves it at http://127.0.0.1:8080
    stet test           # runs the tests, some of them in Chromium
    stet prove          # proves the claims
    stet release        # writes the site to site/dist

## The rules

1. **A step squeezes water only from thawed potatoes that have frozen before.** A light frost
   doesn't reach those over 60 grams. A step that gets nothing from a potato damages it, up to 100%,
   unless its press was forgiven.
2. **Each potato thaws by its size and the sun that it has had.** It needs two minutes of full sun
   for each gram. It gets none in a mountain's shadow or in rain, and less under cloud or haze.
3. **Every potato ends in exactly one sack,** the first of these that it fits. Water is measured
   against what the potato held when fresh, so rain or runoff can take it over 100%. The score is
   the average worth of a potato.

| Sack | Water | Damage | Worth |
|-|-|-|-|
| Fine | at most 15% | at most 12% | 100 |
| Good | at most 40% | at most 50% | 60 |
| Damp | any | at most 50% | 10 |
| Broken | any | any | 0 |

## The nights

Patches are numbered 1 to 12, clockwise from the top, and at night each bed shows its number. (The
code counts them from 0.) Each night, and once all is gathered, a table gives every patch's size,
water and damage, and the sacks that its potatoes would go to. Water and damage are rounded up.

Each night, the first included, has time for two chores. Unused ones are lost.

| Chore | What it does | It's refused |
|-|-|-|
| Swap | Each potato of two patches trades places with the one at the same place in the other. It takes its weight, water, damage and thaw along, and then gets the sun and runoff of its new place. | for a patch with itself |
| Ditch | For the rest of the season, that patch's steps wet no other. They squeeze as much, and it still gets runoff from above. | below 6 or 7, or where there's one already |
| Cloth | It covers a patch and its two neighbors for just the hour of rain. No rain reaches them, though runoff does, and a press on them does nothing at all. | unless the shower is tomorrow, or if it would cover nothing new |

- Ditches and cloths belong to the ground, so a swap doesn't move them. A ditch replaces its arrow.
  A cloth lies rolled beside its beds while it's dry, and is taken in at sunset.
- Choose a chore, and then pick its patches, on the field or from the numbered buttons. Tab and the
  arrow keys move among those. Escape, the chore's own button or beginning the day drops a
  half-picked chore. Like Begin, the chores wait until it's dark.
- A chore that's refused costs nothing, and the page says why, above the field.
- Until the day begins, Undo takes back that night's chores, the latest first, with their time.
- A chore is work to lose, even on the first night, so Restart asks first.

## Seasons, and what's kept

The browser remembers your best scores, your settings and the furthest season that you've reached.
Nothing that you do in any tab lowers a best score or the furthest season. A browser has no lock on
its storage, though, so of two tabs that save within a few milliseconds one may lose its save, and a
browser that's killed can lose its last minute of saves. If storage is full, the page says so. Once
it's dismissed, that notice may stay away until saving has worked again.

While the tab stays open, each later sunset tries again to save any score that couldn't be saved,
with the season that it reached, and any setting too. A better score or a further season from
another tab stays, and so does a setting that only the other tab changed.

**A season survives a reload.**
- Each sunset keeps the season. The page then opens on that night, with the crop and the day's
  report as they were, or after day 5 at the start of the sorting. It goes on exactly as it would
  have from that sunset, with the swaps and ditches of its earlier nights. Play since then is lost,
  and that includes tonight's chores, whose time comes back.
- Only one season is kept, that of the latest sunset in any tab. Finishing it, restarting it or
  choosing another drops it, unless another tab has kept one since.
- With none kept, the page opens on the first night of the furthest season.
- A kept season that can't be read is dropped, and the scores, settings and furthest season stay.

However a season starts, Begin is in view and has the focus, with the panel at its top.

**You can choose a season,** from 1 to the furthest, and see its best score first.
- Finishing a season reaches the next one, without pressing Next season. That goes for any season
  that has a best score. After 9,999, Next season goes to 1, and the furthest stays 9,999.
- Opening the choice pauses the game. Choosing starts that season afresh, and first asks, as
  Restart does, if there's work to lose. A list of more than ten seasons has a search box.

## The badges

A patch has fifteen potatoes, and gets the first of these badges that fits. Loose water is what a
frost has freed from the cells, or rain or runoff has added, and it's all that a step can get at.

| Badge | It means | A step |
|-|-|-|
| Purple umbrella, covered | It's raining, and the patch is under a cloth. | does nothing |
| Red cross, never frozen | At least one potato has never frozen. | bruises those |
| Snowflake on pale green, nearly soft | It's daytime, at least one is still frozen, and the ring is at least 90% full. | is forgiven |
| Blue snowflake, frozen | At least one is still frozen. The ring shows the thaw of the one that's furthest behind. | cracks those |
| Dark tick, wrung out | All have thawed, and at least one has no loose water left. | crushes those |
| Yellow number, soft | All have thawed and have loose water. The number is the steps until the first runs out. | harms none |

A step under a warning still squeezes any potato there that has water to give. So *wrung out* means
that another step would do harm, and not that the whole patch is dry. Nearly all of it may still
have loose water, and only a potato that has none dries four times as fast. Rain or runoff can turn
a wrung patch soft again.

## A press that comes a moment early

A press on a nearly soft patch is forgiven. It ends a rest, and she stands with her foot raised
while the day goes on. She brings it down in the minute that the snowflake goes, or when the clock
reads 20 minutes later than it did at the press, if that's sooner.

- That's a good step, with the usual runoff, and she then lingers as after any other. It harms no
  potato and is no misstep. Its milliliters float up, even if it leaves the patch wrung out.
- **A potato that's still frozen after the 20 minutes gives no water.** The ticket says that the
  step treads out the patch's water, but rule 1 comes first, so only the thawed ones give theirs.
  The frozen ones are left as they are, and so is any that has no loose water.
- So "Press now." promises no harm, but not water. The step may give 0 ml, or wring out a patch
  around a frozen potato.
- While her foot is raised, further presses and Rest do nothing, and aren't saved up. Turn changes
  the way that she'll walk on, and Pause holds the step along with the clock.
- If the sun sets or a cloth covers the patch, the step is dropped, even in the minute that it's
  due, and she walks on at once.

Two things must always hold:
- A forgiven press gives one step at most, on the patch that was pressed, and never harms a potato
  or counts as a misstep.
- A season with no press on a nearly soft patch plays just as it did before presses were forgiven.

## Keys, and stray presses

A double press on a button that begins, goes on or starts a season never treads, gathers or skips a
night, by key, mouse or finger.

- When Enter or Space begins a day, goes on from a pause or starts a season, further presses of that
  key in the next half second do nothing, and aren't saved up. Other keys act as usual, and two
  quick presses while she's treading are two steps.
- From sunset until it's dark, Space does nothing outside a dialog, wherever the focus is. After
  dark, and while the game is paused, it presses the button that has the focus.
- By day, Space is a step whichever button has the focus. Enter presses the button.
- Each finger that lands on the field by day is a press, even in a pinch.

## Small windows

In any window that's wider than it's tall, down to 320x256, the field gets at least two fifths of
the window, with all twelve badges in view. Begin, and then Step, shows beside it without scrolling.
The rest of the panel may scroll, but never sideways. On a field that's under 244 pixels wide, the
badges and words shrink with the picture, so that they don't overlap.

## What's proved

These hold in every season, however it's played. They're proved of the game's rules and of a little
of its drawing. The page around them, with its controls, panel and storage, is only tested.

**Treading**
- By day a press is a step at once, unless the patch is covered or nearly soft, or her foot is
  raised. On a covered patch, or with her foot raised, it changes nothing.
- A step takes water from a potato exactly when the potato is underfoot, has frozen, has thawed and
  has loose water. That goes for a forgiven step too.
- A step that isn't forgiven damages exactly the potatoes underfoot that give nothing, unless their
  damage is already 100%. It counts as a misstep exactly when there's a potato that gave nothing.
  Nothing else changes a potato's damage.
- A step wets only the next patch down, whose potatoes share a quarter of its water by weight, each
  to within a milligram unless it's sodden. Above a ditch it wets nothing. The crop loses just what
  was squeezed out, less what soaked back in, and no other patch changes.

**Forgiving**
- A press on a nearly soft patch raises her foot, and nothing else does. That ends a rest, and
  changes neither the crop nor the report. Until her foot comes down, she stays on that patch and
  doesn't rest.
- The step lands in the minute that the snowflake goes, or after 20 minutes if that's sooner. It's
  dropped if the sun has set or a cloth has covered the patch by then.
- A forgiven press gives one step at most, on the patch where it was made. Its water goes in that
  day's report. It never harms a potato or counts as a misstep.

**Frost and sun**
- A season starts with a fresh crop and its first frost. After that, only the frost that was
  forecast for a new night freezes a potato. A light one reaches those of up to 60 grams, and a
  hard one reaches them all.
- A potato is thawed exactly when it has frozen, and the sun that it has had since is enough for
  its weight. So a larger potato never thaws before a smaller one that has had as much sun.
- Each minute on the clock gives each potato the sun of that minute, at its own place, under that
  day's sky. That's none behind a mountain or in rain, three tenths under a cloud, seven tenths in
  haze, and otherwise all of it.
- Between steps, only the weather changes a potato's water. The sun dries it once it has thawed,
  four times as fast if none is loose and twice as fast in wind, rounded down to a milligram each
  minute. A shower wets it from 12:30 to 13:30, unless its patch has a cloth.
- The clock counts all the time that the page gives it, eight times over during a rest. Sunset
  brings the next night, or after the fifth day the sorting.

**Chores**
- A chore is done exactly when it's night, fewer than two have been done that night, and the table
  of chores doesn't refuse it. One that's refused changes nothing.
- No chore, and no undoing of one, adds or loses a potato, or changes its weight, water, damage or
  thaw. Undoing a chore leaves the season exactly as it was before it.
- A swap trades all the potatoes of those two patches, one for one, and moves no others. That each
  lands at the same place in the same row is only tested.
- Only its own chore, or undoing, adds or removes a ditch. The same goes for a cloth, until sunset
  takes it in. A cloth covers its patch and both neighbors, from 12:30 to 13:30 only.
- The water, damage and sacks that are worked out for a patch are those of its own potatoes, with
  water and damage rounded up. Its size is only tested.

**Badges**
- A patch counts as covered, never frozen, nearly soft, frozen, wrung out or soft just as the table
  of badges says. The color and symbol that each gets aren't proved.
- A step on a soft patch harms no potato and takes one off its number, and the last step leaves it
  wrung out.
- A step on a patch that's frozen, never frozen or wrung out harms at least one potato, unless it's
  forgiven, or those that it would harm are at 100% already.
- The number that's written on a badge is that of its own patch, in the season that's being drawn.
  Until the sorting, the shadows on the ground are worked out from that season's own time and sky.

**Sorting**
- Neither a step nor the weather adds, loses or moves a potato, and what's sorted is the field as it
  was left. A press then gathers the patch underfoot, and no other. Once it's all gathered, each
  potato is in the sack that the table gives, and in no other.
- Being drier or less damaged never puts a potato in a sack that's worth less.
- The score is the average worth of a potato, rounded down, and is from 0 to 100.

**Keeping**
- Every sunset makes a save that opens as that very season again, with every potato, swap and ditch,
  each day's report and the walker as they were.
- A save opens only if it has that season's own potatoes, by weight and place, and only ditches that
  are allowed. Nothing checks that its water and damage came from real play.
- Recording a season's score reaches the next season, up to 9,999, and keeps the better of the old
  score and the new. No score or setting that's recorded lowers a best score or the furthest season.
  When several are recorded at once, each score or a better one is then there, with the season that
  it reached. Remembering which are unsaved, and trying them again, is only tested.

**Words on the canvas**
- Each sack has its own grade's name, which is drawn over the walker and the sacks. Each bed has its
  own number, and by day the dial has the season's own time.
- A step's floating word is made from that step. Which word it gets, and how a time is written, are
  only tested.

### Where the proofs stop

- Nothing proves that a key, click or tap reaches the rules, that the page gives the clock the right
  time, or that the panel shows the right figures.
- Nothing proves that the browser stores a save or a score. Full storage, or two tabs that save at
  once, can lose one.
- The proofs about the canvas say what's sent to be drawn, and not where or whether it shows. They
  also assume that Stet's experimental pages behave as documented.
- The shapes of the shadows, and the patch that the walker is on, are taken on trust.
- Nothing proves that the game never stops with an error. Indexes and arithmetic that the compiler
  couldn't prove safe are checked as it runs.

## What's only tested

- Where the shadows fall, how the crop is laid out, which weather a season gets, and how the walker
  moves.
- How much water a step squeezes, and how much damage a misstep does.
- That a season with no press on a nearly soft patch plays just as it used to. Four seasons of
  random play are compared with what the older rules gave.
- That she lingers after a forgiven step and walks on after a dropped one, and what Turn and Pause
  do meanwhile. Random seasons of early presses are compared with a plain model. No season that was
  tried has a nearly soft patch at sunset, so the test of that sets the clock by hand.
- That a season comes to an end, and that careful play beats late or heavy treading.
- That frames, keys, a mouse and a finger reach the rules. The page's tests play whole seasons.
- That a double press acts once, on each button that begins, goes on or starts a season, by Enter,
  Space, a mouse and a finger. That Space does nothing between sunset and dark.
- That no swipe on the panel treads or gathers. A touch that stops a gliding panel takes no step
  either, which has only been tried by hand. A pen is treated as a finger, and hasn't been tried.
- That the page stores each sunset, score and setting, opens on the right season, and drops a kept
  one just when the rules say, with two tabs too. That an older tab loses no season or score.
  Stories of full storage, settings and another tab's saves are drawn at random, and what's stored
  is compared with what would have been if there had always been room.
- Picking chores by mouse, finger and keys, which reason a refusal gives, and that the chores fit a
  phone. Random nights of chores, undoing and reloads are compared with a plain model.
- That a season which was kept before there were chores still opens, from a save that the older
  page wrote.
- That Begin is in view, with the focus, however a season starts.
- Choosing a season, the forecast in Help, and that the end of a season fits a phone.
- That the field, its badges and the button to go on with fit some fifty wide windows, from 320x256
  up. The browser's zoom itself hasn't been tried, only windows of the sizes that it gives.
- What the page shows. Its tests read back the panel's figures, and from the canvas the badges'
  colors, numbers and rings, the edges of the mountains' shadows, a cloud's shadow, the dark of a
  shower, the ice, the arrows, the runoff, the ditches, the cloths, her raised foot and the heights
  of the sacks. They tell the dial's time, the floating word, the beds' numbers and the sacks' names
  and numbers by the loops and tails of their letters.

The rest of the picture has only been looked at. Nobody has listened to the sound, and the tests
check only that it doesn't stop the game.

## The code

In site/src, rules/ has the game itself, with no vars or views. game.stet holds the season in
progress, and picking.stet the chore that's half picked. scene/ draws them on the canvas, and panel/
has the views beside it. kept.stet stores the last sunset, and saved.stet the scores and settings.
keys.stet has the shortcuts, and strays.stet stops the presses that mustn't reach them or a button.

The page uses Stet's look, icons, dialog, shortcuts, list_keys, tooltips and data_table. It leaves
out toasts, since the word for a step has to appear beside the walker, where the player is looking,
and a chore's prompt has to stay above the field until it's answered. It leaves out combobox, since
the seasons and their scores read best as a table, and extra/undo, since undoing a chore is one of
the season's own proved rules.
