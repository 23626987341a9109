# Frost, Sun and Footsteps

A small game about making *chuño*, the freeze-dried potato of the Andes. You circle a field of
potatoes for five days. Each night they freeze, and each morning the mountain's shadow draws back
across them. Tread each patch after it softens and before the next frost, and then sort the harvest
into sacks. A season takes about four minutes.

- **Step** with Space, or by tapping the field. A yellow badge says how many steps a patch wants.
  A step on any other patch does damage.
- **Turn** around with T, **rest** with R to hurry the sun, and **pause** with P. Slow makes the
  whole game gentler.
- Work downhill, since a quarter of each step's water runs into the patch below.

Each numbered season has its own field and weather, which are the same every time. The browser
remembers your season, your best scores and your settings. A reload starts the season again.

It's written in Stet, whose pages are experimental. It has been tried only in Chromium.

    stet run --watch    # serves it at http://127.0.0.1:8080
    stet test           # runs the tests, some of them in Chromium
    stet prove          # proves the claims
    stet release        # writes the site to site/dist

## The rules

1. **A step squeezes water only from thawed potatoes that have frozen before.** A light frost
   doesn't reach those over 60 grams. A step that gets nothing from a potato damages it.
2. **Each potato thaws by its size and the sun that it has had.** It needs two minutes of full sun
   for each gram. It gets none in a mountain's shadow or in rain, and less under cloud or haze.
3. **Every potato ends in exactly one sack,** the first of these that it fits. Water is measured
   against what the potato held when fresh, so rain or runoff can take it over 100%. The score is
   the average worth of a potato.

| Sack | Water | Damage | Worth |
|-|-|-|-|
| Fine | at most 15% | at most 12% | 100 |
| Good | at most 40% | at most 50% | 60 |
| Damp | any | at most 50% | 10 |
| Broken | any | any | 0 |

## The badges

A patch gets the first of these that fits any one of its fifteen potatoes. Loose water is what a
frost has freed from the cells, or rain or runoff has added, and it's all that a step can get at.

| Badge | It means | A step |
|-|-|-|
| Red cross, never frozen | At least one potato has never frozen. | bruises those |
| Blue snowflake, frozen | At least one is still frozen. The ring shows the thaw of the one that's furthest behind. | cracks those |
| Dark tick, wrung out | All have thawed, and at least one has no loose water left. | crushes those |
| Yellow number, soft | All have thawed and have loose water. The number is the steps until the first runs out. | harms none |

A step under a warning still squeezes any potato there that has water to give. So *wrung out* means
that another step would do harm, and not that the whole patch is dry. Nearly all of it may still
have loose water, and only a potato that has none dries four times as fast. Rain or runoff can turn
a wrung patch soft again.

## What's proved

These hold for every field, and for every call of the rules that returns.

- A press takes water from a potato exactly when it's daytime, and the potato is underfoot, has
  frozen, has thawed and has loose water. No sun, rain or step makes a potato count as having frozen.
- A potato is thawed exactly when it has frozen, and the sun that it has had since is enough for
  its weight. A frost that reaches it starts that count again, and each minute adds just the sun at
  its own place. So a larger potato never thaws before a smaller one that has had as much sun.
- A step wets only the patch below, and harms only potatoes underfoot that had nothing to give. The
  crop loses just what was squeezed out, less what soaked back in.
- A step on a patch that's called soft harms no potato. Time alone harms none either.
- No step, minute or night adds, loses or swaps a potato, and what's sorted is the field as it was
  left. Once it's all gathered, each potato is in the sack that the table gives, and in no other.
- Being drier or less damaged never puts a potato in a sack that's worth less.

## What's only tested

- Where the shadows fall, which way is downhill, and how much water a frost loosens, a step squeezes,
  the patch below takes up and the sun dries.
- That a day passes each of its minutes once at any frame rate, that a frost comes between days, and
  that a season comes to an end.
- The score, and that careful play beats late or heavy treading.
- All that the page shows and does. Its tests play whole seasons with keys, a mouse and a finger, and
  read back the figures, the badges, the shadows, the ice, the runoff and the heights of the sacks.

The rest of the picture has only been looked at. Nobody has listened to the sound, and the tests
check only that it doesn't stop the game.

## The code

In site/src, rules/ has the game itself, with no vars or views. game.stet holds the season in
progress, scene/ draws it on the canvas, and panel/ has the views beside it.

The page uses Stet's look, icons, dialog, shortcuts, tooltips and data_table. It leaves out toasts,
since the word for a step has to appear beside the walker, where the player is looking.
