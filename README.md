# Opening Above the Water

Tuck, twist and unfold a high diver in one continuous fall. The page names the dive that you did,
judges it, draws its splash, and prints the fall as a strip of frozen poses that you can save.

It's written in Stet, whose pages are experimental, and it has only been tried in Chromium.

    stet run --watch    # serves it at http://127.0.0.1:8080
    stet test           # runs the tests, some of them in Chromium
    stet prove          # proves the claims

## How to dive

Choose one of five ledges and start a contest. Set the takeoff and the spin, and press on her to jump.

| To | With a mouse or a finger | With the keys |
|-|-|-|
| Tuck, and spin faster | Pull in to her | Hold ↓ |
| Twist | Pull out to either side | Hold ← or → |
| Stretch for the entry | Pull out to the top or bottom, or lift your finger | Let go |

The needle shows where her head would point at the water if she opened now, so open as it meets a
yellow mark. If you open early, fold a little to nudge it on. She can never slow below a stretch.

## The rules, and how each is checked

**Changing shape never changes her angular momentum.**
- Proved: in every millisecond, how far she somersaults times the inertia of her shape is the
  momentum that she left with, and what's lost to rounding is carried into the next. A tighter shape
  has less inertia. A diver who leaves with no spin never turns or twists.
- Only tested: that the rate of a twist fits the same momentum, as it does for a spinning top.

**Changing shape never changes the path of her center.**
- Proved: two divers who leave together are in the same place at every moment, and land together,
  whatever shapes they make.
- Only tested: that the path is the one that gravity gives, and that she's drawn with her center of
  mass on it. From far away the poses are enlarged, and the whole path is lifted to match.

**The name comes from counted half somersaults and half twists.**
- Proved: each count is within a quarter turn of what she really did, and the takeoff is the one that
  she used.
- Only tested: the words and the dive numbers, and that no two dives share them.

**A repeat in one contest never earns its difficulty twice.**
- Proved: a contest has at most five rounds. A name's first round earns its difficulty, and any later
  one earns none and leaves the total as it was.
- Only tested: the difficulty itself, the points and the medals, and that the page records each of
  the player's dives once and the coach's never.

It's also proved that a perfect entry gets a ten from every judge, that one within 5° of flat gets
zeros, and that no judge marks a worse entry higher. The proofs cover calls that return. The
controls, the drawings and the dive book are only tested. The sound is only tested not to break a
dive, and nobody has listened to it.

## What the brief left open

- A name is a takeoff and the two counts. The same counts from another takeoff are another dive, and
  the shapes on the way make no difference. A twist one way undoes a twist the other way.
- A dive scores the middle three of five marks, times its difficulty. So a repeat scores nothing,
  even if the first try was a flop. The page warns of one while she's still in the air.
- When you stop twisting, she squares up to the nearest half twist by herself, if there's time.
- She may enter head first or feet first. Every fall ends with her center a meter above the water.
- The fall plays at 0.36 of real speed, and waits while the tab is hidden.
- The browser keeps the dive book and the best contest from each ledge. A reload ends a contest.

## The code

In site/src, rules/ has the physics, naming and scoring, with no vars or views, and art/ has the
drawings. The state is in game.stet, playback.stet and controls.stet, and the other files are views.

It uses Stet's look, icons and dialogs, and extra/data_table for the dive book. It leaves out
widgets/shortcuts, since steering needs keys that are held and not commands. The score sheet is a
list and not a data table, since it's five numbered slots that start blank and never change order.
