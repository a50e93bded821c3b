# Opening Above the Water

This page is a game of high diving. Once the diver leaves the ledge, she has all the spin that she'll
ever get, and you choose how fast to spend it by tucking, twisting and stretching her. The page names
the dive that you did, judges it, draws its splash, and prints the fall as a strip of poses to save.

It's written in Stet, whose pages are experimental, and it has only been tried in Chromium.

    stet run --watch    # serves it at http://127.0.0.1:8080
    stet test           # runs the tests, some of them in Chromium
    stet prove          # proves the claims

## Your first dive

None of these steps has to be timed.

1. Open the page and press "Practice". She's on the Harbor Platform, with the Forward takeoff.
2. Set "Spin" to 8. Hold ↓, press "Jump", and keep holding it until she's in the water. She stays
   tucked all the way, so it's "Forward 4 Somersaults" and "Cannonball! · 0 marks".
3. The coach says "Let go at 1.55 s (2.9 m) for Forward 3½ Somersaults, 30 marks." Drag "Moment" to
   the yellow mark above it, where it catches at 1.550 s.
4. Press "Dive on from here", and leave the mouse and the keys alone. She opens, and it's "Forward 3½
   Somersaults" and "A rip entry · 30 marks".
5. To dive for points, press "Ledges" and "Start a contest". Choose Inward at spin 4, press "Jump",
   and leave her alone. It's an "Inward Dive", and 30 marks × 1.7 earns 51.00 points.

## Steering

Choose one of five ledges, a takeoff and a spin. Then press "Jump", or press on the dial round her.

| To | With a mouse or a finger | With the keys |
|-|-|-|
| Tuck, and spin faster | Pull in to her | Hold ↓ |
| Twist | Pull out to either side | Hold ← or → |
| Twist fully, folded as tightly as that allows | Pull level with her, 0.65 of the way to the rim | Hold ↓ with ← or → |
| Stretch for the entry | Pull out to the top or bottom, or lift your finger | Let go |

The needle shows where her head would point at the water if she opened now, so open as it meets a
yellow mark. If you open early, fold a little to nudge it on, since she can never slow below a
stretch. The dial lights "stretch" only for a full one. When you stop twisting, she squares up to the
nearest half twist if there's time.

A fall plays at 0.36 of real speed, and waits while the tab is hidden. It ends as her center comes
within a meter of the water. Every time that the page shows is the fall's own.

- A mouse that's steering her is followed all over the window. A lifted pen goes on steering, as a
  mouse does.
- With several fingers down, she obeys the one that moved last, and opens when all are lifted.
- Once an arrow has been held in a dive, the mouse needs a press on the picture to take over. Each
  jump, and each diving on, starts afresh.
- ← and → move the sliders. ↑ and ↓ don't, so ↓ can be held ready for a tuck.

## Names and scores

**A name** is a takeoff, with the half somersaults and half twists that she made, each counted to the
nearest. A twist one way undoes a twist the other way, and her shapes make no difference. With no
half somersault it's a jump, which is named Forward or Back by the way that she faced, though she
still leaves and turns by the chosen takeoff.

**Five judges** mark her entry, and the middle three marks count. She may enter head first or feet
first. A flat entry or a cannonball is called neither, and just gives its angle.

**A contest** is five dives from one ledge, and each scores its marks times its difficulty. The total
wins bronze, silver and gold at 40%, 70% and 100% of the ledge's score for gold. A reload ends a
contest.

**A repeat** of a name in one contest scores nothing, even if the first try was a flop. The page warns
of one while she's still in the air.

**The call** is the dive that "Watch the coach" shows from that ledge. If your fifth dive has its name,
whatever the spin or the steering, 2.0 is added to the difficulty, as in "30 marks × (3.1 + 2.0)". The
points, the total, the medal and the ledge's record include that bonus, but the difficulty in the
result and in the dive book doesn't. Passing up the call costs nothing. If you do it earlier, it would
be a repeat as the fifth, so the page crosses it out and says why.

The sheet's fifth line gives the call until that dive is scored. On the ledge for that dive the picture
gives it too, with the coach's spin, though you still set the takeoff and the spin. In the air, "Open
now for +2.0" shows whenever opening would earn it.

## Practice

Practice has as many dives as you like, with no points, repeats, medals or call, and you can leave it
in midair.

- **The pace** starts at the usual one, which contests and "Watch the coach" always use. Before a dive
  you can choose half of it or a quarter. That slows only the fall, and not her crouch, her hang or
  the splash.
- **You can look back** once she has landed. "Moment" reaches every millisecond, one for each ← or →,
  and its far end shows the result again. Choosing a pose on the strip, by a press or by Tab and
  Enter, goes to its moment.
- **"Dive on from here"** keeps the fall up to that moment, with its takeoff and spin. She hangs still
  for a second, and then you steer. The result is that of the whole new fall.
- **The coach advises** on each of your dives, by trying to let go at every hundredth of a second. Her
  tries copy your steering until it last asked for anything but a stretch, and tuck beyond that. She
  picks the best-marked try with your dive's name. If none of those reaches 22½ marks, she also weighs
  those with the same twists and a half somersault more or fewer, so a Forward Jump can become a
  Reverse Dive. The earliest wins a tie. If her pick beats your marks, she says when to let go, and a
  drag of "Moment" catches on a mark there. If her tuck begins after the takeoff, she gives that
  millisecond too.
- **"Show me"** flies her pick in place of your fall, and you can look through it. She gives no advice
  on it, but once you dive on from it, her steering up to there counts as yours.

## The dive book

After each dive of a contest, the browser saves your best marks for that dive, and the ledge's record
if the contest is over. It keeps what other tabs have saved. Old entries stand, such as a record from
before there was a call, or a Reverse or Inward Jump.

- If storage is full, the page says so, once. What was refused is saved with that tab's next contest
  dive for which there's room, but is lost if the tab is closed or reloaded first.
- A book can't be read if it's cut short or has an impossible number, such as a count above 44. The
  page says so, and the next contest dive sets it aside as "dive-book.unread" and begins a new one.
  Some damage goes unnoticed: a book whose list of dives is misnamed reads as having none.
- A browser that's killed may lose its last minute, and two tabs that save within a few milliseconds
  may lose one of the two changes.

## Scrolling and layout

Choosing a ledge or a moment scrolls the picture into sight, and so does every button on it or in the
bar under it, apart from "Start a contest". A press on the dial never scrolls. Your landing, or any in
practice, scrolls the result into sight.

While she's on the ledge, a touch on the dial jumps and steers in one movement, and a swipe from
anywhere else on the picture scrolls the page. Once she has jumped or hangs, a finger anywhere on the
picture steers her and never scrolls.

In practice, the slider and the advice are in that bar, which comes into sight with the picture. The
advice stays up while you look back, and the result gives the sum of its marks. The medal and "New
contest" appear once the last dive's marks are up. On a phone held sideways the result is in the sky
beside her entry, and in a low picture the call is at the top left, clear of the dial's words.

## What's proved, and what's only tested

The proofs hold for every ledge, takeoff, spin and steering, for the player and the coach alike. None
says what's drawn or what the browser saves. They rule out a panic only in playing or winding back a
fall, in adding up its marks, and in using a book.

**Changing shape never changes her angular momentum.** It's proved that in every millisecond, how far
she somersaults times her inertia is the momentum that she left with, and that any rounding is carried
on. Her twist is proved to fit that momentum, as a spinning top's does, to within 0.0014° in each
millisecond, so the longest fall can lose about 3°. It's also proved that she reaches for the fold and
any twist that's asked for, has less inertia when tighter, never somersaults slower than in a stretch,
only twists the way that she's tilted, and never turns or twists without spin. The sizes of the
inertias and the momentum, how fast she changes shape, squaring up and the needle are only tested.

**Changing shape never changes the path of her center.** It's proved that two divers from one ledge are
always in the same place, within a millimeter of where gravity puts them, and land together. Playing on
is proved to reach the time that's asked for, or the water. That she's drawn on that path, and turned
as she's counted, is only tested. From far away the poses are enlarged, and the path is lifted to match.

**The strip is the whole of one continuous fall.** It's proved that a fall is an unbroken run of
milliseconds, none of which is changed afterward, and that its twelve poses are evenly spaced moments
of it, from the takeoff to the entry. That the stage, the strip and the saved file show those poses in
order, and that no fall is swapped for another in midair, is only tested.

**Slowing a fall or winding it back doesn't change it.** It's proved that the same ledge, takeoff, spin
and steering give the same flight, poses and opening, however they're played. Winding back is proved to
make a new fall, just as she was at that moment, and playing on only adds to its steering. That the
page shows that moment, hangs and dives on from it is only tested.

**The keys never ask for a shape that the pointer can't.** That's proved, but which shape either asks
for, what the dial lights, and that the page steers her by it are only tested. So is that she obeys
only what you're steering with, against a plain model.

**The name comes from counted half somersaults and half twists.** It's proved that each count is within
a quarter turn of how far she has turned and never above 44, and that anything but a jump is named for
its takeoff. Two jumps are proved to share a name just if they face the same way and have the same
twists. That the words and the dive number say those counts, and that no two dives share them, is
tested for every name.

**The middle three of five marks count.** That's proved, and so is that the judges see her real fold,
and her lean and skew to within a degree. It's also proved that a perfect entry gets tens, that one
within 5° of flat gets zeros, and that one that's no better in lean, skew or fold never gets a higher
mark or sum. What each judge takes off in between, the verdict and the splash are only tested.

**A repeat never earns its difficulty twice, and only the fifth dive can earn the call.** It's proved
that a contest has at most five rounds, none of which is changed or taken back, that its points, bonus
and medal are as "Names and scores" says, and that its total is the sum of its points. It's also proved
that the call is the coach's dive and never changes, that a bonus that's offered is paid, and that
another half somersault or half twist always adds difficulty. The figures for difficulty, each ledge's
called dive and spin, and how the page shows all this are only tested.

**Practice never changes the book, and no contest's dive is slowed or wound back.** The compiler checks
that only `compete` in game.stet can record a round or write in the book. It's proved, by Stet's
experimental model of a page, that a round is recorded only after a playback at the usual pace has
ended. It's only tested that playback keeps its pace and reaches the water, that practice and the
coach's dives are never scored, that only practice looks back, and that each dive is scored once, with
the name and marks of the fall on the stage.

**The dive book never loses a dive or lowers a best.** That's proved of the book in the page's memory.
Noting a dive is proved to list it once, with no marks but those that it earned, and to set a record
only for a finished contest's ledge. Merging two books is proved to keep the dives of both with the
better marks and records, and to make up no marks. The compiler checks that only `note_latest` in
dive_book.stet writes to storage. That it saves after each dive, keeps other tabs' dives and copes with
full storage, and that a book reads back as it was saved, is only tested.

**No saved book crashes the page.** It's proved that once a book has been read, nothing panics in
working out its lines, records and medals, or in noting a dive. Which books are refused as they're
read, and that the page draws the rest, is only tested.

**The coach's advice is true.** It's proved that following it to the millisecond gives her pick, which
beats your marks, and that she adds a tuck just if you had stopped steering before her moment, from the
very millisecond when you did. Her tries and her way of choosing are proved to be as "Practice" says,
and if a try does your dive for more marks, her advice is at least as good. That her tries go on to the
water, and that she advises the very one that she chose, is only tested against a plain model. Her
words, her mark, "Show me", and that the advice is for the fall on the stage are only tested too.

The rest of the controls, the drawings and the layout are only tested, with emulated touches and no
pen. The sound is only tested not to break a dive, and nobody has listened to it.

## The code

In site/src, rules/ has the physics, naming, scoring and advice, with no vars or views, and art/ has
the drawings. Five files hold the state, and the rest are views.

| File | What it knows |
|-|-|
| mode.stet | Whether the player is choosing a ledge, competing or practicing |
| game.stet | The takeoff and the spin, and how a contest, practice or a dive begins |
| practice.stet | The pace, and the coach's lesson |
| playback.stet | The fall on the stage, and whether the player is watching, aiming or steering |
| controls.stet | What the pointer and the keys ask for |

The coach makes ten tries at a time while the splash plays, so that the page can go on in between. The
longest fall's 341 tries take about 0.2 s in all. The page tests share their steps in helpers.tests.

The page uses Stet's look, icons and dialogs, and extra/data_table for the dive book. It leaves out
widgets/shortcuts, since steering needs keys that are held and not commands. The score sheet is a
list and not a data table, since it's five numbered slots that start blank and never change order.
"Moment" is the browser's own slider, since widgets/range_slider has two thumbs. The strip's poses
are plain buttons, without widgets/list_keys, since the arrows are for steering and for the slider.
Diving on leaves out extra/undo, since it goes back to any millisecond and has nothing to redo.
