# Opening Above the Water

Tuck, twist and unfold a high diver in one continuous fall. The page names the dive that you did,
judges it, draws its splash, and prints the fall as a strip of frozen poses that you can save.

It's written in Stet, whose pages are experimental, and it has only been tried in Chromium.

    stet run --watch    # serves it at http://127.0.0.1:8080
    stet test           # runs the tests, some of them in Chromium
    stet prove          # proves the claims

## How to dive

Choose one of five ledges, and practice or start a contest. Set the takeoff and the spin, and press on
her to jump. ← and → move the Spin slider. ↑ and ↓ don't, so ↓ can be held ready for a tuck.

| To | With a mouse or a finger | With the keys |
|-|-|-|
| Tuck, and spin faster | Pull in to her | Hold ↓ |
| Twist | Pull out to either side | Hold ← or → |
| Twist fully, folded as tightly as that allows | Pull level with her, 0.65 of the way to the rim | Hold ↓ with ← or → |
| Stretch for the entry | Pull out to the top or bottom, or lift your finger | Let go |

The needle shows where her head would point at the water if she opened now, so open as it meets a
yellow mark. If you open early, fold a little to nudge it on. She can never slow below a stretch.
"stretch" is lit on the dial only for a full stretch.

A mouse that's steering her is followed all over the window. With several fingers down, she obeys
the one that moved last, and opens when they've all been lifted. A lifted pen goes on steering, as a
mouse does.

Once an arrow key has been held in a dive, merely moving the mouse does nothing for the rest of it,
but a press on the picture still takes over. Each new dive, and each diving on, starts afresh.

While she waits on the ledge, a touch on the dial jumps and steers in one movement, and a swipe that
begins anywhere else on the picture scrolls the page. Once she has jumped, or hangs for diving on, a
finger anywhere on the picture steers her and never scrolls.

## The coach's call

Each ledge has a called dive, which is the one that "Watch the coach" shows there. If a contest's fifth
dive has that name, 2.0 is added to its difficulty before that's multiplied by its marks, whatever the
spin or the steering. Passing up the call costs nothing.

- The score sheet's fifth line gives the call until that dive is scored. On the ledge for the fifth
  dive the picture gives it too, with the coach's spin. You still choose the takeoff and the spin.
- In that fall, "Open now for +2.0" shows whenever opening would give the called dive.
- The sheet shows the working, as in "30 marks × (3.1 + 2.0)". The points, the total, the medal and
  the ledge's record include the bonus. The difficulty in the result and in the dive book doesn't.
- **Save it for last.** A repeat scores nothing, so if the called dive was one of the first four, it
  can't earn the bonus as the fifth. The sheet and the picture then cross the call out, and say why.

## Practice

"Practice" gives you as many dives as you like, with no points, repeats, medals or call.

- **Pace.** Before any dive, choose the usual pace, half of it or a quarter. Practice starts at the
  usual pace, which contests and "Watch the coach" always use. Every time shown is the fall's own.
- **Looking back.** Once she has landed, the "Moment" slider reaches every millisecond of her fall,
  and choosing a pose on the strip goes to its moment. The far end shows the result again. ← and →
  move the slider by a millisecond, and Tab and Enter choose a pose.
- **Diving on.** "Dive on from here" keeps the fall up to that moment, with its takeoff and spin. She
  hangs still for a second, and then you steer. The result is that of the whole new fall.
- **Advice.** After each of your dives, the coach tries letting go at every hundredth of a second.
  Her tries copy your steering until it last asked for anything but a stretch, and tuck beyond that.
  She picks the best-marked try with your dive's name. If none of those reaches 22½ marks, she also
  weighs those with the same twists and a half somersault more or fewer. The earliest wins a tie. If
  her pick beats your marks, she says when to let go, and the slider marks that moment. If her tuck
  begins after the takeoff, she gives that moment too, to the millisecond.
- **"Show me"** flies her pick in place of your fall. You can look through it, or dive on from it.

## The rules, and how each is checked

The proofs are about the rules that the page plays by, for the player and the coach alike. They hold
for every ledge, takeoff and spin, and for any steering. No proof says what's drawn, or what the
browser saves.

**Changing shape never changes her angular momentum.**
- Proved: in every millisecond, how far she somersaults times the inertia of her shape is the
  momentum that she left with, and what's lost to rounding is carried into the next.
- Proved: her twist fits that same momentum, as a spinning top's does, to within 0.0014° in each
  millisecond. That rounding isn't carried, so the longest fall can lose about 3° of twist.
- Proved: she reaches for the fold and any twist that's asked for, and a tighter shape has less
  inertia. She never somersaults slower than in a stretch, and only twists the way that she's
  tilted. A diver who leaves with no spin never turns or twists.
- Only tested: the sizes of the inertias and of each launch's momentum, how the pointer asks for a
  shape, that the page passes it on to her, how fast she changes shape, that she squares up, and
  that the needle's forecast is what she gets.

**The keys never ask for a shape that the pointer can't.**
- Proved: whichever of ↓, ← and → are held, pointing somewhere on the picture asks for the same shape.
- Only tested: which shape that is, and that the page steers her by it.

**She's steered only by what the player is steering with.**
- Only tested, against a plain model: which of the keys and the mouse she obeys after drawn runs of
  presses and moves, and that each dive starts afresh.
- Only tested: that a finger that's steering her never scrolls the page, that ↑ and ↓ change no
  setting, and that "stretch" is lit just for a full stretch. The touches are emulated in Chromium.

**Changing shape never changes the path of her center.**
- Proved: two divers who leave the same ledge are in the same place at every moment, and land
  together, whatever they do. That place is within a millimeter of where gravity puts her.
- Proved: playing a fall on always reaches the time that's asked for, or the water, without a panic.
- Only tested: that she's drawn with her center of mass on that path, and turned as she's counted.
  From far away the poses are enlarged, and the whole path is lifted to match.

**The strip is the whole of one continuous fall.**
- Proved: a fall is an unbroken run of milliseconds from the takeoff, and none is changed afterward.
  Once she has landed it has twelve poses. Each is that same fall at its own time, and they're
  evenly spaced from the takeoff to the entry.
  Winding back makes a new fall, which is held to all the same rules.
- Only tested: that the stage, the strip and the saved file show those poses, in order, and that
  the page doesn't swap one fall for another in midair.

**The name comes from counted half somersaults and half twists.**
- Proved: each count is within a quarter turn of how far she has turned. Twists to the left and to
  the right cancel out. No count can pass 44.
- Proved: a dive with at least a half somersault is named for the takeoff that she used. A jump, which
  has none, is Forward or Back, by the way that she faced. Two jumps share a name if they start
  facing the same way and have the same twists, and never otherwise.
- Only tested, though for every name up to that limit: that the words and the dive number say those
  counts, and that no two dives share them.

**The middle three of five marks count.**
- Proved: a dive is awarded the five judges' marks, less one lowest and one highest. The judges are
  given her real fold, and her real lean and skew to within a degree.
- Proved: a perfect entry gets a ten from every judge, and one within 5° of flat gets zeros. An entry
  that's no better in lean, skew or fold never gets a higher mark or a higher award.
- Only tested: what each judge takes off in between, the verdict's words and the splash.

**A repeat in one contest never earns its difficulty twice.**
- Proved: a contest has at most five rounds, and none is changed or taken back. A name's first round
  adds its marks times its difficulty and any bonus to the total, and any later one adds nothing. The
  total wins bronze, silver and gold at 40%, 70% and 100% of the ledge's score for gold.
- Proved: another half somersault or half twist always adds difficulty.
- Proved: a round is recorded only after a fall's playback has ended.
- Only tested: the difficulty's own figures, that playback takes her all the way to the water, that
  the coach's dives are never scored, and that each of the player's is scored once, with the name and
  marks of the fall on the stage. The page tests check that name and those marks after every event.

**Only a contest's fifth dive can earn the bonus, and only with the called name.**
- Proved: a contest's call has the name of the coach's dive from its ledge, and never changes. A round
  gets 2.0 if it's the fifth, has that name and isn't a repeat. No other round gets a bonus.
- Proved: the bonus that a contest offers for a name is the one that it then pays for that name.
- Only tested: which dive and spin each ledge calls, where the call is shown, that "Open now for +2.0"
  shows when opening would earn the bonus, and that practice shows no call.

**The total is always the sum of the points on the sheet.**
- Proved: the total is the sum of the rounds' points, and the bonus is part of its round's.
- Only tested: that the sheet, the result and the medal show those figures, and the sheet's working.

**The dive book never loses a dive or lowers a best.**
- Proved, of the book in the page's memory: no change drops a dive, or lowers a dive's best marks or a
  ledge's record. Noting a dive puts it in the book, once, and writes no marks but the ones that it
  earned. It sets a record only if it finishes a contest, and only for that contest's ledge.
- Proved: a book that takes in another then has the dives of both, with the better marks and the
  better record of the two, and no marks that neither had.
- Checked by the compiler: only `note_latest` in dive_book.stet can write to the browser's storage.
- Only tested: that `note_latest` keeps what other tabs have saved, that it's called after each of a
  contest's dives, and that a book reads back as it was saved.
- Only tested: if storage is full, the page says so, once. A refused dive or record is saved with that
  tab's next contest dive for which there's room, together with whatever other tabs have saved since.
- The browser can still lose dives. A refused one is lost if its tab is closed or reloaded first. If a
  book can't be read, the page says so, and the next dive in a contest sets it aside as
  "dive-book.unread" and begins a new one. A browser that's killed may lose its last minute, and two
  tabs that save within a few milliseconds may lose one of the two changes.

**No saved book crashes the page.**
- Proved: once a book has been read, nothing panics in working out its lines, a ledge's best score
  or its medal, or in noting another dive. Play never writes a count above 44.
- Only tested: that a book that's cut short or has an impossible number is refused as it's read, that
  a book of every possible dive isn't, and that the page draws what it has read.
- Some damage goes unnoticed. A book whose list of dives is misnamed reads as having none.

**Practice never changes the dive book or a record, and no contest's dive is slowed or wound back.**
- Checked by the compiler: only `compete` in game.stet can record a round or write in the book.
- Proved: a round is recorded only after a playback that was asked for at the usual pace.
- Only tested: that practice never calls `compete`, that playback keeps to its pace, and that a contest
  can't be looked back through. The page tests check after every event that practice and a contest are
  never on together, and that only practice looks back.

**A fall that was slowed or wound back is the fall that its steering gives straight through.**
- Proved: two falls with the same ledge, takeoff and spin, and the same steering in each millisecond,
  have the same flight, poses and opening, however they were played.
- Proved: winding back gives her just as she was at that moment, with the steering up to it. Playing
  on keeps that steering, and adds only what's asked for.
- Only tested: that the page shows that moment, dives on from it, and hangs for a second first.

**The coach's advice is true.**
- Proved: following her advice exactly gives her pick, with its name and marks, and those beat the
  player's. That means the same ledge, takeoff and spin, the player's own steering repeated to the
  millisecond, any tuck that she adds, and letting go at her moment.
- Proved: she adds a tuck if the player had stopped steering before her moment, and never otherwise.
  It begins at the very millisecond when they stopped, and lasts until her moment.
- Proved: her tries are a hundredth of a second apart, and are steered as "Practice" above says. If one
  of them does the player's dive for more marks, she gives advice that's at least as good.
- Proved: her way of choosing a try follows the rule in "Practice".
- Only tested, against a plain model: that her tries go on all the way to the water, and that she
  advises the very try that she chose, even if it has another name.
- Only tested: her words, the slider's mark, that "Show me" flies her pick, and that the advice is for
  the fall on the stage.
- Measured: the longest fall's 341 tries take about 0.2 s in all. She makes ten at a time, while the
  splash plays, and the page goes on in between.

The proofs rule out a panic only in playing or winding back a fall, and in using a book.
The claim on when a round is recorded relies on Stet's experimental model of a page. The rest of the
controls, the drawings and the layout are only tested. The sound is only tested not to break a dive,
and nobody has listened to it.

## What the brief left open

- A name is a takeoff and the two counts. The same counts from another takeoff are another dive, and
  the shapes on the way make no difference. A twist one way undoes a twist the other way.
- With no half somersault, a reverse takeoff is named Forward and an inward one Back, whatever the
  spin and the twists. She still leaves and turns by the takeoff that was chosen. A Reverse or Inward
  Jump that's already in a saved book stays there.
- A dive scores the middle three of five marks, times its difficulty. So a repeat scores nothing,
  even if the first try was a flop. The page warns of one while she's still in the air.
- That goes for the called dive too: as a repeat it scores nothing, and not its marks times 2.0. A
  record from before there was a call stands until it's beaten.
- When you stop twisting, she squares up to the nearest half twist by herself, if there's time.
- She may enter head first or feet first. Every fall ends as her center comes within a meter of the
  water.
- The usual pace is 0.36 of real speed, and the fall waits while the tab is hidden. A slower pace
  slows only the fall, and not her crouch, the second's hang or the splash.
- "Jump", "Watch the coach", "Next dive" and "New contest" scroll the picture into sight, and the
  player's landing scrolls the result into sight. On a phone held sideways, the result is in the sky
  beside her entry. The medal and "New contest" appear once the last dive's marks are up.
- In a low picture, the banner with the call is at the top left, clear of the dial's words.
- In practice, the slider and the advice are in a bar under the picture, and using them scrolls both
  into sight. The advice stays up while you look back, and the result gives the sum of its marks.
- ↑ and ↓ don't move "Moment", so ↓ can be held ready for diving on. A drag catches on the coach's
  mark, since a pixel is several milliseconds.
- The coach gives no advice on her own dive. Once you dive on from it, it's yours, and her steering up
  to there counts as your own. To her, a Forward Jump is a half somersault fewer than a Reverse Dive.
- Practice can be left in midair.
- A flat entry or a cannonball gives its angle, and isn't called head first or feet first.
- The browser keeps the dive book and the best contest from each ledge. A reload ends a contest.
- A saved book with a count above 44, which no fall can reach, is one that can't be read.

## The code

In site/src, rules/ has the physics, naming, scoring and advice, with no vars or views, and art/ has
the drawings. The state is in game.stet, practice.stet, playback.stet and controls.stet, and the
other files are views.

It uses Stet's look, icons and dialogs, and extra/data_table for the dive book. It leaves out
widgets/shortcuts, since steering needs keys that are held and not commands. The score sheet is a
list and not a data table, since it's five numbered slots that start blank and never change order.
"Moment" is the browser's own slider, since widgets/range_slider has two thumbs. The strip's poses
are plain buttons, without widgets/list_keys, since the arrows are for steering and for the slider.
Diving on leaves out extra/undo, since it goes back to any millisecond and has nothing to redo.
