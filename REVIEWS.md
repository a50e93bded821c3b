# Reviews

## 2027-01-08, at f6a1919

I played the built page in Chromium with its own mouse, key, touch and pen events, in windows from
390 by 700 to 1280 by 800. I tried whole contests, repeats, the called dive at the Moon Arch, turning
the phone in midair, lifting a finger outside the picture, and diving on from the first and last
milliseconds and from the coach's dive. For the book, I tried two tabs, full storage, and saved text
that was cut short, doubled, misspelled, huge or damaged twice. Twenty practice dives across the five
ledges, fifteen of them dived on, had the counts, marks and advice of a separate model. I didn't try
a real phone, another browser, the sound, a killed browser or two saves in the same instant.

### Bug: after one refused save, a tab can stop saving for good

**Input.**
1. Open the page in two tabs with an empty book, and start a harbor contest in each.
2. Fill the site's local storage with some other key.
3. In the first tab, dive Forward at spin 0. It rightly says "Your changes couldn't be saved on this
   device." Press "Dismiss", and remove the other key, so that there's room again.
4. In the second tab, dive Back at spin 0. That's saved.
5. In the first tab, dive Inward, Reverse, Forward and Back, each at spin 4 with no steering. That
   wins bronze with 199.60. Reload.

**Right answer.** The book has six dives, and the harbor's record is 199.60. README.md says that when
storage is full the page "tries again after the next such dive", and four of these dives were made
with room to spare. Without step 4, all five dives and the record are saved.

**What it did.** The first tab's book counted up to 5, with no further warning, but nothing was saved.
After the reload the book has only the Back Jump, and the harbor has no record. If the notice isn't
dismissed it stays up, and the dives are lost all the same. A page test shows it too, with
`set_storage_full`.

### For the owner to decide

- **A nudge of the mouse can wreck a dive that's steered with the keys.** At the harbor, choose Forward
  at spin 9, click on her to jump, and hold ↓ until 1.31 s. That scores 93.00. If the mouse moves one
  pixel just after ↓ is let go, she tucks again, and it's a cannonball for 0.00.
- **Holding ↓ ready for a tuck can change the spin.** Click the Spin slider and then hold ↓ before
  jumping. The spin runs down to 0, where nothing can turn her. The Moment slider ignores ↓.
- **Full storage is warned of only once.** After "Dismiss", the next dive is refused too, with no
  notice. The book counts it until a reload.
- **Lifting a pen doesn't open her,** as lifting a finger does. Press on her with a pen and lift it in
  midair, and she stays tucked to the water.
- **Not all damage to a book is noticed,** though README.md said so. With `"feats"` misspelled by hand,
  the book reads as empty, with no warning. The next dive keeps the old text as "dive-book.replaced".
- **A reload ends a contest,** as README.md says, and its score is gone. "Ledges" asks first.

## 2027-01-08, a second look, at f4cc1dd

The code hasn't changed since the review above, so its bug stands. I looked where it didn't, in the
built page in Chromium. All of this was right, but for what's listed below.

- **Controls.** Swipes, double presses, a held Enter, keys let go under a dialog, a finger held through
  the entry, and Back and Forward in midair. In about 3,500 random presses and keys, with the frames
  sped up, every sheet added up, no repeat scored, and practice never wrote in the book.
- **The book.** Blocked and cleared storage, a killed browser, two saves at once, 624 lines, and tabs
  of two older builds (8083238 and 24c4062) diving beside this one.
- **The drawing.** In 5,280 falls from every ledge, takeoff and spin, her drawn body agreed with "Head
  first", "Feet first", "Belly flop!" and "Flat on her back!". I also looked at a saved strip, dark
  mode, forced colors, and windows from 320 by 480 to 3440 by 1300.
- **The sound,** by measuring its output. It plays without clipping, and not when it's off or while
  looking back.

I didn't try a real phone or another browser, and didn't listen to the sound.

### Bug: on a phone held sideways, swiping the picture can't reach the takeoff and the spin

**Input.** On a touch screen of 800 by 380, tap "Start a contest". The picture fills the window below
the title, and the takeoff and the spin are out of sight under it. Swipe up on the sky or the sea to get
to them, and then try from the middle.

**Right answer.** The page scrolls to them, as the same swipe scrolls it on the first screen. README.md
says "Set the takeoff and the spin, and press on her to jump". That's needed before nearly every dive,
since a repeat scores nothing, and the ticket names this window size.

**What it did.** Eight swipes beside the dial scrolled it by 0 pixels. The swipe from the middle made her
jump, which spent dive 1 of 5 on Forward at spin 6, for 10.40. It's stuck again after "Next dive", and
it's the same at 667 by 375, 844 by 390 and 915 by 412. There are ways round, but nothing points to them.
A swipe that begins on the "Jump" button scrolls, and one from the title moves the page by 23 pixels.
Upright, at 390 by 700, the controls are in sight.

### For the owner to decide

- **The coach can say "I can't better that" of a flop that she could mend.** Practice Forward at spin 2
  at the harbor. Jump by clicking above her, 0.8 of the way to the rim, and leave the mouse there. The
  dial lights "stretch", it's a belly flop with 0 marks, and she says "I can't better that." From 0.9 of
  the way it's the same flop, and she says "Tuck until 0.59 s (10.1 m) for Forward Dive, 30 marks." That
  follows README.md, since the first is a very slight fold, but the dial calls both a stretch.
- **A killed browser loses finished dives,** as README.md says it may. Killed 8 seconds after a contest,
  it came back with three of the five dives and no record, and no warning. After 70 seconds it had all.
- **Two tabs that land together can lose a dive,** as README.md says. With their jumps timed by a
  script, one of the two dives was lost in 6 tries of 10, with no warning. A player is unlikely to do it.
