# Reviews

## 2027-01-08, at f6a1919

I played the built page in Chromium with its own mouse, key, touch and pen events, in windows from
390 by 700 to 1280 by 800. I tried whole contests, repeats, the called dive at the Moon Arch, turning
the phone in midair, lifting a finger outside the picture, and diving on from the first and last
milliseconds and from the coach's dive. For the book, I tried two tabs, full storage, and saved text
that was cut short, doubled, misspelled, huge or damaged twice. Twenty practice dives across the five
ledges, fifteen of them dived on, had the counts, marks and advice of a separate model. I didn't try
a real phone, another browser, the sound, a killed browser or two saves in the same instant.

### Bug: after one refused save, a tab can stop saving for good

**Input.**
1. Open the page in two tabs with an empty book, and start a harbor contest in each.
2. Fill the site's local storage with some other key.
3. In the first tab, dive Forward at spin 0. It rightly says "Your changes couldn't be saved on this
   device." Press "Dismiss", and remove the other key, so that there's room again.
4. In the second tab, dive Back at spin 0. That's saved.
5. In the first tab, dive Inward, Reverse, Forward and Back, each at spin 4 with no steering. That
   wins bronze with 199.60. Reload.

**Right answer.** The book has six dives, and the harbor's record is 199.60. README.md says that when
storage is full the page "tries again after the next such dive", and four of these dives were made
with room to spare. Without step 4, all five dives and the record are saved.

**What it did.** The first tab's book counted up to 5, with no further warning, but nothing was saved.
After the reload the book has only the Back Jump, and the harbor has no record. If the notice isn't
dismissed it stays up, and the dives are lost all the same. A page test shows it too, with
`set_storage_full`.

### For the owner to decide

- **A nudge of the mouse can wreck a dive that's steered with the keys.** At the harbor, choose Forward
  at spin 9, click on her to jump, and hold ↓ until 1.31 s. That scores 93.00. If the mouse moves one
  pixel just after ↓ is let go, she tucks again, and it's a cannonball for 0.00.
- **Holding ↓ ready for a tuck can change the spin.** Click the Spin slider and then hold ↓ before
  jumping. The spin runs down to 0, where nothing can turn her. The Moment slider ignores ↓.
- **Full storage is warned of only once.** After "Dismiss", the next dive is refused too, with no
  notice. The book counts it until a reload.
- **Lifting a pen doesn't open her,** as lifting a finger does. Press on her with a pen and lift it in
  midair, and she stays tucked to the water.
- **Not all damage to a book is noticed,** though README.md said so. With `"feats"` misspelled by hand,
  the book reads as empty, with no warning. The next dive keeps the old text as "dive-book.replaced".
- **A reload ends a contest,** as README.md says, and its score is gone. "Ledges" asks first.
