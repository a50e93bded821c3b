// A high diver to tuck, twist and unfold in one continuous fall.
import widgets/dialog
import ./announcement { Announcement }
import ./controls
import ./dive_book { BookButton, note_latest }
import ./game
import ./mode
import ./panel { Panel }
import ./playback
import ./review { Review }
import ./rules/contest { Contest }
import ./sound { SoundButton }
import ./stage { Stage }
import ./strip { Strip }

// Only the player's jump in a contest is scored, and not until it has been played to the end
// at the usual pace.
claim never uses Contest.record except [game.compete]
claim before Contest.record() { playback.perform(pace: :usual) returned _ }

// Nothing else on the page can write over the dive book, so practice can't.
claim never uses note_latest except [game.compete]
claim never uses Storage.set except [note_latest]

view Page() {
  <main
    class="app at-{playback.ledge.name}"
    class.practicing={mode.is_practice}
    on.keydown={steer_by_key(event)}
    on.keyup={controls.release_key(event.key)}
    on.pointermove={controls.follow_pointer(event)}
    on.pointerleave={controls.follow_pointer(event)}
  >
    <header class="masthead">
      <h1>"Opening " <em>"Above"</em> " the Water"</h1>
      <BookButton disabled={game.is_diving}/>
      <SoundButton/>
    </header>
    <Stage/>
    if mode.is_practice { <Review/> }
    <Announcement/>
    <Strip/>
    <Panel/>
    <dialog.ConfirmDialog/>
  </main>
}

// Until she jumps, the keys keep their usual jobs too. After that they mustn't scroll her away.
fn steer_by_key(event: KeyEvent) {
  if event.ctrl or event.meta or event.alt { return }
  steers = controls.hold_key(event.key)
  is_stray_space = event.key == " " and event.target_is_self
  if (steers or is_stray_space) and game.is_diving { event.prevent_default() }
}
