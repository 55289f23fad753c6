// The Rattling Tea Shelf: a pile driver that's played as an instrument.
import icons { Icon }
import widgets/dialog
import widgets/toasts
import ./atlas { Atlas }
import ./book { Book }
import ./discoveries
import ./map { RhythmMap }
import ./player
import ./presses
import ./receiving  // This starts its task, which follows links.
import ./saved_tunes
import ./scene { Scene }
import ./score { Score }
import ./shelf { Shelf }
import ./speaker { Speaker }
import ./tray { Tunes }
import ./tunes
import ./web_audio { WebAudio }

with Speaker = WebAudio {}

// No handler can ring a cup by itself. The only way to a chime is to move the page's own shelf on.
claim never uses Speaker.chime except [speaker.play]
claim never uses speaker.play except [player.play_until]

// Nor can one move the shelf on and leave its landings unheard.
claim never uses Shelf.run_until except [speaker.play]

// The same goes for a thud, and for moving a tune on, so neither can happen during a pause.
claim never uses Speaker.thud except [speaker.play]
claim never uses player.follow_tune except [player.play_until]

// A pattern has one way onto the map and into the book, and has to be earned there.
claim never uses Atlas.record except [discoveries.save_and_announce]
claim never uses toasts.show except [discoveries.save_and_announce]

claim never uses discoveries.save_and_announce except [
  discoveries.record,
  discoveries.cancel_saving,
]

// A tune is deleted only after a yes.
claim before tunes.delete(_) { dialog.confirm returned true }
claim never uses saved_tunes.remove except [tunes.delete]

view Page() {
  // A new shelf would seat the cups in mid-air, so the page has only the one that it starts with.
  claim never uses Shelf.new except [player.tea_shelf]

  <main on.mount={presses.watch()}>
    <header class="masthead">
      <hgroup>
        <h1>"The Rattling Tea Shelf"</h1>
        <p>"You drive the piles next door. The best china plays along."</p>
      </hgroup>
      <SoundSwitch/>
      <DriverSwitch/>
    </header>
    <div class="instrument">
      <Scene/>
      <RhythmMap/>
      <Score/>
    </div>
    <Tunes/>
    <Book/>
    <Footer/>
    <dialog.ConfirmDialog/>
    <toasts.ToastList/>
  </main>
}

view SoundSwitch() {
  <button class="ghost sound-switch" on.click={player.switch_sound()}>
    if player.is_muted {
      <Icon name={icons.volume_x}/>
      "Unmute"
    } else {
      <Icon name={icons.volume_2}/>
      "Mute"
    }
  </button>
}

view DriverSwitch() {
  <presses.DriverButton class="primary driver-switch">
    if player.is_running {
      <Icon name={icons.square}/>
      "Stop the driver"
    } else {
      <Icon name={icons.play}/>
      "Start the driver"
    }
  </presses.DriverButton>
}

view Footer() {
  <footer class="colophon">
    <p>
      <b>"Nothing here is composed. "</b>
      "A cup stays seated until the shelf drops away faster than it can fall, and each chime is one landing."
    </p>
    <p>
      <b>"A rhythm earns its name. "</b>
      "It counts as repeating only after the same list of landings has come around four times."
    </p>
    <p>
      <b>"The cups remember. "</b>
      "One setting can have two patterns, depending on how you came to it. "
      "For small steps, click the knob and use the arrow keys. Enter goes to the region under it."
    </p>
    <button disabled={discoveries.found.finds.is_empty()} on.click={discoveries.ask_to_clear()}>
      "Clear the map"
    </button>
  </footer>
}
