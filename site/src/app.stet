// The Rattling Tea Shelf: a pile driver that's played as an instrument.
import icons { Icon }
import widgets/toasts
import ./book { Book }
import ./map { RhythmMap }
import ./player
import ./scene { Scene }
import ./score { Score }
import ./speaker { Speaker }
import ./web_audio { WebAudio }

with Speaker = WebAudio {}

// No handler can ring a cup by itself.
claim never uses Speaker.chime except [speaker.play]

view Page() {
  <main>
    <header class="masthead">
      <hgroup>
        <h1>"The Rattling Tea Shelf"</h1>
        <p>"You drive the piles next door. The best china plays along."</p>
      </hgroup>
      <SoundSwitch/>
      <DriverSwitch/>
    </header>
    <div class="instrument">
      <Scene/>
      <RhythmMap/>
      <Score/>
    </div>
    <Book/>
    <toasts.ToastList/>
  </main>
}

view SoundSwitch() {
  <button class="ghost sound-switch" on.click={player.switch_sound()}>
    if player.is_muted {
      <Icon name={icons.volume_x}/>
      "Unmute"
    } else {
      <Icon name={icons.volume_2}/>
      "Mute"
    }
  </button>
}

view DriverSwitch() {
  <button class="primary driver-switch" on.click={player.switch_driver()}>
    if player.is_running {
      <Icon name={icons.square}/>
      "Stop the driver"
    } else {
      <Icon name={icons.play}/>
      "Start the driver"
    }
  </button>
}
