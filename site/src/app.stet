// The Rattling Tea Shelf: a pile driver that's played as an instrument.
import icons { Icon }
import ./player
import ./scene { Scene }

view Page() {
  <main>
    <header class="masthead">
      <hgroup>
        <h1>"The Rattling Tea Shelf"</h1>
        <p>"You drive the piles next door. The best china plays along."</p>
      </hgroup>
      <DriverSwitch/>
    </header>
    <div class="instrument"><Scene/></div>
  </main>
}

view DriverSwitch() {
  <button class="primary driver-switch" on.click={player.switch_driver()}>
    if player.is_running {
      <Icon name={icons.square}/>
      "Stop the driver"
    } else {
      <Icon name={icons.play}/>
      "Start the driver"
    }
  </button>
}
