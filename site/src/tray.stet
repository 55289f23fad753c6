// The tune that's open, laid out as a tile for each step.
import icons { Icon }
import extra/sortable { Sortable }
import ./draft { Row }
import ./footnote
import ./notices
import ./player
import ./presses
import ./scrolling
import ./sending
import ./tune { Step }
import ./tune_list { TuneList, length_of }
import ./tunes

pub view Tunes() {
  fn press() {
    presses.hold_footnote()
    notices.clear()
  }

  <div class="tunes" on.pointerdown={press()} on.keydown={notices.clear()}>
    <section class="tray" aria-label="The open tune" tabindex="-1">
      <Toolbar/>
      if sending.is_showing_link and tunes.can_send and tunes.shown is some(open) {
        <label class="address">
          "This browser wouldn’t copy the link, so here it is."
          <input readonly autofocus value={sending.link_to(open)}/>
        </label>
      }
      if tunes.is_linked and tunes.shown is some(sent) {
        <ol class="steps" aria-label="Steps">
          for at, row in sent.rows { <li><Tile row={row} number={at + 1}/></li> }
        </ol>
      } else if tunes.shown is some(open) and not open.rows.is_empty() {
        <Steps rows={open.rows} key={tunes.open_id}/>
      }
      <Footnote content={presses.steady_footnote}/>
    </section>
    <TuneList/>
  </div>
}

view Footnote(content: footnote.Content) {
  <footer class={if content.is_pinned() { "pinned {presses.cover_class}" }}>
    <p class="notice" role="alert">
      if content is :notices(said) { {said} }
    </p>
    match content {
      :notices(_) => {}
      :waiting => <p class="waiting">"The tune begins once every cup is seated."</p>
      :linked => <p class="hint">
        "This tune came in a link. Keep it to make it yours, and to change it."
      </p>
      :hint => <p class="hint">
        "Find a rhythm that you like, and add its setting. At 0%, it’s a rest."
      </p>
    }
  </footer>
}

view Toolbar() {
  fn play(click: PointerEvent) {
    tunes.play()
    if tunes.is_linked and scrolling.reveal_cups() { presses.ignore_second_press(click) }
  }

  <header id="toolbar">
    <div class="title">
      if tunes.is_linked and tunes.shown is some(sent) {
        <h2 dir="auto">{sent.name}</h2>
        <span class="length">{length_of(sent)}</span>
        <button class="primary" on.click={tunes.keep()}>"Keep"</button>
      } else if tunes.shown is some(open) {
        <input
          key={tunes.open_id}
          aria-label="Name of the tune"
          dir="auto"
          autocomplete="off"
          value={Text(open.name)}
          on.change={tunes.change(:rename(value))}
        />
        <span class="length">{length_of(open)}</span>
      } else {
        <h2>"Write a tune"</h2>
      }
    </div>
    <button disabled={tunes.is_linked} on.click={tunes.add_setting()}>
      <Icon name={icons.plus}/>
      "Add this setting"
    </button>
    <div class="transport">
      <button disabled={not tunes.can_play} on.click={play(event)}>
        <Icon name={icons.play}/>
        "Play"
      </button>
      <PauseSwitch/>
    </div>
    <label class="loop">
      <input
        type="checkbox"
        role="switch"
        checked={player.is_looping}
        on.change={player.set_looping(checked)}
      />
      "Loop"
    </label>
    <button
      class="ghost"
      disabled={not tunes.can_send}
      on.click={sending.copy_link(tunes.shown else return)}
    >
      <Icon name={icons.link}/>
      "Copy link"
    </button>
  </header>
}

view PauseSwitch() {
  <button
    class="pause-switch"
    disabled={not player.is_playing_tune}
    on.click={player.switch_pause()}
  >
    if player.is_paused {
      <Icon name={icons.step_forward}/>
      "Resume"
    } else {
      <Icon name={icons.pause}/>
      "Pause"
    }
  </button>
}

fn describe(step: Step) -> Text {
  (speed, force) = (step.setting.speed, step.setting.force)
  if force == 0 { "Rest at {speed}" } else { "{speed} at {force}%" }
}

view Steps(rows: List<Row>) {
  <Sortable
    class="steps"
    items={rows}
    id={row => row.id}
    name={row => describe(row.step)}
    label="Steps"
    flow={:across}
    by_handle_only
    on.move={tunes.change(:move(value))}
  >
    view row(row) {
      at = rows.find_where(it => it.id == row.id) else return
      <Tile row={row} number={at + 1}/>
    }
  </Sortable>
}

view Tile(row: Row, number: Int) {
  live blow: Size? = if player.performance?.stage is some(:playing(step, at))
      and step + 1 == number {
    at
  } else {
    none
  }

  <div
    class="tile"
    class.rest={row.step.setting.force == 0}
    aria-current={if @blow is not none { "step" }}
  >
    <small class="mark" aria-hidden="true">"{number}"</small>
    <b>{describe(row.step)}</b>
    if not tunes.is_linked {
      <button
        class="ghost icon small"
        aria-label="Remove step {number}"
        on.click={tunes.change(:remove(row.id))}
      >
        <Icon name={icons.x}/>
      </button>
    }
    <label>
      <input
        aria-label="Blows in step {number}"
        inputmode="numeric"
        readonly={tunes.is_linked}
        autocomplete="off"
        value="{row.step.blows}"
        on.change={tunes.set_blows(row.id, value)}
      />
      if @blow is some(at) {
        <strong>"on blow {at}"</strong>
      } else if row.step.blows == 1 {
        "blow"
      } else {
        "blows"
      }
    </label>
  </div>
}
