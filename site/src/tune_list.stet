// The tunes that the player has kept.
import icons { Icon }
import ./draft { Draft }
import ./saved_tunes
import ./tunes

pub fn length_of(draft: Draft) -> Text { "{draft.tune().seconds().to_fixed(1)} seconds" }

pub view TuneList() {
  <section class="tune-list" aria-label="Your tunes">
    <header>
      <h2>"Your tunes"</h2>
      <button class="ghost" on.click={tunes.start_new()}>
        <Icon name={icons.plus}/>
        "New tune"
      </button>
    </header>
    if saved_tunes.kept.is_empty() and not saved_tunes.is_loading { <p>"None yet."</p> }
    <ul tabindex="-1">
      for tune in saved_tunes.kept {
        <li>
          <button
            class="plain open"
            aria-current={if tunes.open_id == tune.id { "true" }}
            on.click={tunes.open(tune.id)}
          >
            <b dir="auto">{tune.draft.name}</b>
            <small>
              "{tune.draft.rows.size.with_noun("step", "steps")}, {length_of(tune.draft)}"
            </small>
          </button>
          <button
            class="ghost icon"
            aria-label="Delete {tune.draft.name}"
            on.click={tunes.ask_to_delete(tune)}
          >
            <Icon name={icons.trash_2}/>
          </button>
        </li>
      }
    </ul>
  </section>
}
