// The timeline's rows for the open situation's events.
import icons { Icon }
import widgets/menus
import widgets/range_slider { Range }
import ../rules/situation { Event, Trouble }
import ../rules/times { clock, span }
import ../state/playback
import ../state/scripting
import ../state/stage
import ./handles { Handles }
import ./lanes { percent }

pub view Script() {
  <div class="heading">
    <h3>"Script"</h3>
    if stage.variant is none { <AddEventMenu/> }
  </div>

  // An entry can open another situation during a press, which mustn't land on that one's events.
  for index, event in stage.shown.events key (stage.situation_index, index) {
    <EventRow index={index} scripted={event}/>
  }
  if stage.shown.events.is_empty() { <p class="calm">"Nothing goes wrong yet."</p> }
}

view AddEventMenu() {
  <menus.Menu class="ghost small" aria-label="Add event" disabled={not scripting.can_add_event}>
    view label() {
      <Icon name={icons.plus}/> <span>"Add" <span class="wide-only">" event"</span></span>
    }
    <small class="menu-note">"From {clock(playback.second)}"</small>
    for trouble in Trouble.all {
      <menus.MenuItem aria-label={trouble.label} on.click={scripting.add_event(trouble)}>
        <span class="choice">{trouble.label} <small>{trouble.effect}</small></span>
      </menus.MenuItem>
    }
  </menus.Menu>
}

view EventRow(index: Int, scripted: Event) {
  live name = scripted.trouble.label
  live seconds = stage.situation.seconds

  // An event may reach past the end of a situation that was shortened.
  live visible = Range { low: min(scripted.from, @seconds), high: min(scripted.until, @seconds) }

  <div class="event">
    <span class="event-label">
      <span>{@name}</span>
      if stage.variant is none {
        <button
          class="ghost icon small"
          aria-label="Remove {@name}"
          on.click={scripting.remove_event(index)}
        >
          <Icon name={icons.x}/>
        </button>
      }
    </span>
    <Band range={@visible} times={span(scripted.from, scripted.until)}/>
    if stage.variant is none {
      <Handles index={index} name={@name} visible={@visible}/>
    }
  </div>
}

// The times go inside the band if it's wide, and otherwise on the side that has more room.
view Band(range: Range, times: Str) {
  live side: Literal = if percent(range.high - range.low) >= 30.0 {
    "inside"
  } else if percent(range.low) > 40.0 {
    "left"
  } else {
    "right"
  }

  <div class="band-track">
    <span
      class="band"
      style.left="{percent(range.low)}%"
      style.width="{percent(range.high - range.low)}%"
    >
      <small class="times {@side}">{times}</small>
    </span>
  </div>
}
