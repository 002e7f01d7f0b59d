import ../desk
import ../model/clock { HoursAhead, Margin, PortCall, ShipTime }
import ../model/words
import ./agent { Says }

const margins: List<Margin> = [15, 30, 45, 60, 90, 120]

data Problem { message: Text }

fn read_call(
  ashore_from_text: Str,
  all_aboard_text: Str,
  ahead: HoursAhead?,
  margin: Margin,
) -> PortCall {
  ashore_from = ShipTime.from_field(ashore_from_text)
    else fail Problem { message: "When can you go ashore?" }
  all_aboard = ShipTime.from_field(all_aboard_text)
    else fail Problem { message: "When is all aboard?" }
  if all_aboard.ship_minutes <= ashore_from.ship_minutes {
    fail Problem { message: "All aboard has to be later in the day than going ashore." }
  }

  hours_ahead = ahead else fail Problem { message: "How does island time compare with the ship's?" }
  PortCall { ashore_from, all_aboard, hours_ahead, margin }
}

pub view HoursForm(known: PortCall?) {
  // These have no defaults, since a wrong guess that went unnoticed could cost someone the ship.
  var ashore_from = known?.ashore_from.for_field() else ""
  var all_aboard = known?.all_aboard.for_field() else ""
  var hours_ahead: HoursAhead? = known?.hours_ahead

  var margin: Margin = known?.margin else 60
  var problem: Text? = none
  live draft: PortCall? = some(
    read_call(@ashore_from, @all_aboard, @hours_ahead, @margin)
  ) catch _ {
    none
  }

  fn submit() {
    call = read_call(@ashore_from, @all_aboard, @hours_ahead, @margin) catch refusal {
      @problem = refusal.message
      return
    }

    desk.answer(:hours(call))
  }

  <Says headline="When must you be back aboard?">
    "Give me the times as your ship does. Many ships keep their home port's clock, "
    "and the daily program will say if it differs from ours."
  </Says>
  <form on.submit={submit()} on.input={@problem = none}>
    <div class="fields">
      <label>"Ashore from (ship time)"<input type="time" value={edit @ashore_from}/></label>
      <label>"All aboard (ship time)"<input type="time" value={edit @all_aboard}/></label>
      <label>
        "Island time is"
        <select value={edit @hours_ahead}>
          <option value="">"Choose…"</option>
          for hours in -3..=3 {
            <option value="{hours}">{words.clock_difference(hours)}</option>
          }
        </select>
      </label>
      <label>
        "Be at the pier"
        <select value={edit @margin}>
          for minutes in margins {
            <option value="{minutes}">"{minutes} minutes early"</option>
          }
        </select>
      </label>
    </div>
    if @draft is some(call) { <Deadline call={call}/> }
    if @problem is some(problem) { <p class="alert danger" role="alert">{problem}</p> }
    <footer><button class="primary">"Continue"</button></footer>
  </form>
}

view Deadline(call: PortCall) {
  on_ship = call.back_by()
  on_island = call.on_island(on_ship)

  <div class="deadline">
    <p>"I'll have everyone at the pier by"</p>
    <Dial kind="ship" minutes={on_ship.ship_minutes} reading={on_ship.text()}/>
    <Dial kind="island" minutes={on_island.minutes} reading={on_island.text()}/>
  </div>
}

view Dial(kind: Literal, minutes: Int, reading: Str) {
  <figure class="{kind}-time">
    <svg viewBox="-50 -50 100 100" aria-hidden="true">
      <circle r="46"/>
      for hour in 0..12 {
        <path d="M0 -39v5" stroke-width="2" transform="rotate({hour * 30})"/>
      }
      <path
        class="hour-hand"
        d="M0 0v-22"
        stroke-width="6"
        transform="rotate({minutes.floor_mod(720) / 2})"
      />
      <path d="M0 0v-33" transform="rotate({minutes.floor_mod(60) * 6})"/>
    </svg>
    <figcaption><b>{reading}</b>" {kind} time"</figcaption>
  </figure>
}
