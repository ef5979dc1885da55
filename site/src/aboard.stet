// The ticks that say who is aboard tonight. Everyone shares them.
import ../../share/shifts { Shift }
import ../../src/crew { Shipmate }

pub view AboardPanel(shipmates: List<Shipmate>, is_cook: Bool) {
  live current = shipmates.filter(shipmate => not shipmate.has_left)

  <aside id="aboard" class="card stack">
    <div class="row">
      <h2>"Aboard tonight"</h2>
      <span class="end muted">"{@current.count(it => it.is_aboard)} of {@current.size}"</span>
    </div>
    for shift in Shift.all {
      members = @current.filter(shipmate => shipmate.shift == shift)
      if not members.is_empty() {
        <ShiftTicks shift={shift} members={members} is_cook={is_cook}/>
      }
    }
  </aside>
}

view ShiftTicks(shift: Shift, members: List<Shipmate>, is_cook: Bool) {
  <div role="group" aria-label={shift.label}>
    <div class="row shift-heading">
      <h3>{shift.label}</h3>
      if is_cook and shift is not :relief {
        <button class="link end" on.click={await Server.crew.change_shift(shift)}>
          "Change to {shift.label}"
        </button>
      }
    </div>
    <div class="ticks">
      for shipmate in members { <AboardTick shipmate={shipmate}/> }
    </div>
  </div>
}

view AboardTick(shipmate: Shipmate) {
  // The tick shows at once, and goes back if the server refuses it.
  live is_aboard =
    Server.crew.set_aboard.pending_for(shipmate.id)?.is_aboard else shipmate.is_aboard

  <label class="tick">
    <input
      type="checkbox"
      checked={@is_aboard}
      disabled={not shipmate.may_tick}
      on.change={Server.crew.set_aboard(shipmate.id, checked)}
    />
    {shipmate.name}
  </label>
}
