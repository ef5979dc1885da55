// The tick boxes with which a cook chooses people, for a dinner or for the plan.
import ../../share/shifts { Shift }
import ../../src/crew { Shipmate }

// A leaver is marked, since someone else may have their name by now.
pub fn marked_name(shipmate: Shipmate) -> Text {
  if shipmate.has_left { "{shipmate.name} (left)" } else { "{shipmate.name}" }
}

// Someone who has left only has a box if they're in `saved` or `ticked`. A tick is saved whether or
// not it's drawn, so it must never be hidden. The forms' drafts have different types, so each draws
// its own `checkbox` for a person's id.
pub view TicksByShift(
  shipmates: List<Shipmate>,
  ticked: List<Text>,
  saved: List<Text> = [],
  heading: view(Shift),
  checkbox: view(Text),
) {
  live offered = shipmates.filter(it => not it.has_left or saved.has(it.id) or ticked.has(it.id))

  for shift in Shift.all {
    members = @offered.filter(shipmate => shipmate.shift == shift)
    if members.is_empty() { continue }
    <div role="group" aria-label={shift.label}>
      heading(shift)
      <Ticks people={members} checkbox={checkbox}/>
    </div>
  }
}

pub view Ticks(people: List<Shipmate>, checkbox: view(Text)) {
  <div class="ticks">
    for shipmate in people {
      <label class="tick">checkbox(shipmate.id) {marked_name(shipmate)}</label>
    }
  </div>
}
