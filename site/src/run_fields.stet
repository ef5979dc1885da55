// The two date fields that choose a run of days.
import time
import ../../src/runs { Run }
import ./layout { Field }

table End | label: Str {
  first   | "First day"
  last    | "Last day"
}

// Stores are bought for a fortnight, so that's the run that the plan's forms start with.
pub fn fortnight_from(first: time.Date) -> Run {
  Run { first, last: first.plus_days(13) else panic("the clock is far off") }
}

// For a form, which reads them by their names. They start as `run`, or else empty.
pub view RunFields(run: Run? = none, within: Run? = none) {
  <div class="run">
    <DayField end={:first} within={within} name="first" value={run?.first} required/>
    <DayField end={:last} within={within} name="last" value={run?.last} required/>
  </div>
}

// For a screen that follows each change at once.
pub view RunPicker(run: Run, within: Run, on.first: time.Date, on.last: time.Date) {
  <div class="run">
    <DayField end={:first} within={within} value={run.first} on.change={on.first(value)}/>
    <DayField end={:last} within={within} value={run.last} on.change={on.last(value)}/>
  </div>
}

view DayField(end: End, within: Run?, ...input) {
  <Field
    label={end.label}
    type="date"
    min={within.map(it => "{it.first}")}
    max={within.map(it => "{it.last}")}
    ...
  />
}
