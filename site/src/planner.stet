// Lets someone try a total for this year, and see where it would leave the permit. Nothing is
// saved.
import editing { Draft }
import ../../share/units { Volume }
import ../../share/volumes { acre_feet, figure, percent_of }
import ../../share/years { Years }
import ./layout { Field }
import ./standing_views { Figure }

// A field shows this as "85", where it would show the Volume itself as "85.00".
fn entry_of(volume: Volume) -> Draft<Volume> {
  var entry = Draft<Volume>.blank()
  editing.enter(edit entry, figure(volume).replace(",", ""))
  entry
}

fn share_of(volume: Volume, percent: Int) -> Volume {
  Volume.units(volume.units * percent.clamp(0, 100) / 100)
}

// allow(unread): Reading the form marks a total that doesn't fit, in the words of a report's form.
fn check_fits(total: Volume?) {}

pub view Planner(volume: Volume, years: Years) {
  var typed = entry_of(years.current.used())
  var slid_to = 0
  live total = @typed.value()

  // A percent is rounded to make a volume, so working it out again could undo the slider's step.
  live percent = if @total is some(total) and share_of(volume, @slid_to) != total {
    percent_of(total, volume).to_int_clamped(0, 100)
  } else {
    @slid_to
  }

  fn choose_percent(chosen: Int) {
    @slid_to = chosen
    @typed = entry_of(share_of(volume, chosen))
  }

  // allow(form-timing): It has one field, and saves nothing.
  <form
    class="card stack planner"
    data-never-store=""
    on.input={form.submit()}
    on.submit={check_fits(form)}
  >
    <h2>"What would more use save?"</h2>
    <Field
      label="Total acre-feet in {years.current.year}"
      name="total"
      inputmode="decimal"
      value={edit @typed}
    />
    <input
      type="range"
      aria-label="Percent of the permit"
      min="0"
      max="100"
      value={@percent}
      on.input={choose_percent(value)}
    />
    if @total is some(total) { <Outcome volume={volume} years={years} total={total}/> }
  </form>
}

view Outcome(volume: Volume, years: Years, total: Volume) {
  (year, reported) = (years.current.year, years.current.used())
  lapsing = years.lapsing_at_year_end(volume, total)
  as_reported = years.lapsing_at_year_end(volume, reported)

  <p class="outcome" role="status">
    if lapsing == 0 {
      "That keeps the whole permit."
    } else if lapsing < as_reported {
      "That saves {acre_feet(as_reported - lapsing)}."
    } else if lapsing > as_reported {
      "That leaves {acre_feet(lapsing - as_reported)} more lapsing."
    } else {
      "Use has to pass {acre_feet(volume - lapsing)} to save any."
    }
  </p>
  if total < reported {
    <p class="muted">"That's less than the {acre_feet(reported)} reported."</p>
  }
  <dl class="figures">
    <Figure label="Safe in {year + 1}" key_class="safe" volume={volume - lapsing}/>
    <Figure label="Lapsing in {year + 1}" key_class="lapsing" volume={lapsing}/>
  </dl>
}
