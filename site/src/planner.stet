// Lets someone try a total for this year, and see where it would leave the permit. Nothing is
// saved.
import editing { Draft }
import ../../share/units { Volume }
import ../../share/volumes { acre_feet, figure, percent_of }
import ../../share/years { Years }
import ./layout { Field }
import ./standing_views { Figure }

// A field shows this as "85", where it would show the Volume itself as "85.00".
fn entry_of(volume: Volume) -> Draft<Volume> {
  var entry = Draft<Volume>.blank()
  editing.enter(edit entry, figure(volume).replace(",", ""))
  entry
}

fn share_of(volume: Volume, percent: Int) -> Volume {
  Volume.units(volume.units * percent.clamp(0, 100) / 100)
}

pub view Planner(volume: Volume, years: Years) {
  var typed = entry_of(years.current.used())
  var slid_to = 0
  live year = years.current.year

  // Water that has been reported can't be unused again.
  live total = max(@typed.value() else 0, years.current.used())
  live lapsing = years.lapsing_at_year_end(volume, @total)
  live saved = years.lapsing_at_year_end(volume, years.current.used()) - @lapsing

  // A percent is rounded to make a volume, so working it out again could undo the slider's step.
  live percent = if share_of(volume, @slid_to) == @total {
    @slid_to
  } else {
    percent_of(@total, volume).to_int_clamped(0, 100)
  }

  fn choose_percent(chosen: Int) {
    @slid_to = chosen
    @typed = entry_of(share_of(volume, chosen))
  }

  <div class="card stack planner">
    <h2>"What would more use save?"</h2>
    <Field
      label="Total acre-feet in {@year}"
      inputmode="decimal"
      value={edit @typed}
      data-never-store=""
    />
    <input
      type="range"
      aria-label="Percent of the permit"
      min="0"
      max="100"
      value={@percent}
      on.input={choose_percent(value)}
    />
    <p class="outcome" role="status">
      if @lapsing == 0 {
        "That keeps the whole permit."
      } else if @saved > 0 {
        "That saves {acre_feet(@saved)}."
      } else {
        "Use has to pass {acre_feet(volume - @lapsing)} to save any."
      }
    </p>
    <dl class="figures">
      <Figure label="Safe in {@year + 1}" key_class="safe" volume={volume - @lapsing}/>
      <Figure label="Lapsing in {@year + 1}" key_class="lapsing" volume={@lapsing}/>
    </dl>
  </div>
}
