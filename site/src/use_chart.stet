// A bar for each recent year's use, drawn against the permit and the part of it that's lapsing.
import widgets/tooltips
import ../../share/units { AcreFeet, Volume }
import ../../share/volumes { acre_feet, figure, percent_of }
import ../../share/years { YearRecord, YearRole, Years }

const usual_year_count = 12

pub view UseChart(volume: Volume, years: Years) {
  live shown = recent_years(years)
  live standing = years.standing(volume)
  live top = top_of_scale(volume, @shown)

  <figure class="chart">
    <div class="plot">
      <Band kind="lapsing" from={@standing.safe} to={volume} top={@top}/>
      <Band
        kind="at-risk"
        from={@standing.safe - @standing.at_risk}
        to={@standing.safe}
        top={@top}
      />
      <div class="limit" style.bottom="{percent_of(volume, @top)}%">
        <span>"Permit" <b>{figure(volume)}</b></span>
      </div>
      <ol aria-label="Acre-feet used each year">
        for record in @shown {
          <Bar record={record} role={years.role_of(record)} top={@top}/>
        }
      </ol>
    </div>
    <figcaption class="row">
      <span><i class="key counted"></i>"Last five counted years"</span>
      <span><i class="key earlier"></i>"Earlier"</span>
      <span><i class="key excused"></i>"Excused"</span>
      <span><i class="key current"></i>"This year so far"</span>
      if @standing.lapsing > 0 { <span><i class="key zone lapsing"></i>"Lapsing"</span> }
      if @standing.at_risk > 0 { <span><i class="key zone at-risk"></i>"At risk"</span> }
    </figcaption>
  </figure>
  <tooltips.Tooltips/>
}

// These always reach back to the oldest of the five counted years, however many were excused since.
fn recent_years(years: Years) -> List<YearRecord> {
  usual_start = years.current.year - usual_year_count + 1
  start = min(usual_start, years.last_counted().first()?.year else usual_start)
  years.all().filter(record => record.year >= start)
}

// A bar that's far over the permit is cut short, so that it doesn't flatten the others.
fn top_of_scale(volume: Volume, shown: [YearRecord]) -> AcreFeet {
  highest: AcreFeet = shown.map(record => record.used()).max() else 0
  highest.clamp(volume, volume + volume)
}

view Band(kind: Literal, from: AcreFeet, to: AcreFeet, top: AcreFeet) {
  if from < to {
    <div
      class="band zone {kind}"
      style.bottom="{percent_of(from, top)}%"
      style.height="{percent_of(to - from, top)}%"
    ></div>
  }
}

view Bar(record: YearRecord, role: YearRole, top: AcreFeet) {
  live description = describe(record)

  <li class="year {role.name}" aria-label={@description} data-tip={@description}>
    <div class="bar" style.height="{percent_of(min(record.used(), top), top)}%">
      <b>
        if record.total() is some(used) { "{figure(used)}" } else { "?" }
      </b>
    </div>
    <span class="label">
      <span class="wide-only">"{record.year}"</span>
      <span class="narrow-only">"’{(record.year % 100).zero_pad(2)}"</span>
      if record.excuse is some(excuse) { <small class="wide-only">{excuse.reason.name}</small> }
    </span>
  </li>
}

fn describe(record: YearRecord) -> Text {
  source = if record.finding is none { "" } else { ", by an officer's finding" }
  used = record.total().map(total => acre_feet(total) + source) else "no report"
  excuse = record.excuse else return "{record.year}: {used}"
  "{record.year}: {used}, excused for {excuse.reason.name}"
}
