// The ways in which a permit's standing is drawn.
import locale
import ../../share/lapse { Preview, Standing, Status }
import ../../share/reclaiming { NoticeInBrief }
import ../../share/units { AcreFeet, Volume, Year }
import ../../share/volumes { acre_feet, figure, percent_of }
import ../../share/years { Years }
import ../../src/permits { Summary }
import ./advice

// What a holder most needs to know, at the top of the permit's screen.
pub view Verdict(summary: Summary, years: Years, notice: NoticeInBrief?) {
  live standing = years.standing(summary.volume)
  live current = years.current

  <div class="card stack verdict">
    <div class="row"><StatusBadge status={@standing.status()}/></div>
    <h2>{advice.headline(summary, notice)}</h2>
    <p class="reasons">{advice.reasons(summary.volume, years, summary.is_own).join(" ")}</p>
    <StandingFigures standing={@standing}>
      <Figure label="Whole permit" volume={summary.volume}/>
      if summary.reclaimed > 0 { <Figure label="Reclaimed" volume={summary.reclaimed}/> }
      <Figure label="Used in {@current.year}" volume={@current.used()}/>
    </StandingFigures>
    <MissingReports years={years.unreported()}/>
  </div>
}

// The bar and the figures that it shows. `children` is any further figures.
pub view StandingFigures(standing: Standing, children: view()) {
  <SplitBar safe={standing.safe} at_risk={standing.at_risk} lapsing={standing.lapsing}/>
  <dl class="figures">
    <Figure label="Safe" key_class="safe" volume={standing.safe}/>
    if standing.at_risk > 0 {
      <Figure label="Of that, at risk" key_class="at-risk" volume={standing.at_risk}/>
    }
    <Figure label="Lapsing" key_class="lapsing" volume={standing.lapsing}/>
    children()
  </dl>
}

pub view Figure(label: Str, volume: AcreFeet, key_class: Literal? = none) {
  <div>
    <dt>
      if key_class is some(name) { <i class="key {name}"></i> }
      {label}
    </dt>
    <dd>{figure(volume)} <small>" ac-ft"</small></dd>
  </div>
}

// The figures are always beside this, so a screen reader can skip it.
pub view SplitBar(safe: AcreFeet, at_risk: AcreFeet, lapsing: AcreFeet) {
  live whole = safe + lapsing

  <div class="split-bar" aria-hidden="true">
    <i class="safe" style.width="{percent_of(safe - at_risk, @whole)}%"></i>
    <i class="at-risk" style.width="{percent_of(at_risk, @whole)}%"></i>
    <i class="lapsing" style.width="{percent_of(lapsing, @whole)}%"></i>
  </div>
}

pub view StatusBadge(status: Status) {
  match status {
    :lapsing => <span class="badge danger">"Lapsing"</span>
    :at_risk => <span class="badge warning">"At risk"</span>
    :safe => <span class="badge success">"Safe"</span>
  }
}

pub view MissingReports(years: List<Year>) {
  if not years.is_empty() {
    <p class="alert warning">
      "There's no report for {locale.list(years.map(year => "{year}"), :disjunction)}. That counts as no use until one is made."
    </p>
  }
}

// What a decision about a year's excuse or finding would change.
pub view Effect(preview: Preview) {
  (before, after) = (preview.before, preview.after)

  <dl class="figures effect">
    <Shift label="Acre-feet lapsing" from={before.lapsing} to={after.lapsing}/>
    <Shift label="Acre-feet at risk" from={before.at_risk} to={after.at_risk}/>
  </dl>
  if after.is_worse_than(before) {
    <p class="alert warning">"This leaves the holder worse off."</p>
  } else if preview.setback is some(setback) {
    <p class="alert warning">
      "This could leave the holder worse off later. "
      "With no more use, {acre_feet(setback.to)} would be lapsing when {setback.year} ends, in place of {figure(setback.from)}."
    </p>
  }
}

// What a new volume or first year would change.
pub view TermsEffect(before: Standing, after: Standing) {
  <dl class="figures effect">
    <Shift label="Acre-feet safe" from={before.safe} to={after.safe}/>
    <Shift label="Acre-feet lapsing" from={before.lapsing} to={after.lapsing}/>
  </dl>
  if after.safe < before.safe {
    <p class="alert warning">
      "This takes away {acre_feet(before.safe - after.safe)} of safe water."
    </p>
  } else if after.lapsing > before.lapsing {
    <p class="alert warning">
      "Extra water is lapsing at once, unless it's entered as a new permit."
    </p>
  } else if after.is_worse_than(before) {
    <p class="alert warning">
      "This puts {acre_feet(after.at_risk - before.at_risk)} more at risk this year."
    </p>
  }
}

pub view Shift(label: Str, from: Volume, to: Volume) {
  <div><dt>{label}</dt><dd>"{figure(from)} → {figure(to)}"</dd></div>
}
