// One permit, for its holder or an officer.
import calls
import widgets/tabs
import widgets/toasts
import ../../share/units { Year }
import ../../share/volumes { acre_feet }
import ../../src/history
import ../../src/permits { Details }
import ./closing_views { ClosedPermitCard }
import ./history_list { HistoryList }
import ./layout { Shell }
import ./notice_views { OpenNoticeCard, PastNotices }
import ./permit_dialogs { PermitDialog, PermitJob }
import ./planner { Planner }
import ./standing_views { Verdict }
import ./use_chart { UseChart }
import ./year_dialogs { YearJob }
import ./years_table { YearsTable }

table Tab | label: Str {
  years   | "Year by year"
  notices | "Past notices"
  history | "History"
}

view PermitScreen(
  id: Text,
  edit tab: Tab = :years,
  edit before: Text? = none,
) at "/permits/{id}" in Shell {
  live permit = await Server.permits.one(id)
  live entries = await Server.history.of_permit(id, @before)
  live summary = @permit.summary
  live this_year = @permit.years.current.year
  live decision = calls.deciding_on(@permit.version)
  var open_dialog: PermitJob? = none

  // Only this view has the permit as it is after the save, and a finding may have come meanwhile.
  fn confirm_report(year: Year) {
    has_finding = @permit.years.find(year)?.finding is not none
    caveat = if has_finding { " It moves no figure, since the year has a finding." } else { "" }
    toasts.show("Your report for {year} is saved.{caveat}", kind: :success)
  }

  <title>"{@summary.place}, permit {@summary.number}"</title>
  <header>
    <hgroup>
      <h1>{@summary.place}</h1>
      <p>
        "Permit {@summary.number} · {@summary.holder} · {acre_feet(@summary.volume)} a year from {@summary.source}"
      </p>
    </hgroup>
    if @permit.may_decide {
      <button class="ghost" on.click={@open_dialog = :close}>"Close permit"</button>
      <button on.click={@open_dialog = :amend}>"Edit permit"</button>
      if @permit.notice is none
          and @summary.standing.lapsing > 0
          and @permit.years.current.excuse is none {
        <button on.click={@open_dialog = :notice(:serve)}>"Serve notice"</button>
      }
    }
    if @permit.may_report {
      <button
        class="primary"
        on.click={@open_dialog = :year(YearJob { job: :report, year: @this_year })}
      >
        "Report {@this_year} use"
      </button>
    }
  </header>
  if @permit.notice is some(notice) {
    <OpenNoticeCard permit={@permit} notice={notice} on.choose={@open_dialog = :notice(value)}/>
  }
  if @summary.is_closed {
    <ClosedPermitCard permit={@permit}/>
  } else {
    <Outlook permit={@permit}/>
  }
  <div class="stack">
    <tabs.Tabs
      id="record"
      aria-label="Record"
      items={Tab.all}
      selected={@tab}
      on.select={@tab = value}
    >
      view label(item) { "{item.label}" }
    </tabs.Tabs>
    <tabs.Panel id="record">
      match @tab {
        :years => <YearsTable permit={@permit} on.choose={@open_dialog = :year(value)}/>
        :notices => <PastNotices permit={@permit} on.choose={@open_dialog = :notice(value)}/>
        :history => <HistoryList page={@entries} before={edit @before}/>
      }
    </tabs.Panel>
  </div>
  if @open_dialog is some(job) {
    <PermitDialog
      permit={@permit}
      seen={@decision.seen}
      job={job}
      on.reported={confirm_report(value)}
      on.close={@open_dialog = none}
    />
  }
}

view Outlook(permit: Details) {
  <div class="outlook">
    <Verdict summary={permit.summary} years={permit.years} notice={permit.notice?.in_brief()}/>
    if permit.summary.standing.still_needed is some(needed) and needed > 0 {
      <Planner volume={permit.summary.volume} years={permit.years} key={permit.summary.used.units}/>
    }
  </div>
  <div class="card stack">
    <h2>"Acre-feet used each year"</h2>
    <UseChart volume={permit.summary.volume} years={permit.years}/>
  </div>
}
