// One permit, for its holder or an officer.
import ../../share/units { Year }
import ../../src/permits
import ./layout { Shell }
import ./report_dialog { ReportDialog }
import ./standing_views { Verdict }
import ./volumes { acre_feet }
import ./years_table { YearsTable }

view PermitScreen(id: Text) at "/permits/{id}" in Shell {
  live permit = await Server.permits.one(id)
  live summary = @permit.summary
  live this_year = @permit.years.current.year
  var reporting: Year? = none

  <title>"{@summary.place}, permit {@summary.number}"</title>
  <header>
    <hgroup>
      <h1>{@summary.place}</h1>
      <p>
        "Permit {@summary.number} · {@summary.holder} · {acre_feet(@summary.volume)} a year from {@summary.source}"
      </p>
    </hgroup>
    if @permit.may_report {
      <button class="primary" on.click={@reporting = @this_year}>"Report {@this_year} use"</button>
    }
  </header>
  <Verdict volume={@summary.volume} years={@permit.years}/>
  <section>
    <h2>"Year by year"</h2>
    <YearsTable permit={@permit} on.report={@reporting = value}/>
  </section>
  if @reporting is some(year) and @permit.years.find(year) is some(record) {
    <ReportDialog permit={@permit} record={record} on.close={@reporting = none}/>
  }
}
