// The first screen. A holder gets a card for each of their permits, and an officer the register.
import icons { Icon }
import extra/data_table { Query }
import ../../src/account
import ../../src/permits { Listed }
import ./advice
import ./closing_views { ClosedPermits }
import ./layout { Shell }
import ./notice_views { NoticeAlert }
import ./permit_form { NewPermitDialog }
import ./register_table { RegisterTable }
import ./standing_views { MissingReports, StandingFigures, StatusBadge }

// The register's search, filters and order are in the address, so Back returns to the same rows.
view PermitsScreen(
  edit search: Text = "",
  edit filter: Text = "",
  edit sort: Text = "",
  edit page: Int = 1,
  edit page_size: Int = 25,
) at "/" in Shell {
  live everything = await Server.permits.list()
  live open = @everything.filter(it => not it.summary.is_closed)
  live closed = @everything.filter(it => it.summary.is_closed).map(it => it.summary)
  live is_officer = await Server.account.is_officer()
  live own = @open
    .filter(it => it.summary.is_own)
    .sorted_by(it => (Int(it.summary.status), it.summary.number[..]))
  var is_adding = false

  <title>"Permits"</title>
  if @is_officer {
    <header>
      <hgroup>
        <h1>"Register of permits"</h1>
        <p>"Volumes are in acre-feet a year."</p>
      </hgroup>
      <button class="primary" on.click={@is_adding = true}>"New permit"</button>
    </header>
    <RegisterTable
      open={@open}
      closed={@closed}
      query={Query {
        search: @search,
        filter: @filter,
        sort: @sort,
        page: @page,
        page_size: @page_size,
      }}
      on.query={(@search, @filter, @sort, @page, @page_size) = value.parts()}
    />
    if not @own.is_empty() { <h2>"Your own permits"</h2> }
  } else {
    <h1>"Your permits"</h1>
    if @everything.is_empty() { <NoPermits/> }
  }
  <div class="permit-cards">
    for listed in @own { <PermitCard listed={listed}/> }
  </div>
  <ClosedPermits summaries={@closed}/>
  if @is_adding { <NewPermitDialog on.close={@is_adding = false}/> }
}

view NoPermits() {
  <div class="empty">
    <Icon name={icons.droplets}/>
    <h2>"No permits yet"</h2>
    <p>"Yours will be here once an officer of the river authority has entered it."</p>
  </div>
}

view PermitCard(listed: Listed) {
  (summary, standing) = (listed.summary, listed.summary.standing)

  <div class="card stack permit-card">
    <header class="row">
      <hgroup>
        <h2><a href="/permits/{summary.id}">{summary.place}</a></h2>
        <p>"Permit {summary.number} · {summary.source}"</p>
      </hgroup>
      <span class="end"><StatusBadge status={summary.status}/></span>
    </header>
    if listed.notice is some(notice) { <NoticeAlert notice={notice} standing={standing}/> }
    <StandingFigures standing={standing}/>
    <p class="advice">{advice.headline(summary, listed.notice)}</p>
    <MissingReports years={summary.unreported}/>
  </div>
}
