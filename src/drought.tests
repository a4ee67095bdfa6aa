import tasks
import test_tabs { css }
import server/scenarios { TestClient }
import ./helpers {
  add_permit, figures_in, invited, invited_officer, report_years, signed_in, three_permits,
  wait_for_open_pages,
}
import ./main { play }

with scenarios

fn all_candidates(officer: TestClient, year: Year) -> Seen<List<Version>> {
  Seen.of(officer.send(Server.drought.candidates(year)).permits.map(row => row.version))
}

test "an officer excuses a drought for the permits that they tick" with test_tabs {
  play(() => {
    _ = three_permits()
    tab = signed_in("admin").open_tab("/drought")
    expect tab.count(css(".candidates tbody tr")) == 3
    tab.type("Year of the drought", "2022")

    // A-1 began after 2022. Excusing it brings in 2021, for which the others have no report.
    expect tab.texts(css(".candidates td:nth-child(n+5)"))
      == ["800", "200 → 500", "300 → 0", "Worse off", "60", "0 → 10.5", "10.5 → 0", "Worse off"]
    tab.click("Select A-2")
    tab.click("Excuse 1 permit")
    expect tab.has_text(css("dialog .alert"), "This leaves A-2 worse off")
    tab.click("Excuse the year")
    expect tab.is_visible("2022 is excused for 1 permit.")
    expect tab.count(css(".candidates tbody tr")) == 1 and tab.is_disabled("Excuse 0 permits")
    tab.click("Permits")
    expect figures_in(tab, ".totals") == ["2,050.5", "1,550.5", "10.5", "500", "0"]
  })
}

test "nothing is excused if one of the permits has changed, or is the officer's own" {
  play(() => {
    ((ann, ann_id), (olga, olga_id)) = (invited("ann"), invited("olga", :officer))
    (_, second) = (add_permit(ann_id), add_permit(ann_id, number: "A-2"))
    _ = add_permit(olga_id, number: "O-1")
    stale = all_candidates(olga, 2025)
    expect stale.value.size == 2
    report_years(ann, second, 2025, [1000])
    expect olga.send(Server.drought.declare(stale, 2025, "")) fails e
      and e.code == "changed_elsewhere"

    with_her_own = all_candidates(signed_in("admin"), 2025)
    expect olga.send(Server.drought.declare(with_her_own, 2025, "")) fails e
      and e.kind is :forbidden
    expect ann.send(Server.drought.declare(with_her_own, 2025, "")) fails e and e.kind is :forbidden
    expect all_candidates(olga, 2025).value.size == 2
  })
}

test "a drought is stopped by a change to a ticked permit, and not by ticking or by another's"
    with test_tabs {
  play(() => {
    (ann, ann_id) = invited("ann")
    ids = ["A-1", "A-2", "A-3"].map(number => add_permit(ann_id, number: number))
    tab = signed_in("admin").open_tab("/drought")
    tab.click("Select A-1")
    is_ticked = each(true, false)
    report_years(ann, ids[if is_ticked { 0 } else { 2 }], 2027, [1000])
    wait_for_open_pages()
    tab.click("Select A-2")
    tab.click("Excuse 2 permits")
    tab.click("Excuse the year")
    expect tab.is_visible("2027 is excused for 2 permits.") == not is_ticked
  })
}

test "of two officers who declare the same drought at once, one succeeds" {
  play(() => {
    simulate(only: [], () => {
      _ = three_permits()
      officers = [signed_in("admin"), invited_officer("olga")]
      declaring = Server.drought.declare(all_candidates(officers[0], 2026), 2026, "")
      replies = tasks.map_index(2, i => officers[i].post_call(declaring))
      expect replies.count(reply => reply.status() == 200) == 1
      expect all_candidates(officers[0], 2026).value.is_empty()
    })
  })
}

test "a drought is saved for every permit once, even if the server crashes or its disk fails" {
  play(() => {
    ((ann, ann_id), admin) = (invited("ann"), signed_in("admin"))
    ids = ["A-1", "A-2"].map(number => add_permit(ann_id, number: number))
    declaring = Server.drought.declare(all_candidates(admin, 2026), 2026, "")
    same_call = admin.with_header("idempotency-key", "drought")
    _ = simulate(() => same_call.post_call(declaring))
    same_call.send(declaring)
    for id in ids {
      expect ann.send(Server.history.of_permit(id, none)).events.size == 2
    }
  })
}
