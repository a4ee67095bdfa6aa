import tasks
import server/scenarios { TestClient, checkpoint, kill, set_peer, start, wait }
import ../share/units { AcreFeet }
import ./account { signed_in }
import ./closing
import ./excuses { excuse_year, seen_by }
import ./findings { find_use }
import ./history { latest_event }
import ./main { play }
import ./notice_mail { mail_since }
import ./notices { details_for, lapsing_permit, move_to, serve_notice, withdraw_notice }
import ./people { id_of, invited }
import ./register { amend_permit }
import ./reports { report_years }
import ./requests { ask_for }

with scenarios

pub fn reclaim_water(officer: TestClient, id: Str, note: Str = "Still unused") {
  officer.send(Server.reclaims.reclaim(seen_by(officer, id), note))
}

// The volume, what's safe, what's lapsing and what stands reclaimed.
pub fn water_of(client: TestClient, id: Str) -> List<AcreFeet> {
  summary = details_for(client, id).summary
  [summary.volume, summary.standing.safe, summary.standing.lapsing, summary.reclaimed]
}

// Moves the clock on, and signs in Ann and Olga again.
pub fn ann_and_olga_at(when: Str) -> (TestClient, TestClient) {
  move_to(when)
  (signed_in("ann"), signed_in("olga"))
}

test "only a request that was made by the end of the last day holds up a reclaim" {
  play(() => {
    (_, officer, id) = lapsing_permit()
    serve_notice(officer, id)
    ask_for(ann_and_olga_at("2027-04-30T23:59").0, id, 2026)
    (ann, olga) = ann_and_olga_at("2027-05-01T00:00")
    expect reclaim_water(olga, id) fails e
      and e.message == "A request that was made in time is still waiting."

    olga.send(Server.excuses.decline(seen_by(olga, id), 2026, "No plan"))
    stale = seen_by(olga, id)
    ask_for(ann, id, 2026)
    expect olga.send(Server.reclaims.reclaim(stale, "Unused")) fails e
      and e.code == "changed_elsewhere"
    expect reclaim_water(olga, id, note: " ") fails e and e.message == "Tell the holder why."
    expect reclaim_water(ann, id) fails e and e.kind is :forbidden
    reclaim_water(olga, id)
    expect water_of(ann, id) == [60, 60, 0, 40]
    expect details_for(ann, id).years.find(2026)?.is_waiting() == true
    expect latest_event(ann, id) == "Reclaimed 40 acre-feet, which left 60"
  })
}

test "a reclaim is refused if nothing is lapsing, and the notice stays open" {
  play(() => {
    (_, officer, id) = lapsing_permit([60, 60, 100, 60, 60, 60, 60, 60])
    serve_notice(officer, id)
    excuse_year(officer, id, 2026)
    (ann, olga) = ann_and_olga_at("2027-05-01T00:00")
    expect water_of(ann, id) == [100, 100, 0, 0]
      and details_for(ann, id).summary.standing.at_risk == 40
    expect reclaim_water(olga, id) fails e and e.message == "Nothing is lapsing."
    expect details_for(ann, id).notice is not none
    withdraw_notice(olga, id)
    expect details_for(ann, id).notice is none
  })
}

test "use that's reported before a reclaim saves water, and nothing afterward gives any back" {
  play(() => {
    (_, officer, id) = lapsing_permit()
    serve_notice(officer, id)
    (ann, olga) = ann_and_olga_at("2027-06-01T00:00")
    report_years(ann, id, 2027, [70.25])
    reclaim_water(olga, id)
    find_use(olga, id, 2025, 100)
    excuse_year(olga, id, 2026)
    expect water_of(ann, id) == [70.25, 70.25, 0, 29.75]
    expect reclaim_water(olga, id) fails e and e.message == "This permit has no open notice."

    // Nor does a correction count, either way.
    amend_permit(olga, id, terms => { terms.volume = 50 })
    expect water_of(ann, id) == [50, 50, 0, 29.75]
  })
}

type Break = sold | sold_and_bought_back | closed_and_reopened

test "nothing is reclaimed under a notice that a transfer or a closing ended" {
  play(() => {
    ((_, officer, id), (_, bo_id), how) = (lapsing_permit(), invited("bo"), each(Break.all))
    serve_notice(officer, id)
    if how is :closed_and_reopened {
      officer.send(Server.closing.close(seen_by(officer, id), "Surrendered"))
      officer.send(Server.closing.reopen(seen_by(officer, id)))
    } else {
      amend_permit(officer, id, terms => { terms.holder_id = bo_id })
    }

    ann_id = id_of(officer, "ann")
    if how is :sold_and_bought_back {
      amend_permit(officer, id, terms => { terms.holder_id = ann_id })
    }

    olga = ann_and_olga_at("2027-05-01T00:00").1
    expect reclaim_water(olga, id) fails e and e.message == "This permit has no open notice."
    amend_permit(olga, id, terms => { terms.volume = 90 })
    expect water_of(olga, id) == [90, 60, 30, 0]
  })
}

test "of two officers who reclaim at once, one succeeds, and the holder is told once" {
  set_time_limit(2m)
  play(() => {
    ((_, officer, id), _, served) = (lapsing_permit(), invited("otto", :officer), checkpoint())
    set_peer("smtp", :down)
    serve_notice(officer, id, amount: 15)
    expect mail_since(served).is_empty()
    kill()
    set_peer("smtp", :ok)
    start([])
    wait(10m)
    expect mail_since(served, "ann").size == 1

    (ann, olga) = ann_and_olga_at("2027-05-01T00:00")
    (officers, seen, since) = ([copy olga, signed_in("otto")], seen_by(olga, id), checkpoint())
    simulate(only: [], () => {
      replies =
        tasks.map_index(2, i => officers[i].post_call(Server.reclaims.reclaim(seen, "Unused")))
      expect replies.count(reply => reply.status() == 200) == 1
    })

    expect water_of(ann, id) == [85, 60, 25, 15]
    expect mail_since(since) == [
      "On 1 May 2027, an officer reclaimed 15 acre-feet from your permit A-1. That left 85 acre-feet a year."
        + "\n\nTheir reason: Unused\n\nhttps://app.example/permits/{id}\n",
    ]
  })
}

test "taking everything closes the permit, which can't then be reopened or edited" {
  play(() => {
    (_, officer, id) = lapsing_permit([])
    serve_notice(officer, id, amount: 100)
    (ann, olga) = ann_and_olga_at("2027-05-01T00:00")
    reclaim_water(olga, id)
    kill()
    start([])
    expect water_of(ann, id) == [0, 0, 0, 100] and details_for(ann, id).summary.is_closed
    expect latest_event(ann, id) == "Reclaimed 100 acre-feet, which closed the permit"
    expect olga.send(Server.closing.reopen(seen_by(olga, id))) fails e
      and e.message == "A reclaim closed this permit, so only reversing that reopens it."
    expect amend_permit(olga, id, terms => { terms.volume = 5 }) fails e
      and e.message == "This permit has been closed."
  })
}
