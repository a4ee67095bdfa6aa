// What every decision checks, and in which order.
import server/scenarios
import ./closing
import ./helpers {
  anns_permit, close_permit, invited_officer, report_years, seen_by, serve_notice, take_back_excuse,
  withdraw_finding, withdraw_notice,
}
import ./main { play }

with scenarios

test "a blank reason is refused only once nothing else is wrong" {
  play(() => {
    ((ann, id), olga) = (anns_permit(), invited_officer("olga"))
    expect take_back_excuse(olga, id, 2025, note: " ") fails e
      and e.message == "2025 isn't excused."
    expect withdraw_finding(olga, id, 2025, note: " ") fails e
      and e.message == "2025 has no finding."
    expect withdraw_notice(olga, id, note: " ") fails e
      and e.message == "This permit has no open notice."
    expect serve_notice(olga, id, amount: 41, note: " ") fails e
      and e.message == "Enter more than 0, and at most the 40 acre-feet lapsing."

    stale = seen_by(olga, id)
    report_years(ann, id, 2027, [5])
    expect olga.send(Server.closing.close(stale, " ")) fails e and e.code == "changed_elsewhere"
    expect close_permit(olga, id, note: " ") fails e and e.message == "Tell the holder why."
    close_permit(olga, id)
    expect olga.send(Server.closing.close(stale, " ")) fails e
      and e.message == "This permit has been closed."
  })
}
