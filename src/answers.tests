import tasks
import test_tabs { css }
import server/scenarios
import ./helpers {
  anns_permit, answer_notice, answering, change_back_and_forth, details_for, invited,
  invited_officer, latest_event, move_to, seen_by, serve_notice, signed_in, wait_for_open_pages,
  withdraw_notice,
}
import ./main { play }

with scenarios

test "a holder gives and changes an answer until the last day ends" with test_tabs {
  play(() => {
    ((ann, id), olga) = (anns_permit(), invited_officer("olga"))
    serve_notice(olga, id)
    office = olga.open_tab("/permits/{id}")
    expect office.is_visible("No answer has been given.") and not office.is_visible("Answer")

    home = ann.open_tab("/permits/{id}")
    home.click("Answer")
    home.type("Your answer", "x".repeat(501))
    home.click("Save answer")
    expect home.is_visible("Keep the note to 500 characters.")
    home.type("Your answer", "New pump")
    home.click("Save answer")
    expect latest_event(ann, id) == "Answered the notice"
    home.click("Change answer")
    expect home.value("Your answer") == "New pump"
    home.type("Your answer", "New pump in March")
    home.click("Save answer")
    expect latest_event(ann, id) == "Changed the answer to the notice"
    wait_for_open_pages()
    expect office.texts(css(".answer q")) == ["New pump in March"]

    move_to("2027-04-30T23:59")
    answer_notice(signed_in("ann"), id, "\u{1F4A7}".repeat(500))
    move_to("2027-05-01T00:00")
    later = signed_in("ann")
    expect answer_notice(later, id) fails e
      and e.message == "The last day to answer was 2027-04-30."
    expect not later.open_tab("/permits/{id}").is_visible("Change answer")
  })
}

test "an answer is refused if it's blank, someone else's, or for a notice that has ended" {
  play(() => {
    ((ann, id), olga) = (anns_permit(), invited_officer("olga"))
    (bo, _) = invited("bo")
    serve_notice(olga, id)
    served = details_for(ann, id)
    blanks: [Note?] = [none, "", " \n\u{a0}"]
    for blank in blanks {
      expect answer_notice(ann, id, blank) fails e and e.message == "Write your answer."
    }

    expect answer_notice(olga, id) fails e and e.message == "Only the permit's holder can do that."
    expect bo.send(answering(served, "Mine")) fails e and e.kind is :not_found
    expect details_for(ann, id) == served

    withdraw_notice(olga, id)
    expect ann.send(answering(served, "Late")) fails e
      and e.message == "This permit has no open notice."
    serve_notice(olga, id)
    expect ann.send(answering(served, "Late")) fails e
      and e.message.starts_with("That notice has ended")
  })
}

test "an answer counts toward the daily limit, unless it changes nothing" {
  set_time_limit(2m)
  play(() => {
    ((ann, id), olga) = (anns_permit(), invited_officer("olga"))  // Her reports are eight changes.
    serve_notice(olga, id)
    change_back_and_forth(ann, id, 145, is_request: true)
    for answer in ["First", "First", "Second", "Second"] { answer_notice(ann, id, answer) }
    seen = seen_by(olga, id)
    expect answer_notice(ann, id, "Third") fails e
      and e.message.starts_with("You've made 300 changes")
    expect seen_by(olga, id).value == seen.value
      and details_for(ann, id).notice?.served.answer == "Second"
  })
}

test "of several answers that are sent at once, one is saved and the rest are refused" {
  play(() => {
    ((ann, id), olga) = (anns_permit([]), invited_officer("olga"))
    serve_notice(olga, id)
    served = details_for(ann, id)
    simulate(only: [], () => {
      replies = tasks.map_index(3, i => ann.post_call(answering(served, "Answer {i}")))
      expect replies.count(reply => reply.status() == 200) == 1
      winner = replies.find_where(reply => reply.status() == 200) else never
      expect details_for(ann, id).notice?.served.answer == "Answer {winner}"
    })
  })
}
