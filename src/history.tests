import calls { Edit }
import test_tabs { css }
import server/scenarios { TestClient }
import ../share/years { Report }
import ./main { play }
import ./people { invited }
import ./reports { anns_permit }

with scenarios

pub fn latest_event(client: TestClient, permit_id: Str) -> Text {
  copy client.send(Server.history.of_permit(permit_id))[0].what
}

test "the history has each change with its author, and keeps a corrected figure" with test_tabs {
  play(() => {
    (ann, id) = anns_permit(2025, [300])
    corrected = Report { used: 1250.5, note: "Meter was misread" }
    _ = ann.send(Server.reports.save(id, 2025, Edit<Report?>.of(Report { used: 300 }, corrected)))
    _ = ann.send(Server.reports.save(id, 2025, Edit<Report?>.of(corrected, corrected)))

    tab = ann.open_tab("/permits/{id}")
    tab.click("History")
    expect tab.texts(css(".history .what")) == [
      "Changed the report for 2025 from 300 to 1,250.5 acre-feet",
      "Reported 300 acre-feet for 2025",
      "Entered permit A-1 for ann, with 1,000 acre-feet a year from 2025",
    ]
    expect tab.texts(css(".history q")) == ["Meter was misread"]
    expect tab.texts(css(".history small")).map(text => Text(text.cut(',').0))
      == ["ann · Mar 1", "ann · Mar 1", "Admin · Mar 1"]
    expect invited("bo").0.send(Server.history.of_permit(id)) fails e and e.kind is :not_found
  })
}
