import test_tabs { css }
import server/scenarios { wait }
import ./history
import ./main { play }
import ./people { invited }
import ./permits { figures_in }
import ./reports { small_permit }

with scenarios

test "an officer puts right a report that erased a lapse, and the holder can't undo that"
    with test_tabs {
  play(() => {
    (ann, id) = small_permit([60; 8])
    home = ann.open_tab("/permits/{id}")
    home.click("Change 2024")
    home.type("Acre-feet used", "100")
    home.click("Save report")
    expect figures_in(home, ".verdict") == ["100", "0", "100", "0"]

    office = invited("olga", :officer).0.open_tab("/permits/{id}")
    office.click("Enter finding 2024")
    office.type("Acre-feet found", "60")
    office.type("Reason for the holder", "Meter read 60")
    expect office.texts(css(".effect dd")) == ["0 → 40", "0 → 0"]
    expect office.texts(css("dialog .alert")) == ["This leaves the holder worse off."]
    office.click("Save finding")
    wait(15s)
    expect figures_in(home, ".verdict") == ["60", "40", "100", "0"]
    expect home.is_visible("Use 100 acre-feet in 2027 to keep the whole permit.")
    expect home.texts(css(".years td:nth-child(2)"))[3] == "Finding 60 Reported 100"
    expect home.is_visible("Finding: Meter read 60")
    expect home.texts(css(".chart .counted b")) == ["60", "60", "60", "60", "60"]
    latest = ann.send(Server.history.of_permit(id, none)).events[0]
    expect latest.what == "Entered a finding of 60 acre-feet for 2024" and latest.author == "olga"

    home.click("Change 2024")
    expect home.has_text(css("dialog .alert"), "your report moves no figure")
    home.type("Acre-feet used", "90")
    home.click("Save report")
    expect home.is_visible(
      "Your report for 2024 is saved. It moves no figure, since the year has a finding."
    )
    expect home.texts(css(".years td:nth-child(2)"))[3] == "Finding 60 Reported 90"
    expect figures_in(home, ".verdict") == ["60", "40", "100", "0"]

    office.reload()
    office.click("Change finding 2024")
    expect office.value("Acre-feet found") == "60.00"
    office.type("Acre-feet found", "70")
    office.type("Reason for the holder", "Meter read low")
    expect office.texts(css(".effect dd")) == ["40 → 30", "0 → 0"]
    expect office.count(css("dialog .alert")) == 0
    office.click("Save finding")
    expect figures_in(office, ".verdict") == ["70", "30", "100", "0"]

    office.click("Withdraw finding 2024")
    expect office.texts(css(".effect dd")) == ["30 → 10", "0 → 0"]
    office.type("Why the finding is withdrawn", "Wrong meter")
    office.click("Withdraw the finding")
    expect figures_in(office, ".verdict") == ["90", "10", "100", "0"]
    expect office.texts(css(".years td:nth-child(2)"))[3] == "90"
  })
}
