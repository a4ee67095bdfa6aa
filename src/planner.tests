// The planner's figures are those of the total in its field.
import test_tabs { BrowserTab, css }
import server/scenarios
import ./main { play }
import ./notices { lapsing_permit }
import ./permits { figures_in }
import ./reclaims { ann_and_olga_at, water_of }
import ./reports { report_years }

with scenarios, test_tabs

const field = "Total acre-feet in 2027"
const not_plain = "Enter a plain number such as 1.50, with at most 2 decimal places."
const out_of_range = "Enter a volume from 0 to 1,000,000,000 acre-feet."

// Its verdict and remarks, any complaint, and then its figures.
fn said_by_planner(tab: BrowserTab) -> List<Text> {
  tab.texts(css(".planner p"))
    + tab.texts(css(".planner .field-error"))
    + figures_in(tab, ".planner")
}

test "a total that can't be reported gets only a word on what's wrong, and a blank gets nothing" {
  play(() => {
    (ann, _, id) = lapsing_permit()
    tab = ann.open_tab("/permits/{id}")
    for (text, problem) in [("99.999", not_plain), ("100 ac-ft", not_plain), ("-5", out_of_range)] {
      tab.type(field, "99.99")
      expect said_by_planner(tab) == ["That saves 39.99 acre-feet.", "99.99", "0.01"]
      tab.type(field, text)
      expect said_by_planner(tab) == [problem]
    }

    tab.type("Percent of the permit", "100")
    expect said_by_planner(tab) == ["That keeps the whole permit.", "100", "0"]
    tab.type(field, "-5")
    tab.type(field, "")
    expect said_by_planner(tab).is_empty()
    tab.press("tab")
    expect said_by_planner(tab).is_empty()
  })
}

test "a total below what's reported is answered for, and the planner says that it's less" {
  play(() => {
    (ann, _, id) = lapsing_permit()
    report_years(ann, id, 2027, [90])
    (tab, less) = (ann.open_tab("/permits/{id}"), "That's less than the 90 acre-feet reported.")
    expect said_by_planner(tab) == ["Use has to pass 90 acre-feet to save any.", "90", "10"]
    tab.type(field, "70")
    expect said_by_planner(tab) == ["That leaves 20 acre-feet more lapsing.", less, "70", "30"]
    tab.type("Percent of the permit", "50")
    expect said_by_planner(tab) == ["That leaves 30 acre-feet more lapsing.", less, "60", "40"]
    expect (tab.value(field), tab.value("Percent of the permit")) == ("50", "50")

    tab.click("Change 2027")
    tab.type("Acre-feet used", "70")
    tab.click("Save report")
    expect tab.value(field) == "70"
    expect water_of(ann_and_olga_at("2028-01-01T00:00").0, id) == [100, 70, 30, 0]
  })
}
