// The planner, in which someone tries a total for this year.
import test_tabs { BrowserTab, css, open_blank_tab }
import server/scenarios { TestClient }
import ../share/units { Volume }
import ../share/volumes { figure }
import ./helpers {
  amend_permit, ann_and_olga_at, anns_permit, details_for, figures_in, invited_officer,
  report_years, signed_in, water_of,
}
import ./main { play }
import ./permits { Summary }

with scenarios, test_tabs

const field = "Total acre-feet in 2027"
const not_plain = "Enter a plain number such as 1.50, with at most 2 decimal places."
const out_of_range = "Enter a volume from 0 to 1,000,000,000 acre-feet."

// Its verdict and remarks, any complaint, and then its figures.
fn said_by_planner(tab: BrowserTab) -> List<Text> {
  tab.texts(css(".planner p"))
    + tab.texts(css(".planner .field-error"))
    + figures_in(tab, ".planner")
}

test "the planner shows where a total would leave the permit, and saves nothing" {
  play(() => {
    (ann, id) = anns_permit([800, 300, 500, 0, 410, 50], volume: 1000, first_year: 2022)
    tab = ann.open_tab("/permits/{id}")
    expect tab.is_visible("Use has to pass 500 acre-feet to save any.")
    expect figures_in(tab, ".planner") == ["500", "500"]
    tab.type(field, "720.5")
    expect tab.is_visible("That saves 220.5 acre-feet.")
    expect figures_in(tab, ".planner") == ["720.5", "279.5"]
    tab.type("Percent of the permit", "100")
    expect tab.is_visible("That keeps the whole permit.")
    expect figures_in(tab, ".planner") == ["1,000", "0"]
    expect details_for(ann, id).summary.used == 50
  })
}

test "the planner's total has no needless zeros, and can be typed with a comma" {
  play(() => {
    (ann, id) = anns_permit([0, 0, 0, 0, 0, 85], volume: 1000, first_year: 2022)
    tab = ann.open_tab("/permits/{id}")
    expect tab.value(field) == "85"
    tab.type("Percent of the permit", "100")
    expect tab.value(field) == "1000"
    tab.type(field, "90.50")
    expect tab.value(field) == "90.50" and figures_in(tab, ".planner") == ["90.5", "909.5"]
    tab.type(field, "1,000")
    expect figures_in(tab, ".planner") == ["1,000", "0"]
  })
}

test "a total that can't be reported gets only a word on what's wrong, and a blank gets nothing" {
  play(() => {
    ((ann, id), _) = (anns_permit(), invited_officer("olga"))
    tab = ann.open_tab("/permits/{id}")
    for (text, problem) in [("99.999", not_plain), ("100 ac-ft", not_plain), ("-5", out_of_range)] {
      tab.type(field, "99.99")
      expect said_by_planner(tab) == ["That saves 39.99 acre-feet.", "99.99", "0.01"]
      tab.type(field, text)
      expect said_by_planner(tab) == [problem]
    }

    tab.type("Percent of the permit", "100")
    expect said_by_planner(tab) == ["That keeps the whole permit.", "100", "0"]
    tab.type(field, "-5")
    tab.type(field, "")
    expect said_by_planner(tab).is_empty()
    tab.press("tab")
    expect said_by_planner(tab).is_empty()
  })
}

test "a total below what's reported is answered for, and the planner says that it's less" {
  play(() => {
    ((ann, id), _) = (anns_permit(), invited_officer("olga"))
    report_years(ann, id, 2027, [90])
    (tab, less) = (ann.open_tab("/permits/{id}"), "That's less than the 90 acre-feet reported.")
    expect said_by_planner(tab) == ["Use has to pass 90 acre-feet to save any.", "90", "10"]
    tab.type(field, "70")
    expect said_by_planner(tab) == ["That leaves 20 acre-feet more lapsing.", less, "70", "30"]
    tab.type("Percent of the permit", "50")
    expect said_by_planner(tab) == ["That leaves 30 acre-feet more lapsing.", less, "60", "40"]
    expect (tab.value(field), tab.value("Percent of the permit")) == ("50", "50")

    tab.click("Change 2027")
    tab.type("Acre-feet used", "70")
    tab.click("Save report")
    expect tab.value(field) == "70"
    expect water_of(ann_and_olga_at("2028-01-01T00:00").0, id) == [100, 70, 30, 0]
  })
}

// ## The slider

test "the arrow keys move the planner's slider, though a step isn't a whole hundredth" {
  play(() => {
    (ann, id) = anns_permit([], volume: 1000, first_year: 2022)
    amend_permit(signed_in("admin"), id, terms => { terms.volume = 36.5 })
    tab = ann.open_tab("/permits/{id}")
    for _ in 0..3 { tab.press_in("Percent of the permit", "arrowright") }
    expect tab.value(field) == "1.09"
  })
}

test "the slider stays wherever it's put, for any volume" (hundredths: u16) {
  set_time_limit(2m)
  play(() => {
    (ann, id) = anns_permit([], volume: 1000, first_year: 2022)
    volume = Volume.units(Int(hundredths) + 1)
    amend_permit(signed_in("admin"), id, terms => { terms.volume = volume })
    tab = ann.open_tab("/permits/{id}")
    for percent in ["1", "2", "33", "99", "100", "99", "0"] {
      tab.type("Percent of the permit", percent)
      expect tab.value("Percent of the permit") == percent
    }
  })
}

// ## Any entry

type Hundredths = Int where 0 <= it <= 12_000
type Spelling = plain | padded | extra_digit | with_unit | negative | with_comma | too_large | blank

fn spelled(total: Volume, spelling: Spelling) -> Text {
  match spelling {
    :plain => "{total}"
    :padded => " {total} "
    :extra_digit => "{total}9"
    :with_unit => "{total} ac-ft"
    :negative => "-{total}"
    :with_comma => "{total}".replace(".", ",")
    :too_large => "100000000{total}"
    :blank => " "
  }
}

fn open_in(language: Str, client: TestClient, id: Str) -> BrowserTab {
  client.open_tab("/guide", browser: language).close()  // This signs that browser in.
  tab = open_blank_tab(language)
  tab.set_language(language)
  tab.visit("/permits/{id}")
  tab
}

// The report's form is the judge of what an entry means, and the server of what it would leave.
test "whatever is typed, the planner says what reporting it would do" (
  reported: Hundredths,
  typed: Hundredths,
  spelling: Spelling,
  is_german: Bool,
) {
  set_time_limit(2m)
  play(() => {
    ((ann, id), _) = (anns_permit(), invited_officer("olga"))
    so_far = Volume.units(reported % 10_000)  // With full use there's no planner.
    report_years(ann, id, 2027, [so_far])
    tab = open_in(if is_german { "de" } else { "en" }, ann, id)
    text = spelled(Volume.units(typed), spelling)
    tab.type(field, text)
    (said, figures) = (said_by_planner(tab), figures_in(tab, ".planner"))

    tab.click("Change 2027")
    tab.type("Acre-feet used", text)
    tab.click("Save report")
    refusals = tab.texts(css("dialog .field-error"))
    if not refusals.is_empty() {
      expect said == if text.is_blank() { [] } else { refusals }
      return
    }

    Summary { standing, used, .. } = details_for(ann, id).summary
    expect figures
      == [figure(standing.safe - standing.at_risk), figure(standing.lapsing + standing.at_risk)]
    expect said.any(it => it.starts_with("That's less than")) == (used < so_far)
  })
}

test "a total that the slider or a report puts in the field is read in any language" {
  play(() => {
    ((ann, id), olga) = (anns_permit(), invited_officer("olga"))
    amend_permit(olga, id, terms => { terms.volume = 2000.5 })
    report_years(ann, id, 2027, [1000.12])
    tab = open_in(each("en", "de", "ar"), ann, id)
    tab.press_in(field, "enter")
    expect said_by_planner(tab)[1..] == ["1,000.12", "1,000.38"]
    tab.type("Percent of the permit", "75")
    expect said_by_planner(tab) == ["That saves 500.25 acre-feet.", "1,500.37", "500.13"]
  })
}
