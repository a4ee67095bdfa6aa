import test_tabs { open_tab }
import server/scenarios { anonymous }
import ./account { join_by_form }
import ./main { play }

with scenarios

test "a newcomer has no permits, and a visitor is asked to sign in" with test_tabs {
  play(() => {
    expect anonymous().send(Server.permits.list()) fails e and e.kind is :signed_out
    tab = open_tab("/")
    join_by_form(tab, "ann")
    expect tab.is_visible("No permits yet")
    open_tab("/").click("Sign out")
    expect tab.is_visible("Sign in") and not tab.is_visible("No permits yet")
  })
}
