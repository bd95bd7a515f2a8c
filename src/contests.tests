import test_tabs { css, open_tab }
import server/scenarios { anonymous, kill, start }
import ./helpers { details, join_by_form, joined, signed_in }
import ./main { play }

test "a contest is added once, even if it's sent again after a crash" with scenarios {
  play(() => {
    admin = signed_in("admin")
    same_call = admin.with_header("idempotency-key", "k1")
    id = same_call.send(Server.contests.create(details("Spring Show")))
    kill()
    start([])
    expect same_call.send(Server.contests.create(details("Spring Show"))) == id
    expect admin.send(Server.contests.list()).size == 1
    expect anonymous().send(Server.contests.list()) fails e and e.kind is :signed_out
  })
}

test "an organizer adds a contest, and the latest is listed first" with scenarios, test_tabs {
  play(() => {
    admin = signed_in("admin")
    _ = admin.send(Server.contests.create(details("Summer Show", "2027-07-01")))
    _ = admin.send(Server.contests.create(details("Winter Fair", "2026-12-01")))
    tab = admin.open_tab("/")
    tab.click("New contest")
    tab.type("Title", "Spring Show")
    tab.type("Market or showground", "Hexham Mart")
    tab.type("Date", "2027-03-06")
    tab.click("Create contest")
    tab.visit("/")
    expect tab.texts(css(".contests h2")) == ["Summer Show", "Spring Show", "Winter Fair"]
  })
}

test "a new member has no contests, and can't add one" with scenarios, test_tabs {
  play(() => {
    _ = signed_in("admin").send(Server.contests.create(details("Spring Show")))
    tab = open_tab("/")
    join_by_form(tab, "ann")
    expect tab.is_visible("No contests yet") and not tab.is_visible("New contest")
    expect joined("bo").send(Server.contests.create(details("Mine"))) fails e
      and e.kind is :forbidden
    open_tab("/").click("Sign out")
    expect tab.is_visible("Sign in")
  })
}
