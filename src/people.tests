import test_tabs
import server/scenarios { anonymous, checkpoint }
import ./helpers { id_of, invited, mailed_code, new_show, signed_in }
import ./main { play }
import ./people
import ./reset
import ./setup

test "an admin invites someone as an organizer, demotes them, and disables them"
    with scenarios, test_tabs {
  play(() => {
    (office, since) = (signed_in("admin").open_tab("/account"), checkpoint())
    office.click("People")
    office.click("Invite someone")
    office.type("Their name", "ann")
    office.type("Their email", "ann@example.com")
    office.type("Their role", "organizer")
    office.click("Invite")
    anonymous().send(Server.reset.set_password(mailed_code("ann", since), "a-password"))

    ann = signed_in("ann")
    expect ann.send(Server.people.list()).size == 2
    office.click("Change ann@example.com")
    office.click("Make member")
    expect ann.send(Server.people.list()) fails e and e.kind is :forbidden
    office.click("Change ann@example.com")
    office.click("Disable")
    expect ann.send(Server.people.list()) fails e and e.kind is :signed_out
  })
}

test "organizers can't give a role, or change their equals or an admin" with scenarios {
  play(() => {
    (ann, _) = (invited("ann", :organizer), invited("bo", :organizer))
    inviting = Server.people.invite("cy", "cy@example.com", :organizer)
    expect ann.send(inviting) fails e and e.kind is :forbidden
    for person in ann.send(Server.people.list()) {
      expect ann.send(Server.people.set_disabled(person.id, true)) fails e and e.kind is :forbidden
    }
  })
}

test "an admin can disable another, even the first, but not themselves" with scenarios {
  play(() => {
    (ann, first) = (invited("ann", :admin), signed_in("admin"))
    ann.send(Server.people.set_disabled(id_of(ann, "admin"), true))
    expect first.send(Server.people.list()) fails e and e.kind is :signed_out
    expect ann.send(Server.people.set_disabled(id_of(ann, "ann"), true)) fails e
      and e.kind is :forbidden
  })
}

const not_for_a_rival = "They're in a contest that you've entered, so ask another organizer."

test "a contestant who is made an organizer can't lock out a rival or the judge" with scenarios {
  play(() => {
    (show, other) = (new_show(), new_show("Winter Fair"))
    (ann, _, _) = (show.contestant("ann"), show.contestant("bo"), show.appointed_judge())
    _ = other.contestant("cy")
    show.organizer.send(Server.people.set_role(id_of(show.organizer, "ann"), :organizer))
    for name in ["bo", "jude"] {
      id = id_of(ann, name)
      expect ann.send(Server.people.set_disabled(id, true)) fails e and e.message == not_for_a_rival
      show.organizer.send(Server.people.set_disabled(id, true))
      expect ann.send(Server.people.set_disabled(id, false)) fails e
        and e.message == not_for_a_rival
    }

    expect ann.send(Server.people.set_disabled(id_of(ann, "cy"), true)) succeeds
  })
}

test "a contestant who is made an organizer can't touch the judge's invitation" with scenarios {
  play(() => {
    show = new_show()
    (ann, admin) = (show.contestant("ann"), show.organizer)
    inviting = Server.people.invite("jude", "jude@example.com", :member)
    admin.send(inviting)
    admin.send(Server.setup.appoint_judge(show.id, id_of(admin, "jude")))
    admin.send(Server.people.set_role(id_of(admin, "ann"), :organizer))
    expect ann.send(inviting) fails e and e.message == not_for_a_rival
    expect ann.send(Server.people.withdraw(id_of(ann, "jude"))) fails e
      and e.message == not_for_a_rival
  })
}

test "a contestant who is made an admin can still disable a rival" with scenarios {
  play(() => {
    show = new_show()
    (ann, _) = (show.contestant("ann"), show.contestant("bo"))
    show.organizer.send(Server.people.set_role(id_of(show.organizer, "ann"), :admin))
    expect ann.send(Server.people.set_disabled(id_of(ann, "bo"), true)) succeeds
  })
}
