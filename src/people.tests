import tasks
import test_tabs { css, open_tab }
import server/scenarios { TestClient, anonymous, checkpoint }
import ./account { mailed_code, signed_in }
import ./main { play }
import ./people
import ./reset
import ./roles { Role }

// Returns someone whom the manager has invited, signed in.
pub fn invited(name: Str, role: Role = :adviser) -> TestClient {
  follow_link(send_invitation(signed_in("mia"), name, role))
  signed_in(name)
}

// Returns an adviser who is called Ann, whatever their address begins with.
pub fn invited_as_ann(mailbox: Str) -> TestClient {
  follow_link(send_invitation(signed_in("mia"), mailbox, :adviser, called: "Ann"))
  signed_in(mailbox)
}

// Returns the code in the link.
fn send_invitation(manager: TestClient, name: Str, role: Role, called: Str? = none) -> Text {
  since = checkpoint()
  manager.send(Server.people.invite(called else name, "{name}@example.com", role))
  mailed_code(name, since)
}

fn follow_link(code: Str) {
  anonymous().send(Server.reset.set_password(code, "a-password"))
}

pub fn id_of(person: TestClient) -> Text { person.send(Server.account.me()).id }

test "a manager invites another, demotes them, and disables them" with scenarios, test_tabs {
  play(() => {
    (office, since) = (signed_in("mia").open_tab("/people"), checkpoint())
    office.type("Their name", "ann")
    office.type("Their email", "ann@example.com")
    office.type("Their role", "manager")
    office.click("Invite")
    anonymous().send(Server.reset.set_password(mailed_code("ann", since), "a-password"))

    ann = signed_in("ann")
    expect ann.send(Server.people.list()).size == 2
    office.click("Change ann@example.com")
    office.click("Make an adviser")
    expect ann.send(Server.people.list()) fails e and e.kind is :forbidden
    office.click("Change ann@example.com")
    office.click("Disable")
    expect ann.send(Server.people.list()) fails e and e.kind is :signed_out
  })
}

test "an adviser can't invite anyone, give a role or disable an account" with scenarios {
  play(() => {
    (ann, bo) = (invited("ann"), invited("bo"))
    inviting = Server.people.invite("cy", "cy@example.com", :adviser)
    expect ann.send(inviting) fails e and e.kind is :forbidden
    for id in [id_of(ann), id_of(bo), id_of(signed_in("mia"))] {
      expect ann.send(Server.people.set_role(id, :manager)) fails e and e.kind is :forbidden
      expect ann.send(Server.people.set_disabled(id, true)) fails e and e.kind is :forbidden
    }
  })
}

test "a manager can disable another, even the first, but not themselves" with scenarios {
  play(() => {
    (ann, first) = (invited("ann", :manager), signed_in("mia"))
    _ = ann.send(Server.people.set_disabled(id_of(first), true))
    expect first.send(Server.people.list()) fails e and e.kind is :signed_out
    expect ann.send(Server.people.set_disabled(id_of(ann), true)) fails e and e.kind is :forbidden
  })
}

test "a manager's unused invitations are withdrawn when she's disabled or made an adviser"
    with scenarios, test_tabs {
  (dismissing, undoing) = each(("Disable", "Enable"), ("Make an adviser", "Make a manager"))
  play(() => {
    (mia, max) = (signed_in("mia"), invited("max", :manager))
    zeds = send_invitation(mia, "zed", :manager)
    _ = send_invitation(mia, "yan", :manager)
    yans = send_invitation(max, "yan", :manager)

    office = max.open_tab("/people")
    office.click("Change mia@example.com")
    office.click(dismissing)
    expect office.texts(css("main > .columns li small"))
      == ["mia@example.com", "max@example.com", "yan@example.com"]
    expect office.texts(css("dialog p")) == ["These unused invitations had been sent by Manager"]
    expect office.texts(css("dialog li")) == ["zed zed@example.com"]
    office.click("Close")
    office.click("Change mia@example.com")
    office.click(undoing)
    expect office.count(css("dialog li")) == 0 and not office.is_visible("zed@example.com")

    expect follow_link(zeds) fails _
    follow_link(yans)
    follow_link(send_invitation(max, "zed", :adviser))
    expect signed_in("zed").send(Server.account.me()).role == :adviser
  })
}

test "an invitation that's sent just as its sender is dismissed doesn't stand" with scenarios {
  (is_disabled, is_sent_first) = (each(false, true), each(false, true))
  play(() => {
    (mia, max) = (signed_in("mia"), invited("max", :manager))
    id = id_of(mia)
    dismissing = if is_disabled {
      Server.people.set_disabled(id, true)
    } else {
      Server.people.set_role(id, :adviser)
    }

    _ = tasks.map([is_sent_first, not is_sent_first], is_sending => if is_sending {
      mia.post_call(Server.people.invite("zed", "zed@example.com", :manager))
    } else {
      max.post_call(dismissing)
    })

    expect max.send(Server.people.list()).map(it => it.name) == ["Manager", "max"]
  })
}

// ## Against a plain list

type Name = mia | max | zed | yan
type Act = invite | accept | withdraw | disable | enable | demote | promote
type Steps = List<(Name, Act, Name)> where it.size <= 16

// `sender` is none once they've accepted.
data Modeled {
  is_manager: Bool = true,
  is_disabled: Bool = false,
  sender: Name? = none,
  code: Text = "",
}

test "whatever managers do, an invitation lasts just while its last sender is one of them" (
  steps: Steps,
) with scenarios {
  set_time_limit(2m)
  play(() => {
    _ = invited("max", :manager)
    var model = Map.of([Name.mia, :max], name => (name, Modeled {}))
    var links = List<Text>()
    for (who, act, whom) in [(Name.mia, Act.invite, Name.zed), (:max, :invite, :yan)] + steps {
      if who == whom or not managers(model).has(who) { continue }
      manager = signed_in(who.name)
      take_step(edit model, manager, who, act, whom)
      if model.get(whom) is some(person) and person.sender is not none { links.push(person.code) }
      standing = managers(model)
      model.retain((_, person) => person.sender is none or standing.any(it => person.sender == it))

      listed = manager.send(Server.people.list()).map(it => (it.email, it.is_invited))
      expected = model.map((name, it) => (Text("{name.name}@example.com"), it.sender is not none))
      expect listed.sorted() == expected.sorted()
    }

    for code in Set.of(links) {
      person = model.values().first_where(it => it.code == code and it.sender is not none)
      if person is none { expect follow_link(code) fails _ }
      if person?.is_disabled == false { follow_link(code) }
    }
  })
}

fn managers(model: Map<Name, Modeled>) -> List<Name> {
  model.keys().filter(name => {
    model[name].is_manager and not model[name].is_disabled and model[name].sender is none
  })
}

// Takes a step on both the server and the model, if it applies to that person.
fn take_step(edit model: Map<Name, Modeled>, manager: TestClient, who: Name, act: Act, whom: Name) {
  may_follow = model.get(whom) is some(it) and it.sender is not none and not it.is_disabled
  if act is :invite and (may_follow or not model.has(whom)) {
    model[whom] = Modeled { sender: who, code: send_invitation(manager, whom.name, :manager) }
    return
  }

  listed = manager.send(Server.people.list())
  id = listed.first_where(it => it.email == "{whom.name}@example.com")?.id else return
  match act {
    :invite => {}
    :accept => if may_follow {
      follow_link(model[whom].code)
      model[whom].sender = none
    }
    :withdraw => if model[whom].sender is not none {
      manager.send(Server.people.withdraw(id))
      _ = model.swap_remove(whom)
    }
    :disable | :enable => {
      _ = manager.send(Server.people.set_disabled(id, act is :disable))
      model[whom].is_disabled = act is :disable
    }
    :demote | :promote => {
      _ = manager.send(
        Server.people.set_role(id, if act is :promote { :manager } else { :adviser })
      )
      model[whom].is_manager = act is :promote
    }
  }
}
