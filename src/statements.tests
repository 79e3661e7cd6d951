import tasks
import server/scenarios { kill, start, wait }
import ./agency
import ./bookings
import ./helpers { accepted, details, issue_next, manager_with_plan, next_due, seen }
import ./main { play }
import ./people { id_of, invited }

test "a later cancellation reprices a paid month on the next statement, and the first stays as it was"
    with scenarios {
  play(() => {
    (mia, ann) = (manager_with_plan(), invited("ann"))
    _ = accepted(ann, mia, details("A1", 6_000, departs: "2027-02-20"))
    canceled = accepted(ann, mia, details("A2", 4_000))
    _ = accepted(ann, mia, details("A3", 1_000, departs: "2027-03-01"))
    expect issue_next(mia, ann) == 480
    first = ann.send(Server.statements.get(id_of(ann), 1))

    ann.send(Server.bookings.cancel(seen(ann, canceled), ""))
    expect issue_next(mia, ann) == -180
    wait(15h)
    expect issue_next(mia, ann) == 50

    kill()
    start([])
    expect ann.send(Server.statements.get(id_of(ann), 1)) == first
    expect ann.send(Server.statements.list()).issued.map(it => it.amount.units)
      == [48_000, -18_000, 5_000]
    expect ann.send(Server.statements.get(id_of(ann), each(0, 5))) fails e and e.kind is :not_found
  })
}

test "two managers who issue a statement at once don't pay it twice" with scenarios {
  play(() => {
    (mia, max, ann) = (manager_with_plan(), invited("max", :manager), invited("ann"))
    _ = accepted(ann, mia, details("A1", departs: "2027-02-20"))
    issuing = Server.statements.issue(next_due(ann))
    replies = tasks.map([mia, max], manager => manager.post_call(issuing))
    expect replies.count(reply => reply.status() < 300) == 1
    expect replies.count(reply => reply.contains("already been issued")) == 1
    expect ann.send(Server.statements.list()).issued.size == 1
  })
}

test "a statement isn't issued if a trip has departed since the manager saw it" with scenarios {
  play(() => {
    (mia, ann) = (manager_with_plan(), invited("ann"))
    _ = accepted(ann, mia, details("A1", departs: "2027-02-20"))
    _ = accepted(ann, mia, details("A2", departs: "2027-03-01"))
    stale = next_due(ann)
    wait(15h)
    expect mia.send(Server.statements.issue(stale)) fails e
      and e.message.starts_with("This statement has changed")
    expect issue_next(mia, ann) == 100
    expect mia.send(Server.statements.issue(next_due(ann))) fails e
      and e.message == "Nothing has changed since the last statement."
  })
}

test "nobody issues their own statement, or reads another adviser's" with scenarios {
  play(() => {
    (mia, ann, bo) = (manager_with_plan(), invited("ann"), invited("bo"))
    _ = accepted(ann, mia, details("A1", departs: "2027-02-20"))
    issuing = Server.statements.issue(next_due(ann))
    expect ann.send(issuing) fails e and e.kind is :forbidden
    mia.send(Server.people.set_role(id_of(ann), :manager))
    expect ann.send(issuing) fails e
      and e.message == "Another manager has to issue your own statement."
    mia.send(issuing)
    expect bo.send(Server.statements.get(id_of(ann), 1)) fails e and e.kind is :not_found
    expect bo.send(Server.statements.list()) == StatementList { next: [], issued: [] }
  })
}

test "the currency is fixed once a statement has been issued" with scenarios {
  play(() => {
    (mia, ann) = (manager_with_plan(), invited("ann"))
    _ = accepted(ann, mia, details("A1", departs: "2027-02-20"))
    _ = issue_next(mia, ann)
    saved = agency.Settings { currency: :usd, zone: "UTC" }
    expect mia.send(Server.agency.update(calls.Edit.of(saved, agency.Settings {
      ..saved,
      currency: :eur,
    }))) fails e
      and e.message == "Statements have been issued in USD, so the currency can't change."
    _ = mia.send(Server.agency.update(calls.Edit.of(saved, agency.Settings {
      ..saved,
      zone: "Europe/Rome",
    })))
  })
}
