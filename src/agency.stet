// The agency's currency and time zone.
import calls { Edit }
import time { Date }
import tzdata
import server/backend { Now, Staff, Tx, User }
import ../share/money { Currency }
import ./state { State }

pub data Agency { currency: Currency, zone: Text, today: Date }

export query get(_: User, db: State, now: Now) -> Agency {
  Agency { currency: db.settings.currency, zone: db.settings.zone, today: db.today(now) }
}

export query zones(_: Staff) -> List<Text> { tzdata.names() }

// What the manager's form edits. `zone` is none while that field is blank.
pub data Settings { currency: Currency, zone: Text? }

export mutation update(_: Staff, edit db: State, edit tx: Tx, change: Edit<Settings>) -> Settings {
  typed = change.over(Settings { currency: db.settings.currency, zone: db.settings.zone })
  zone = typed.zone else ""
  if tzdata.load(zone) is none {
    fail calls.invalid("Choose a time zone from the list.", field: "zone")
  }

  if db.would_reopen(zone, tx.now) {
    fail calls.invalid(
      "It's still last month there, and that month has been closed. Try again tomorrow.",
      field: "zone",
    )
  }

  if typed.currency != db.settings.currency and db.statements.size() > 0 {
    code = db.settings.currency.code
    fail calls.invalid(
      "Statements have been issued in {code}, so the currency can't change.",
      field: "currency",
    )
  }

  today = db.today(tx.now)
  db.settings = state.Settings { currency: typed.currency, zone }
  if db.today(tx.now) < today and db.statements.size() > 0 {
    fail calls.invalid(
      "That would turn the date back. Try again when it's the same date in both zones.",
      field: "zone",
    )
  }

  typed
}
