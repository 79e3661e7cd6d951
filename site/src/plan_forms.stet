// The manager's forms for adding a set of tiers, and for changing one.
import editing { Draft }
import icons { Icon }
import time { Date }
import widgets/dialog
import ../../share/tiers { Plan, Tier, Tiers, max_tiers }
import ../../src/plans
import ./parts { Field, typed_year_problem }
import ./show

const example_tiers: Tiers = [
  Tier { from: 0, rate: 5 },
  Tier { from: 20_000, rate: 7 },
  Tier { from: 40_000, rate: 9 },
]

// The first plan is offered for this month, and a later one as a copy of the latest for next month.
fn suggested_plan(latest: Plan?, today: Date) -> Plan {
  previous = latest else return Plan { starts: today.year_month(), tiers: example_tiers }
  after = if previous.starts > today.year_month() { previous.starts } else { today.year_month() }
  Plan { starts: after.plus_months(1) else after, tiers: previous.tiers }
}

pub view NewPlanDialog(latest: Plan?, today: Date, on.close) {
  var draft = Draft<Plan>.blank().preset((edit new) => new.set(suggested_plan(latest, today)))

  <dialog.Dialog aria-label="New tiers" on.close={on.close()}>
    <form
      edits={edit @draft}
      key="new"
      on.submit={
        await Server.plans.add(form)
        on.close()
      }
    >
      <h2>"New tiers"</h2>
      <Field
        label="First month"
        type="month"
        placeholder="YYYY-MM"
        value={edit @draft.starts}
        form-problem={typed_year_problem(@draft.starts.text(), today)}
        required
      />
      <TierFields tiers={edit @draft.tiers}/>
      <Buttons on.cancel={on.close()}/>
    </form>
  </dialog.Dialog>
}

pub view PlanEditor(plan: Plan, prices_closed_month: Bool, on.close) {
  var draft = Draft.of(plan.tiers)

  <dialog.Dialog aria-label="Change tiers" on.close={on.close()}>
    <form
      edits={edit @draft}
      key={plan.starts}
      on.submit={
        await Server.plans.update(plan.starts, form)
        on.close()
      }
    >
      <h2>"Tiers from {show.month(plan.starts)}"</h2>
      <p class="muted">
        "Any bookings that are already accepted under these tiers will be repriced."
      </p>
      if prices_closed_month {
        <p class="alert warning">"Months that have ended will be repriced."</p>
      }
      <TierFields tiers={edit @draft}/>
      <Buttons on.cancel={on.close()}/>
    </form>
  </dialog.Dialog>
}

view TierFields(edit tiers: Draft<Tiers>) {
  for i, _ in @tiers key i {
    <div class="pair">
      <Field
        label="Tier {i + 1} starts at"
        inputmode="decimal"
        value={edit @tiers[i].from}
        readonly={i == 0}
        required
      />
      <Field
        label="Tier {i + 1} rate (%)"
        inputmode="decimal"
        value={edit @tiers[i].rate}
        required
      />
    </div>
  }
  <div class="row">
    <button
      type="button"
      class="ghost small"
      disabled={@tiers.size >= max_tiers}
      on.click={_ = @tiers.add()}
    >
      <Icon name={icons.plus}/>"Add a tier"
    </button>
    <button
      type="button"
      class="ghost small"
      disabled={@tiers.size <= 1}
      on.click={_ = @tiers.pop()}
    >
      <Icon name={icons.minus}/>"Remove the top tier"
    </button>
  </div>
}

view Buttons(on.cancel) {
  <footer>
    <button class="primary">"Save tiers"</button>
    <button type="button" on.click={on.cancel()}>"Cancel"</button>
  </footer>
}
