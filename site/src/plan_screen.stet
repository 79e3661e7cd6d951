// How commission is worked out, which everyone may read and a manager may change.
import calls
import icons { Icon }
import widgets/dialog
import ../../share/money { Currency }
import ../../share/tiers { Tiers }
import ../../src/account
import ../../src/agency
import ../../src/plans { ListedPlan }
import ./layout { Shell }
import ./plan_forms { NewPlanDialog, PlanEditor }
import ./settings_form { SettingsForm }
import ./show

view PlanScreen() at "/plan" in Shell {
  live me = await Server.account.me()
  live agency = await Server.agency.get()
  live listed = await Server.plans.list()
  live is_manager = @me.role is :manager
  var is_adding = false

  <title>"Commission plan"</title>
  <header>
    <hgroup>
      <h1>"Commission plan"</h1>
      <p>
        "A month's total sales set one rate for all of its bookings. Each is paid after its trip departs."
      </p>
    </hgroup>
    if @is_manager {
      <button class="primary" on.click={@is_adding = true}>
        <Icon name={icons.plus}/>"New tiers"
      </button>
    }
  </header>
  if @listed.is_empty() {
    <p class="empty">"No tiers have been set yet. Bookings can be accepted once they are."</p>
  }
  for entry in @listed key entry.plan.starts {
    <PlanCard listed={entry} currency={@agency.currency} is_manager={@is_manager}/>
  }
  if @is_manager { <SettingsForm agency={@agency}/> }
  if @is_adding {
    <NewPlanDialog
      latest={@listed.first()?.plan}
      today={@agency.today}
      on.close={@is_adding = false}
    />
  }
}

view PlanCard(listed: ListedPlan, currency: Currency, is_manager: Bool) {
  live decision = calls.deciding_on(listed.plan)
  live starts = show.month(listed.plan.starts)
  var is_editing = false

  <article class="card stack plan">
    <div class="row">
      <h2>
        if listed.last_month is some(last) {
          if last == listed.plan.starts { {@starts} } else { "{@starts} to {show.month(last)}" }
        } else {
          "From {@starts}"
        }
      </h2>
      if listed.period is :current { <span class="badge success">"In force"</span> }
      if listed.is_fixed {
        <span class="muted end">
          "Fixed, since a month has ended and a statement has used them"
        </span>
      } else if listed.may_change {
        <button
          class="end"
          aria-label="Change the tiers from {@starts}"
          on.click={@is_editing = true}
        >
          "Change"
        </button>
      } else if is_manager {
        <span class="muted end">
          "Another manager has to change these, since they price a booking of yours"
        </span>
      }
      if listed.may_change and listed.period is :future {
        <button
          class="ghost"
          aria-label="Remove the tiers from {@starts}"
          on.click={
            if await dialog.confirm("Remove these tiers?", accept: "Remove", is_destructive: true) {
              await Server.plans.remove(@decision.seen)
            }
          }
        >
          "Remove"
        </button>
      }
    </div>
    <Staircase tiers={listed.plan.tiers} currency={currency}/>
    if @is_editing {
      <PlanEditor
        plan={listed.plan}
        prices_closed_month={listed.prices_closed_month}
        on.close={@is_editing = false}
      />
    }
  </article>
}

view Staircase(tiers: Tiers, currency: Currency) {
  <ol class="staircase">
    for i, tier in tiers key i {
      <li style.padding-top="{0.75 + 0.6 * F64(i)}rem">
        <strong>{show.rate(tier.rate)}</strong>
        " from {show.round_money(tier.from, currency)}"
      </li>
    }
  </ol>
}
