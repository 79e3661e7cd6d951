// How commission is worked out, which everyone may read and a manager may change.
import ../../src/account
import ../../src/agency
import ./layout { Shell }
import ./settings_form { SettingsForm }

view PlanScreen() at "/plan" in Shell {
  live me = await Server.account.me()
  live agency = await Server.agency.get()

  <title>"Commission plan"</title>
  <h1>"Commission plan"</h1>
  if @me.role is :manager { <SettingsForm agency={@agency}/> }
}
