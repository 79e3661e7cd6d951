// The manager's form for the agency's currency and time zone.
import editing { Draft }
import text_search
import widgets/combobox
import widgets/toasts
import ../../share/money { Currency }
import ../../src/agency { Agency, Settings }

pub view SettingsForm(agency: Agency) {
  live zones = Server.agency.zones()
  var search = ""
  var draft = Draft.of(Settings { currency: agency.currency, zone: agency.zone })

  <section>
    <h2>"Currency and time zone"</h2>
    <form
      edits={edit @draft}
      key="settings"
      on.submit={
        await Server.agency.update(form)
        toasts.show("The settings have been saved.", kind: :success)
      }
    >
      <div class="columns">
        <label>
          "Currency"
          <select value={edit @draft.currency}>
            for currency in Currency.all {
              <option value={currency}>"{currency.label} ({currency.code})"</option>
            }
          </select>
        </label>
        <label>
          "Time zone"
          <combobox.SelectField
            value={edit @draft.zone}
            options={@zones.map(all => matching_zones(all, @search))}
            saved={zone_option(agency.zone)}
            on.search={@search = value}
          />
        </label>
      </div>
      <p class="muted">
        "A trip becomes payable at the midnight after it departs, in this time zone."
      </p>
      <footer><button>"Save settings"</button></footer>
    </form>
  </section>
}

fn zone_option(zone: Str) -> combobox.Option {
  combobox.Option { value: zone, label: zone.replace("_", " ") }
}

fn matching_zones(zones: [Text], search: Str) -> List<combobox.Option> {
  zones.map(zone => zone_option(zone)).filter(option => text_search.contains(option.label, search))
}
