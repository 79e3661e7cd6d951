// What a request asks for, and what approving it would do.
import ../../share/booking { Details }
import ../../share/money { Currency }
import ../../src/proposals { Forecast, Proposal }
import ./change { Change }
import ./show

// `details` are the accepted ones.
pub view ProposalView(proposal: Proposal, details: Details, currency: Currency) {
  <div class="proposal">
    <div>
      <h3>"Asked for"</h3>
      <ul class="asked">
        for (name, from, to) in show.differences(details, proposal.asked, currency) key name {
          <li><Change name={name} from={from} to={to}/></li>
        }
      </ul>
      <p>"Reason: {proposal.reason}"</p>
    </div>
    <ForecastList forecast={proposal.forecast} details={details} currency={currency}/>
  </div>
}

pub view ForecastList(forecast: Forecast, details: Details, currency: Currency) {
  Forecast { now, if_approved } = forecast

  <div>
    <h3>"If it's approved"</h3>
    <ul class="forecast">
      <li>
        <Change
          name="Rate for {show.month(details.month())}"
          from={show.rate(now.rate)}
          to={show.rate(if_approved.rate)}
        />
      </li>
      <li>
        <Change
          name="Payable now"
          from={show.money(now.payable, currency)}
          to={show.money(if_approved.payable, currency)}
        />
      </li>
      <li>
        <Change
          name="Waiting"
          from={show.money(now.waiting, currency)}
          to={show.money(if_approved.waiting, currency)}
        />
      </li>
    </ul>
  </div>
}
