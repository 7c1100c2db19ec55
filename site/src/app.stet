// A cutting table for plaid, which tells a costume buyer how much cloth matched seams will take.
import site
import ./views/cutting_table { CuttingTable }
import ./views/plaid { PlaidFills }
import ./views/summary { Summary }
import ./workroom

const config = site.Config { base: "./" }

view Page() {
  <div class="app">
    <PlaidFills/>
    <header class="masthead">
      <h1>"On the Stripe"</h1>
      <p>{workroom.current.title}</p>
    </header>
    <main>
      <Summary/>
      <CuttingTable/>
    </main>
  </div>
}
