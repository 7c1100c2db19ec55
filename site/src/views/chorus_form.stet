// What the buyer knows about the chorus: its sizes, the cloth's price, and any that's in stock.
import ../rules/money { Price, max_cents }
import ../workroom { change }
import ./fields { MoneyField, StockField }
import ./size_form { SizeButtons, SizeForm }

pub view ChorusForm() {
  fn set_price(cents: Int) {
    price: Price? = if cents == 0 { none } else { Price { cents, per: workroom.units } }
    change(it => it.price = price)
  }

  <section aria-label="Chorus">
    <h2>"Chorus"</h2>
    <SizeForm/>
    <div class="pairs">
      <SizeButtons/>
      <MoneyField
        label="Price a {workroom.units.word}"
        cents={workroom.current.price.map(it => it.cents_per(workroom.units)) else 0}
        high={max_cents}
        on.enter={set_price(value)}
      />
    </div>
    <StockField
      label="Cloth in stock"
      stock={workroom.stock}
      on.enter={change(it => it.stock = value)}
    />
    <p class="hint">
      "One length for the whole chorus, not yet shrunk. It only makes whole costumes."
    </p>
  </section>
}
