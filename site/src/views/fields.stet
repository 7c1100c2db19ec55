// Fields for numbers. Each takes its entry at Enter or when it's left, and if it can't use the
// entry, it goes back to what it had and says why.
import widgets/toasts
import ../rules/cloth { Repeat, Shrinkage, max_repeat, max_shrinkage, min_repeat }
import ../rules/money { read_cents }
import ../rules/numbers { within }
import ../rules/stock { Stock, max_stock }
import ../rules/stretching { Percentage, max_percentage, min_percentage }
import ../rules/units { read_shrinkage, shrinkage_number }
import ../workroom

pub view Field<T: Copy + Owned>(
  label: Str,
  unit: Str,
  text: Str,
  advice: Str,
  read: fn(Str) -> T?,
  on.enter: T,
) {
  // The advice is a toast, since a line under the field would move whatever is being clicked next.
  fn enter(typed: Str) {
    number = read(typed) else return toasts.show("{label}: {advice}", kind: :warning)
    on.enter(number)
  }

  <label class="field">
    {label}
    <span class="input">
      <input
        aria-label={label}
        inputmode="decimal"
        autocomplete="off"
        value={text}
        on.change={enter(value)}
      />
      <span>{unit}</span>
    </span>
  </label>
}

pub view LengthField(label: Str, length: Int, low: Int, high: Int, on.enter: Int) {
  live units = workroom.units

  <Field
    label={label}
    unit={@units.short}
    text={@units.number(length)}
    advice="enter {@units.number(low)} to {@units.short_text(high)}."
    read={typed => within(@units.read(typed), low, high)}
    on.enter={on.enter(value)}
  />
}

pub view RepeatField(label: Str, repeat: Repeat, on.enter: Repeat) {
  live units = workroom.units

  <Field
    label={label}
    unit={@units.short}
    text={@units.repeat_number(repeat)}
    advice="enter {@units.number(min_repeat)} to {@units.short_text(max_repeat)}."
    read={typed => @units.read_repeat(typed)}
    on.enter={on.enter(value)}
  />
}

pub view ShrinkageField(label: Str, shrinkage: Shrinkage, on.enter: Shrinkage) {
  <Field
    label={label}
    unit="%"
    text={shrinkage_number(shrinkage)}
    advice="enter 0 to {max_shrinkage}%, with up to two decimals."
    read={typed => read_shrinkage(typed)}
    on.enter={on.enter(value)}
  />
}

pub view StockField(label: Str, stock: Stock, on.enter: Stock) {
  live units = workroom.units

  <Field
    label={label}
    unit={@units.long}
    text={if stock == 0 { "" } else { @units.stock_number(stock) }}
    advice="enter 0 to {@units.stock_text(max_stock)}, or leave it blank."
    read={typed => @units.read_stock(typed)}
    on.enter={on.enter(value)}
  />
}

pub view PercentageField(label: Str, percentage: Percentage, on.enter: Percentage) {
  <Field
    label={label}
    unit="%"
    text="{percentage}"
    advice="enter a whole number from {min_percentage} to {max_percentage}."
    read={typed => stretching.read_percentage(typed)}
    on.enter={on.enter(value)}
  />
}

pub view CountField(label: Str, unit: Str = "", count: Int, high: Int, on.enter: Int) {
  <Field
    label={label}
    unit={unit}
    text="{count}"
    advice="enter a whole number from 1 to {high}."
    read={typed => within(typed.trim().to_int(), 1, high)}
    on.enter={on.enter(value)}
  />
}

// A blank field stands for 0.
pub view MoneyField(label: Str, cents: Int, high: Int, on.enter: Int) {
  <Field
    label={label}
    unit=""
    text={if cents == 0 { "" } else { "{cents / 100}.{(cents % 100).zero_pad(2)}" }}
    advice="enter an amount such as 48.50."
    read={typed => if typed.is_blank() { 0 } else { within(read_cents(typed), 0, high) }}
    on.enter={on.enter(value)}
  />
}
