// What the buyer knows about the cloth.
import ../rules/cloth { max_width, min_width }
import ../rules/pattern { Pattern, max_allowance }
import ../rules/tartan { Tartan }
import ../rules/units { Units }
import ../workroom { change, change_cloth }
import ./fields { LengthField, RepeatField, ShrinkageField }
import ./plaid { Weave }

pub view ClothForm() {
  live bolt = workroom.cloth

  <section aria-label="Cloth">
    <header><h2>"Cloth"</h2><UnitChoice/></header>
    <TartanChoice/>
    <div class="pairs">
      <LengthField
        label="Usable width"
        length={@bolt.width}
        low={min_width}
        high={max_width}
        on.enter={change_cloth(it => it.width = value)}
      />
      <LengthField
        label="Seam allowance"
        length={workroom.pattern.allowance}
        low={0}
        high={max_allowance}
        on.enter={workroom.revise(@bolt, Pattern { ..workroom.pattern, allowance: value })}
      />
      <RepeatField
        label="Repeat along"
        repeat={@bolt.repeat_along}
        on.enter={change_cloth(it => it.repeat_along = value)}
      />
      <RepeatField
        label="Repeat across"
        repeat={@bolt.repeat_across}
        on.enter={change_cloth(it => it.repeat_across = value)}
      />
      <ShrinkageField
        label="Shrinks along"
        shrinkage={@bolt.shrinkage_along}
        on.enter={change_cloth(it => it.shrinkage_along = value)}
      />
      <ShrinkageField
        label="Shrinks across"
        shrinkage={@bolt.shrinkage_across}
        on.enter={change_cloth(it => it.shrinkage_across = value)}
      />
    </div>
    <p class="hint">"Measure it on the bolt. The table shows it once it's been shrunk."</p>
    <label>
      <input
        type="checkbox"
        role="switch"
        checked={@bolt.is_one_way}
        on.change={change_cloth(it => it.is_one_way = checked)}
      />
      "One-way cloth"
    </label>
    <p class="hint">"It has a nap, or its plaid looks different upside down."</p>
  </section>
}

view UnitChoice() {
  <div class="segmented" role="group" aria-label="Units">
    for choice in Units.all {
      <button
        class="small"
        aria-pressed={workroom.units == choice}
        on.click={change(it => it.units = choice)}
      >
        {choice.short}
      </button>
    }
  </div>
}

view TartanChoice() {
  <div class="tartans" role="group" aria-label="Colours">
    for choice in Tartan.all {
      <button
        class="plain"
        aria-label={choice.label}
        data-tip={choice.label}
        aria-pressed={workroom.current.tartan == choice}
        on.click={change(it => it.tartan = choice)}
      >
        <svg viewBox="0 0 100 100" aria-hidden="true">
          <Weave tartan={choice} width={100.0} height={100.0}/>
        </svg>
      </button>
    }
  </div>
}
