// The bar along the top.
import icons { Icon }
import widgets/tabs
import ../screens { Screen }
import ../undoing
import ../workroom

pub view Masthead() {
  <header class="masthead">
    <svg
      class="mark"
      viewBox="0 0 {workroom.cloth.true_across()} {workroom.cloth.true_along()}"
      preserveAspectRatio="none"
      aria-hidden="true"
    >
      <rect width="100%" height="100%" fill="url(#plaid-upright)"/>
    </svg>
    <h1>"On the Stripe"</h1>
    <input
      class="title"
      aria-label="Costume's name"
      placeholder="Name this costume"
      maxlength="80"
      value={workroom.current.title}
      on.change={workroom.change(it => it.title = value.trim())}
    />
    <tabs.Tabs
      id="screens"
      aria-label="Screens"
      items={Screen.all}
      selected={screens.current}
      on.select={screens.show(value)}
    >
      view label(screen) { {screen.label} }
    </tabs.Tabs>
    <div class="row">
      <button
        class="ghost icon"
        aria-label="Undo"
        data-tip="Undo"
        disabled={not undoing.can_undo}
        on.click={undoing.undo()}
      >
        <Icon name={icons.undo_2}/>
      </button>
      <button
        class="ghost icon"
        aria-label="Redo"
        data-tip="Redo"
        disabled={not undoing.can_redo}
        on.click={undoing.redo()}
      >
        <Icon name={icons.redo_2}/>
      </button>
    </div>
  </header>
}
