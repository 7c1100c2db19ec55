// Choosing the size that's shown, and saying what it is.
import icons { Icon }
import ../rules/chorus { Entry }
import ../rules/purchase { max_costumes }
import ../rules/stretching { Stretch }
import ../screens
import ../size_board
import ../workroom
import ./fields { CountField, PercentageField }

// It's one line however many sizes there are, since it's above the table.
pub view SizeChoice() {
  if workroom.chorus.is_just_as_drawn() { return }

  stretch = workroom.size.entry.stretch

  <div class="size-choice">
    <label>
      "Size shown"
      <select
        aria-label="Size shown"
        value={workroom.size_id}
        on.change={workroom.show_size(value)}
      >
        for id, size in workroom.chorus.sizes key id {
          <option value="{id}">{size.entry.name}</option>
        }
      </select>
    </label>
    <p class="hint">
      if screens.current is :pieces | :seams {
        "You edit the pattern as drawn."
      } else {
        "{stretch.width}% wide, {stretch.length}% long"
      }
    </p>
  </div>
}

pub view SizeForm() {
  live entry = workroom.size.entry

  fn stretch(to: Stretch) { size_board.enter(Entry { ..@entry, stretch: to }) }

  if workroom.chorus.sizes.size > 1 { <SizeList/> }
  <div class="pairs" key={workroom.size_id}>
    <label class="field">
      "Size's name"
      <input
        id="size-name"
        autocomplete="off"
        value={@entry.name}
        on.change={size_board.rename(value)}
      />
    </label>
    <CountField
      label="Costumes"
      count={@entry.costumes}
      high={max_costumes}
      on.enter={size_board.enter(Entry { ..@entry, costumes: value })}
    />
    <PercentageField
      label="Size's width"
      percentage={@entry.stretch.width}
      on.enter={stretch(Stretch { ..@entry.stretch, width: value })}
    />
    <PercentageField
      label="Size's length"
      percentage={@entry.stretch.length}
      on.enter={stretch(Stretch { ..@entry.stretch, length: value })}
    />
  </div>
}

pub view SizeButtons() {
  <div class="row size-buttons">
    <button class="small" on.click={if size_board.add() { Window.focus("size-name") }}>
      <Icon name={icons.plus}/>"Add a size"
    </button>
    if workroom.chorus.sizes.size > 1 {
      <button class="small" aria-label="Remove this size" on.click={size_board.remove()}>
        <Icon name={icons.trash_2}/>"Remove"
      </button>
    }
  </div>
}

view SizeList() {
  <div class="sizes" role="group" aria-label="Sizes">
    for id, size in workroom.chorus.sizes key id {
      Entry { name, costumes, stretch } = size.entry
      <button class="plain" aria-pressed={workroom.size_id == id} on.click={workroom.show_size(id)}>
        <span>{name}</span>
        <small>"{costumes} at {stretch.width}% × {stretch.length}%"</small>
      </button>
    }
  </div>
}
