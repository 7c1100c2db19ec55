// The line above the table, which says what the selected cut may do, and has its buttons.
import icons { Icon }
import ../handling
import ../long_search
import ../rules/layout { Layout }
import ../rules/moves
import ../workroom
import ./words

pub view TableTools() {
  <div class="tools">
    if handling.selected is some(position) {
      placed = workroom.layout.placed[position]
      <p role="status">
        <strong>"{words.cut_name(workroom.pattern, placed.cut)}. "</strong>
        {freedom_of(workroom.layout, position)}
      </p>
      <button
        class="small"
        data-tip="Or press T on the piece"
        disabled={workroom.cloth.is_one_way}
        on.click={handling.turn()}
      >
        <Icon name={icons.rotate_cw}/>"Turn"
      </button>
      <button class="small" data-tip="Or press P on the piece" on.click={handling.toggle_pin()}>
        <Icon name={icons.pin}/>
        if placed.is_pinned { "Unpin" } else { "Pin" }
      </button>
    } else {
      <p role="status">"Drag a piece, and its partners follow it onto the same stripes."</p>
    }
    if workroom.layout.placed.any(it => it.is_pinned) {
      <button class="small" on.click={handling.unpin_all()}>
        <Icon name={icons.pin_off}/>"Unpin all"
      </button>
    }
    <button
      class="small primary"
      aria-busy={handling.shorten.running or long_search.waiting.has(workroom.size_id)}
      disabled={workroom.layout.placed.is_empty()}
      on.click={handling.shorten()}
    >
      <Icon name={icons.scissors}/>"Find a shorter layout"
    </button>
  </div>
}

fn freedom_of(layout: Layout, position: Size) -> Str {
  cut = layout.placed[position].cut
  has_seam =
    layout.pattern.seams.any(it => it.first.piece == cut.piece or it.second.piece == cut.piece)
  describe(cut.hand == :both, has_seam, moves.is_held_by_pin(layout, position))
}

table describe(is_on_fold: Bool, has_seam: Bool, is_held: Bool) -> Str {
  true  | _     | true => "It stays on the fold, and a pinned partner holds it to the stripes."
  false | _     | true => "A pinned partner holds it to the stripes."
  true  | true  | _    => "It slides along the fold, and its partners follow."
  true  | false | _    => "It slides along the fold."
  false | true  | _    => "Move it, and its partners follow."
  false | false | _    => "It has no seam to match, so it can go anywhere."
}
