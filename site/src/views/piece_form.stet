// A piece's name, how it's cut, and its size.
import icons { Icon }
import ../drawing_board { reshape }
import ../rules/cuts { PieceId }
import ../rules/drafting
import ../rules/geometry { Point }
import ../rules/piece { Cutting, Piece, max_copies, max_side, min_side }
import ./fields { CountField, LengthField }
import ./words

pub view PieceForm(id: PieceId, piece: Piece) {
  live bounds = piece.bounds()

  <section aria-label="This piece">
    <label class="field">
      "Name"
      <input
        id="piece-name"
        maxlength="40"
        autocomplete="off"
        value={piece.name}
        on.change={drawing_board.rename(id, value)}
      />
    </label>
    <div class="pairs uneven">
      <label class="field">
        "Cut"
        <select
          aria-label="Cut"
          value={piece.cutting}
          on.change={drawing_board.replace(id, Piece { ..piece, cutting: value })}
        >
          for choice in Cutting.all { <option value={choice.name}>{choice.label}</option> }
        </select>
      </label>
      <CountField
        label={if piece.cutting == :pair { "Pairs" } else { "Copies" }}
        count={piece.copies}
        high={max_copies}
        on.enter={drawing_board.replace(id, Piece { ..piece, copies: value })}
      />
    </div>
    <p class="hint" id="instruction">"{words.instruction(piece)}, for each costume."</p>
    <div class="pairs">
      <LengthField
        label="Width"
        length={@bounds.width()}
        low={min_side}
        high={max_side}
        on.enter={reshape(it => drafting.resize(it, id, value, @bounds.length()))}
      />
      <LengthField
        label="Length"
        length={@bounds.length()}
        low={min_side}
        high={max_side}
        on.enter={reshape(it => drafting.resize(it, id, @bounds.width(), value))}
      />
    </div>
    <label>
      <input
        type="checkbox"
        checked={piece.is_same_in_every_size}
        on.change={drawing_board.mark(id, checked)}
      />
      "Same in every size"
    </label>
    <div class="row">
      <button
        class="small"
        disabled={piece.cutting == :on_fold}
        on.click={reshape(it => drafting.flip(it, id))}
      >
        <Icon name={icons.arrow_left_right}/>"Flip"
      </button>
      <button
        class="small"
        on.click={drawing_board.add(Piece { ..piece, name: "{piece.name.first_bytes(35)} copy" })}
      >
        <Icon name={icons.copy_plus}/>"Duplicate"
      </button>
      <button class="small" on.click={drawing_board.remove(id)}>
        <Icon name={icons.trash_2}/>"Delete"
      </button>
    </div>
  </section>
}

// `on.choose` says which corner to select after one is added or removed.
pub view CornerForm(id: PieceId, piece: Piece, index: Size, on.choose: Size?) {
  fn move(to: Point) { drawing_board.replace(id, piece.with_corner_at(index, to)) }

  fn curve(is_curved: Bool) {
    var changed = copy piece
    changed.corners[index].is_curved = is_curved
    drawing_board.replace(id, changed)
  }

  fn remove() {
    var changed = copy piece
    changed.corners.remove(index)
    if drawing_board.replace(id, changed) { on.choose(none) }
  }

  fn add() {
    if drawing_board.replace(id, piece.with_corner_after(index)) { on.choose(index + 1) }
  }

  corner = piece.corners.get(index) else return

  <section id="corner-form" aria-label="This corner" tabindex="-1">
    <h2>"Corner {index + 1}"</h2>
    <div class="pairs">
      <LengthField
        label="From the left"
        length={corner.at.across}
        low={0}
        high={max_side}
        on.enter={move(Point { ..corner.at, across: value })}
      />
      <LengthField
        label="From the top"
        length={corner.at.along}
        low={0}
        high={max_side}
        on.enter={move(Point { ..corner.at, along: value })}
      />
    </div>
    <div class="row">
      <label>
        <input type="checkbox" checked={corner.is_curved} on.change={curve(checked)}/>"Curved"
      </label>
      <button class="small" on.click={add()}>"Add next"</button>
      <button class="small" on.click={remove()}>"Remove"</button>
    </div>
    <p class="hint">"On a corner, the arrows move it, and Enter comes here."</p>
  </section>
}
