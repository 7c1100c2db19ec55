// One seam's verdict, and its settings.
import ../rules/geometry { Point }
import ../rules/matching
import ../rules/pairing
import ../rules/pattern { Notch, Seam, Stripes }
import ../rules/piece { max_side }
import ../rules/sides
import ../rules/verdict_text
import ../seam_board
import ../workroom
import ./fields { LengthField }

// `seam` is as it's drawn, and the verdict is the shown size's.
pub view SeamForm(index: Size, seam: Seam) {
  stretched = workroom.layout.pattern.seams.get(index) else return
  verdict = matching.verdict(workroom.layout, stretched)

  <section aria-label="This seam">
    <h2>"{index + 1}. {sides.seam_name(workroom.drawn, seam)}"</h2>
    <p id="verdict" role="status" class={if verdict is :matched(_) { "success" } else { "danger" }}>
      <strong>"{verdict_text.describe(workroom.layout, stretched, workroom.units)}. "</strong>
      match verdict {
        :matched(_) => "Both points are on the same part of the repeat."
        :off(
          _, _,
        ) => "An earlier seam, the fold, a selvage, a pin or the piece's own shape keeps these points apart. Move one, unpin a piece, or match fewer stripes."
        :unjoined => "Both pieces are cut just as drawn."
      }
    </p>
    <label class="field">
      "Match"
      <select
        aria-label="Match"
        value={seam.stripes}
        on.change={seam_board.replace(index, Seam { ..seam, stripes: value })}
      >
        for choice in Stripes.all { <option value={choice.name}>{choice.label}</option> }
      </select>
    </label>
    <label>
      <input
        type="checkbox"
        checked={seam.joins_opposites}
        on.change={seam_board.replace(index, Seam { ..seam, joins_opposites: checked })}
      />
      "One side is the mirror image"
    </label>
    <NotchFields
      order="First"
      notch={seam.first}
      on.move={seam_board.replace(index, Seam { ..seam, first: value })}
    />
    <NotchFields
      order="Second"
      notch={seam.second}
      on.move={seam_board.replace(index, Seam { ..seam, second: value })}
    />
    <div class="row">
      <button class="small" disabled={index == 0} on.click={seam_board.put_first(index)}>
        "Match this first"
      </button>
      <button class="small" on.click={seam_board.remove(index)}>"Unpair"</button>
    </div>
  </section>
}

view NotchFields(order: Str, notch: Notch, on.move: Notch) {
  piece = workroom.pattern.pieces.get(notch.piece) else return

  <div class="pairs" role="group" aria-label="{order} point">
    <strong>{piece.name}</strong>
    <LengthField
      label="From the left"
      length={notch.at.across}
      low={0}
      high={max_side}
      on.enter={on.move(Notch {
        ..notch,
        at: piece.nearest_point(Point { ..notch.at, across: value }),
      })}
    />
    <LengthField
      label="From the top"
      length={notch.at.along}
      low={0}
      high={max_side}
      on.enter={on.move(Notch { ..notch, at: pairing.moved_along(piece, notch.at, value) })}
    />
  </div>
}
