// The cloth on the table, with its selvages, its fold, a ruler, and the line where a costume ends.
import ../rules/layout { Layout }
import ../rules/units { Units }
import ./drawing { Frame }

// The table has room past the end of the layout, to move cuts into.
pub fn frame_for(layout: Layout) -> Frame {
  half = layout.cloth.half_width()
  length = max(layout.length() + layout.cloth.true_along().to_int(:floor) + 350, 9 * half / 2)
  margin = length / 28
  Frame {
    x: -margin / 2,
    y: -half - margin,
    width: length + margin / 2,
    height: 2 * (half + margin),
  }
}

pub view Bolt(layout: Layout, frame: Frame, units: Units) {
  half = layout.cloth.half_width()
  end = frame.x + frame.width

  <rect y={-half} width={end} height={2 * half} fill="url(#plaid-on-table)"/>
  <rect class="offcut" y={-half} width={end} height={2 * half}/>
  <path class="selvage" d="M0,{-half}H{end}M0,{half}H{end}"/>
  <Ruler top={-half} frame={frame} units={units}/>
}

pub view Fold(frame: Frame) {
  end = frame.x + frame.width

  <path class="fold" d="M{frame.x},0H{end}"/>
  <text class="note" x={F64(end) - frame.hundredth()} y={-frame.hundredth()} text-anchor="end">
    "fold"
  </text>
}

view Ruler(top: Int, frame: Frame, units: Units) {
  // A long layout has a mark only at each whole unit, or at every few.
  stride = if frame.width < 9000 { 1 } else { units.parts * (1 + frame.width / 16_000) }
  tick = frame.hundredth() / 2.0

  for part in 0..(frame.x + frame.width) * 10 / units.part_size by stride {
    x = part * units.part_size / 10
    is_whole = part % units.parts == 0
    <path class="tick" d="M{x},{F64(top) - tick}v{if is_whole { -4.0 * tick } else { -tick }}"/>
    if is_whole {
      <text class="note" x={F64(x) + tick} y={F64(top) - 4.0 * tick}>
        "{part / units.parts} {units.long}"
      </text>
    }
  }
}

// Where the next costume begins, after this many repeats.
pub view EndLine(layout: Layout, repeats: Int, frame: Frame) {
  half = layout.cloth.half_width()
  end = (layout.cloth.true_along() * repeats).to_int(:half_up)

  <rect class="beyond" x={end} y={-half} width={frame.x + frame.width - end} height={2 * half}/>
  <path class="end-line" d="M{end},{-half}V{F64(half) + 3.0 * frame.hundredth()}"/>
}

// These go under the drawing and not in it, so that they keep their size, and wrap if need be.
pub view Notes(layout: Layout, repeats: Int?, units: Units) {
  <div class="notes">
    <p class="note">
      if layout.cloth.is_one_way { "One-way cloth: every hem points right →" } else { "Grain ↔" }
    </p>
    if repeats is some(count) {
      length = layout.cloth.true_along() * count
      <p class="end-note">
        "One costume: {count.with_noun("repeat", "repeats")}, {units.long_text(length)} once shrunk"
      </p>
    }
  </div>
}
