// Reminders of a side that no seam holds. They're only said, and change no verdict or order.
import ./cuts { PieceId, Side }
import ./layout { Layout }
import ./pattern { Notch, Pattern, Seam }
import ./piece { is_on_line }
import ./sides { Hold, covers_only, opposite }

// The `missing` side of `piece` isn't paired with `single`, which is cut just as drawn.
pub data Reminder { single: PieceId, piece: PieceId, missing: Side }

pub fn Reminder.text(self, pattern: Pattern) -> Text {
  (name, single) = (pattern.piece(@piece).name, pattern.piece(@single).name)
  "The {@missing.name} side of {name} isn't paired with {single}."
}

spec fn Reminder.is_about(self, seam: Seam) -> Bool {
  (seam.first.piece == @single and seam.second.piece == @piece)
    or (seam.first.piece == @piece and seam.second.piece == @single)
}

spec fn Reminder.notch_of(self, seam: Seam) -> Notch {
  if seam.first.piece == @piece { seam.first } else { seam.second }
}

spec fn Reminder.has_only(self, side: Side, layout: Layout, seam: Seam) -> Bool {
  @is_about(seam) and covers_only(layout, seam, @notch_of(seam), side)
}

// The one-sided seams between the two pieces all hold the other side, and one of them is on the
// stitching line.
spec fn Reminder.is_due(self, layout: Layout) -> Bool {
  (every seam in layout.pattern.seams { not @has_only(@missing, layout, seam) })
    and any seam in layout.pattern.seams {
      @has_only(opposite(@missing), layout, seam)
        and is_on_line(layout.pattern.piece(@piece).outline(), @notch_of(seam).at)
    }
}

// They're in the order of their seams.
pub fn reminders_for(layout: Layout) -> List<Reminder> {
  // Each that's due is given once, and no other is.
  claim every reminder: Reminder {
    result.count(it => it == reminder) == if reminder.is_due(layout) { 1 } else { 0 }
  }

  // No reminder says that a side isn't paired when a seam holds it. Only a point on the fold might.
  claim every reminder in result {
    every seam in layout.pattern.seams {
      not (reminder.is_about(seam)
          and sides.covers_side(layout, seam, reminder.piece, reminder.missing))
        or (layout.pattern.piece(reminder.piece).cutting == :on_fold
          and reminder.notch_of(seam).at.across == 0)
    }
  }

  pattern = layout.pattern
  holds = pattern.seams.filter_map(seam => sides.one_sided(pattern, seam))
  prove every seam in pattern.seams { is_read_truly(layout, seam) } by {
    holds_are_true(layout, seam)
  }

  var due = List<Reminder>()
  for i, hold in holds {
    invariant every it: Reminder {
      is_listed = (every other in holds { not it.is_met_by(other, it.missing) })
        and any done in holds[..i] {
          it.is_met_by(done, opposite(it.missing))
            and is_on_line(pattern.piece(it.piece).outline(), done.notch.at)
        }

      due.count(other => other == it) == if is_listed { 1 } else { 0 }
    }

    (single, piece) = (hold.single, hold.notch.piece)
    missing: Side = if hold.side == :left { :right } else { :left }
    reminder = Reminder { single, piece, missing }
    is_paired =
      holds.any(it => it.single == single and it.notch.piece == piece and it.side == missing)
    if is_paired or due.has(reminder) { continue }
    if pattern.piece(piece).has_on_outline(hold.notch.at) { due.push(reminder) }
  }

  due
}

spec fn Reminder.is_met_by(self, hold: Hold, side: Side) -> Bool {
  hold.single == @single and hold.notch.piece == @piece and hold.side == side
}

// The code's reading of a seam agrees with the joins that its verdict covers.
spec fn is_read_truly(layout: Layout, seam: Seam) -> Bool {
  every it: Reminder {
    every side: Side {
      it.has_only(side, layout, seam)
        == (sides.one_sided(layout.pattern, seam) is some(hold) and it.is_met_by(hold, side))
    }
  }
}

proof fn holds_are_true(layout: Layout, seam: Seam) {
  require layout.pattern.pieces.has(seam.first.piece)
    and layout.pattern.pieces.has(seam.second.piece)
  claim is_read_truly(layout, seam)

  sides.sides_covered(layout, seam, :left)
  sides.sides_covered(layout, seam, :right)
}
