// The seam that's being worked on, and the changes that can be made to it.
import ./drawing_board
import ./rules/pairing
import ./rules/pattern { Notch, Pattern, Seam }
import ./screens
import ./workroom

var chosen: Size? = none

// The first point of a seam, while its second is being chosen.
pub var started: Notch? = none

pub live selected: Size? = if (try @chosen) < workroom.pattern.seams.size { @chosen } else { none }

// The point might no longer be on its piece, and nobody would remember it on coming back.
task forget_started {
  restart on workroom.pattern.pieces, screens.current

  @started = none
}

pub fn select(index: Size) {
  (@chosen, @started) = (index, none)
  screens.show(:seams)
}

pub fn pick(notch: Notch) {
  first = @started.take() else {
    (@chosen, @started) = (none, notch)
    return
  }

  if drawing_board.apply(it => pairing.add_seam(it, first, notch)) {
    @chosen = workroom.pattern.seams.size - 1
  }
}

pub fn cancel() { @started = none }

fn change_seams(make_change: fn(edit List<Seam>)) {
  var seams = copy workroom.pattern.seams
  make_change(edit seams)
  workroom.revise(workroom.cloth, Pattern { ..workroom.pattern, seams })
}

pub fn replace(index: Size, seam: Seam) { change_seams(seams => seams[index] = seam) }

pub fn remove(index: Size) {
  change_seams(seams => _ = seams.remove(index))
  @chosen = none
}

// An earlier seam wins over a later one.
pub fn put_first(index: Size) {
  change_seams(seams => {
    seam = seams.remove(index)
    seams.insert(0, seam)
  })

  @chosen = 0
}
