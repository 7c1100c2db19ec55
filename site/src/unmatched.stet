// How long each size's layout could be if no seam had to match, as on plain cloth.
import worker
import ./long_search { pause }
import ./rules/pattern { Pattern }
import ./rules/search
import ./rules/stretching { Stretch }
import ./workroom

// A length is missing while it's being worked out.
pub var lengths = Map<Stretch, Int>()

live seamless = Pattern { ..workroom.pattern, seams: [] }
live stretches = workroom.chorus.entries().map(it => it.stretch)

task forget {
  restart on workroom.cloth, @seamless

  @lengths.clear()
}

task estimate {
  restart on workroom.cloth, @seamless, @stretches

  await sleep(pause)
  for stretch in @stretches {
    if @lengths.has(stretch) { continue }
    (cloth, made) = (copy workroom.cloth, stretching.stretched(@seamless, stretch))
    found = await worker.run(() => search.lay_out(cloth, made, effort: :thorough))

    // If no worker could be started, a quick search here has to do.
    @lengths[stretch] = (found else search.lay_out(cloth, made)).length()
  }
}
