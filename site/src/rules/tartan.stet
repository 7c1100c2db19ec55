// The colours that the cloth is drawn in. They have no effect on a layout.

pub table Yarn | color: Literal {
  scarlet      | "#c22f2a"
  claret       | "#74203a"
  pine         | "#1d5c42"
  moss         | "#74803c"
  navy         | "#1b2b55"
  sky          | "#4d7fb3"
  heather      | "#80619c"
  gold         | "#e6b440"
  rust         | "#a95428"
  cream        | "#f1e7d0"
  black        | "#17181c"
}

pub table Tartan | label: Str {
  lammermoor     | "Lammermoor red"
  hunting        | "Hunting green"
  dress          | "Dress cream"
  bracken        | "Bracken"
  thistle        | "Thistle"
}

// Thread counts from the middle of the main stripe to the middle of the repeat, where a sett turns
// back on itself.
fn Tartan.half_sett(self) -> List<(Yarn, Int)> {
  match self {
    :lammermoor => [
      (:gold, 2), (:black, 2), (:scarlet, 20), (:navy, 8), (:scarlet, 3), (:pine, 15), (:cream, 1),
    ]
    :hunting => [(:gold, 2), (:black, 2), (:pine, 18), (:black, 9), (:sky, 17), (:scarlet, 2)]
    :dress => [
      (:scarlet, 2), (:cream, 20), (:black, 4), (:cream, 4), (:navy, 8), (:pine, 11), (:gold, 1),
    ]
    :bracken => [(:cream, 2), (:rust, 17), (:gold, 6), (:black, 6), (:moss, 18), (:claret, 2)]
    :thistle => [(:cream, 2), (:heather, 18), (:navy, 7), (:moss, 6), (:claret, 14), (:sky, 3)]
  }
}

// A stripe, which is measured in shares of the repeat.
pub data Band { yarn: Yarn, start: F64, width: F64 }

pub fn Tartan.bands(self) -> List<Band> {
  sett = @half_sett() + @half_sett().reversed()
  threads = F64(sett.sum(((_, count)) => count))
  var bands = List<Band>(), done = 0
  for (yarn, count) in sett {
    bands.push(Band { yarn, start: F64(done) / threads, width: F64(count) / threads })
    done += count
  }

  bands
}

test "a tartan looks the same turned end for end, as a two-way cloth has to" {
  for tartan in Tartan.all {
    bands = tartan.bands()
    for i, band in bands {
      twin = bands[bands.size - 1 - i]
      expect twin.yarn == band.yarn and (twin.start + twin.width).is_near(1.0 - band.start, 1e-9)
    }
  }
}
