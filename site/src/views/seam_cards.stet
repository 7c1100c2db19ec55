// A card for each seam, with a swatch of how it will look once it's sewn.
import icons { Icon }
import ../rules/chorus { SizeId }
import ../rules/geometry { Point }
import ../rules/layout { Layout }
import ../rules/matching
import ../rules/pattern { Seam, Stripes }
import ../rules/sides
import ../rules/verdict_text
import ../seam_board
import ../workroom
import ./drawing

// The `size` needn't be the one that's shown, on the sheet.
pub view SeamCards(size: SizeId, layout: Layout, selected: Size? = none) {
  fn open(index: Size) {
    workroom.show_size(size)
    seam_board.select(index)
  }

  <ol class="seam-cards" aria-label="Seams as sewn">
    for index, seam in layout.pattern.seams key index {
      drawn = workroom.pattern.seams.get(index) else continue
      is_matched = not matching.is_flagged(layout, seam)
      <li class.flagged={not is_matched}>
        <button class="plain seam-card" aria-pressed={selected == index} on.click={open(index)}>
          <Swatch layout={layout} seam={seam}/>
          <span class="number-badge">"{index + 1}"</span>
          <span class="names">{sides.seam_name(workroom.drawn, drawn)}</span>
          <span class="verdict">
            <Icon name={if is_matched { icons.check } else { icons.flag }}/>
            {verdict_text.describe(layout, seam, workroom.units)}
          </span>
        </button>
      </li>
    }
  </ol>
}

// The cloth round each of the two points, as it's cut in this layout, with the points together in
// the middle. The join slants if the seam matches both ways, so that a jump in either would show.
pub view Swatch(layout: Layout, seam: Seam) {
  repeat = max(layout.cloth.true_across(), layout.cloth.true_along())
  reach = max(60, 2 * repeat.to_int(:floor) / 3)
  stitches = stitch_direction(seam.stripes, 2 * reach)

  <svg
    class="swatch"
    viewBox="{-reach} {-reach} {2 * reach} {2 * reach}"
    preserveAspectRatio="xMidYMid slice"
    aria-hidden="true"
  >
    if matching.verdict(layout, seam) is :matched(join) | :off(join, _) {
      (first, second) = matching.places(layout, seam, join)
      <SwatchHalf place={first} stitches={stitches}/>
      <SwatchHalf
        place={second}
        stitches={Point { across: -stitches.across, along: -stitches.along }}
      />
      <path
        class="stitches"
        d="M{-stitches.across},{-stitches.along}L{stitches.across},{stitches.along}"
      />
    }
  </svg>
}

table stitch_direction(stripes: Stripes, size: Int) -> Point {
  :cross | _ => Point { across: 0, along: size }
  :long  | _ => Point { across: size, along: 0 }
  :both  | _ => Point { across: -size, along: size }
}

// A triangle of cloth to one side of the stitches, which is cut from round `place`.
view SwatchHalf(place: Point, stitches: Point) {
  aside = Point { across: -stitches.along, along: stitches.across }
  corners = [place.minus(stitches), place.plus(stitches), place.plus(aside)]

  <path
    transform="translate({-place.across} {-place.along})"
    d={drawing.upright_path(corners)}
    fill="url(#plaid-upright)"
  />
}
