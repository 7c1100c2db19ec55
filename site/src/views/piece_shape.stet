// A piece drawn upright, in the plaid that the layout cuts it from.
import ../rules/cuts { PieceId }
import ../rules/geometry { Point }
import ../workroom
import ./drawing

pub view PieceShape(id: PieceId, outline: [Point]) {
  placed = workroom.layout.placed.first_where(it => it.cut.piece == id) else return
  place = cuts.turned_if(placed.spot.at, placed.spot.is_turned)

  <path
    class="piece-shape"
    transform="translate({-place.across} {-place.along})"
    d={drawing.upright_path(outline.map(point => point.plus(place)))}
    fill="url(#plaid-upright)"
  />
}
