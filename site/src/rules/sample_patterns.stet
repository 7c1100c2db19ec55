// Two costumes to start from, drawn to the stitching line for one middling size. A pair is drawn as
// the wearer's left, seen from outside.
import ./cuts { PieceId }
import ./geometry { Point }
import ./pattern { Notch, Pattern, Seam, Stripes }
import ./piece { Corner, Cutting, Piece }

fn sharp(across: Int, along: Int) -> Corner { Corner { at: Point { across, along } } }

fn curve(across: Int, along: Int) -> Corner {
  Corner { at: Point { across, along }, is_curved: true }
}

fn add(edit pattern: Pattern, name: Str, cutting: Cutting, corners: [Corner]) -> PieceId {
  id = pattern.pieces.size + 1
  pattern.pieces[id] = Piece { name, corners, cutting }
  id
}

fn notch(piece: PieceId, across: Int, along: Int) -> Notch {
  Notch { piece, at: Point { across, along } }
}

fn seam(first: Notch, second: Notch, stripes: Stripes) -> Seam { Seam { first, second, stripes } }
fn centre_seam(at: Notch) -> Seam { Seam { first: at, second: at, joins_opposites: true } }

pub fn gown() -> Pattern {
  var gown = Pattern {}
  front = add(edit gown, "Bodice front", :on_fold, [
    sharp(0, 120), curve(85, 120), sharp(95, 0), sharp(200, 35), curve(165, 195), sharp(245, 205),
    sharp(190, 390), sharp(0, 460),
  ])
  back = add(edit gown, "Bodice back", :pair, [
    sharp(235, 40), curve(160, 40), sharp(145, 0), sharp(40, 35), curve(70, 195), sharp(0, 205),
    sharp(55, 390), sharp(235, 390),
  ])
  sleeve = add(edit gown, "Sleeve", :pair, [
    sharp(0, 150), curve(70, 140), curve(110, 0), curve(260, 0), curve(300, 140), sharp(370, 150),
    sharp(305, 590), sharp(65, 590),
  ])
  skirt = add(edit gown, "Skirt front", :on_fold, [
    sharp(0, 70), sharp(190, 0), sharp(330, 990), curve(170, 1020), sharp(0, 1020),
  ])
  gore = add(edit gown, "Skirt side", :pair, [
    sharp(140, 0), sharp(300, 0), sharp(440, 990), curve(220, 1030), sharp(0, 990),
  ])
  tail = add(edit gown, "Skirt back", :pair, [
    sharp(340, 0), sharp(140, 0), sharp(0, 990), curve(160, 1020), sharp(340, 1020),
  ])
  pocket = add(edit gown, "Pocket", :single, [
    sharp(0, 0), sharp(160, 0), sharp(160, 110), curve(160, 180), curve(0, 180), sharp(0, 110),
  ])

  gown.seams = [
    seam(notch(front, 0, 460), notch(skirt, 0, 70), :both),
    seam(notch(front, 190, 390), notch(back, 55, 390), :cross),
    centre_seam(notch(back, 235, 200)),
    seam(notch(front, 245, 205), notch(sleeve, 0, 150), :cross),
    seam(notch(skirt, 260, 495), notch(gore, 70, 495), :cross),
    seam(notch(gore, 370, 495), notch(tail, 70, 495), :cross),
    seam(notch(pocket, 0, 0), notch(gore, 140, 220), :both),
  ]

  gown
}

pub fn waistcoat_and_trews() -> Pattern {
  var suit = Pattern {}
  front = add(edit suit, "Waistcoat front", :pair, [
    sharp(0, 290), sharp(110, 0), sharp(205, 35), curve(170, 260), sharp(285, 270), sharp(275, 520),
    sharp(70, 620), sharp(0, 530),
  ])
  back = add(edit suit, "Waistcoat back", :on_fold, [
    sharp(0, 30), curve(70, 30), sharp(90, 0), sharp(190, 35), curve(165, 260), sharp(265, 270),
    sharp(250, 520), sharp(0, 520),
  ])
  welt = add(edit suit, "Welt", :pair, [sharp(0, 0), sharp(130, 0), sharp(130, 60), sharp(0, 60)])
  leg = add(edit suit, "Trews front", :pair, [
    sharp(60, 0), sharp(290, 0), curve(330, 200), sharp(275, 1050), sharp(65, 1050), curve(55, 500),
    sharp(0, 270), curve(60, 250),
  ])
  seat = add(edit suit, "Trews back", :pair, [
    sharp(265, 0), sharp(30, 40), curve(0, 240), sharp(60, 1090), sharp(300, 1090),
    curve(315, 520), sharp(405, 320), curve(300, 300),
  ])
  _ = add(edit suit, "Waistband", :single, [
    sharp(0, 0), sharp(90, 0), sharp(90, 940), sharp(0, 940),
  ])

  suit.seams = [
    centre_seam(notch(front, 0, 400)),
    Seam { ..seam(notch(front, 285, 270), notch(back, 265, 270), :cross), joins_opposites: true },
    seam(notch(welt, 65, 0), notch(front, 160, 400), :both),
    centre_seam(notch(leg, 60, 0)),
    seam(notch(leg, 275, 1050), notch(seat, 60, 1090), :cross),
    centre_seam(notch(seat, 265, 0)),
  ]

  suit
}
