// Draws her.
import ../rules/flight { Flight }
import ./body { Body, Limb, in_flight }
import ./geometry { Point, disc, rod }

pub table Paint | color: Literal {
  skin          | "#d99263"
  shaded_skin   | "#a9653f"
  suit          | "#e02f3c"
  trim          | "#fff6e5"
  cap           | "#ffd23f"
}

pub data Piece { outline: Text, paint: Paint, depth: F64 }

pub view Diver(body: Body) {
  for i, piece in pieces_of(body) key i { <path d={piece.outline} fill={piece.paint.color}/> }
}

// This is a view of its own so that a pose isn't worked out again when the camera moves.
pub view Pose(flight: Flight) {
  <Diver body={in_flight(flight)}/>
}

// Her pieces, from the farthest to the nearest.
pub fn pieces_of(body: Body) -> List<Piece> {
  middle = body.waist.z
  face = disc(body.face, 8.2) + rod(body.face, 4.5, body.face.toward(body.chest, 0.4), 4.5)
  var pieces: List<Piece> = [
    Piece { outline: suit_outline(body), paint: :suit, depth: middle },
    Piece {
      outline: rod(body.navel, 1.6, body.breastbone, 2.4),
      paint: :trim,
      depth: middle + body.breastbone.z - body.chest.z + 2.5,
    },
    Piece { outline: disc(body.head, 10.0), paint: :cap, depth: middle + 0.2 },
    Piece { outline: face, paint: :skin, depth: middle + body.face.z - body.head.z + 1.5 },
  ]

  for arm in body.arms {
    depth = arm.root.z - body.chest.z
    pieces.push(limb_piece(limb_outline(arm, 4.8, 3.3, 2.4), middle, depth))
  }

  // Both legs go behind the swimsuit, so that it covers her hips.
  for leg in body.legs {
    piece = limb_piece(limb_outline(leg, 9.0, 5.0, 2.9), middle, leg.root.z - body.hips.z)
    pieces.push(Piece { ..piece, depth: middle - 4.0 + (piece.depth - middle) / 2.0 })
  }

  pieces.sort_with((a, b) => a.depth < b.depth)
  pieces
}

// A limb is shaded when it's on her far side.
fn limb_piece(outline: Text, middle: F64, depth: F64) -> Piece {
  Piece { outline, paint: if depth < -3.0 { :shaded_skin } else { :skin }, depth: middle + depth }
}

// The swell below the middle joint is her calf, or the top of her forearm.
fn limb_outline(limb: Limb, at_root: F64, at_middle: F64, at_end: F64) -> Text {
  swell = limb.middle.toward(limb.end, 0.3)
  [
    rod(limb.root, at_root, limb.middle, at_middle),
    rod(limb.middle, at_middle, swell, at_middle * 1.15),
    rod(swell, at_middle * 1.15, limb.end, at_end),
    rod(limb.end, at_end, limb.tip, 2.2),
  ].join("")
}

fn suit_outline(body: Body) -> Text {
  var outline = rod(body.waist, 8.5, body.chest, 10.0)
  for leg in body.legs { outline += rod(leg.root, 9.2, body.waist, 8.0) }
  for arm in body.arms {
    outline += rod(body.waist, 8.0, body.chest.toward(arm.root, 0.5), 8.0)
  }

  outline
}
