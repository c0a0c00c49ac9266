// The pieces of iron in one feed of a pull round a real post, and where each has got to.
part of swing

// Going along the bar from the held end, these come in this order. A piece `rides` if the pull only
// carries it along. It `settles` if it lies still from the end of this feed on.
table Role  | rides: Bool | settles: Bool {
  // This includes what earlier feeds have left on the post.
  held      | false       | true
  // The bar that this feed winds onto the post.
  wound     | false       | true
  // The leg that it's wound from, which gets shorter.
  feeding   | false       | true
  // The made bend at that leg's far end. If another feed follows, it lies snug round the post.
  next_bend | true        | true
  beyond    | true        | false
}

// A leg or a bend. The wound one is as it finishes, and the free ones are as they lay before the
// pull.
type Piece {
  role: Role,
  strip: Strip,
  // This covers the whole swing.
  ring: Ring,
  // The range of the bar's headings from the post to its far end, in degrees the way of the pull.
  least_turn: F64 = 0,
  most_turn: F64 = 0,
  // How much bar lies between it and the wound one, as the feed starts.
  distance: F64 = 0,
}

// The strips run outward from the post.
fn pieces_of(strips: [Strip], part: Part, feed: Feed) -> List<Piece> {
  // Only the slide changes a distance from the post.
  slide = if part is :held { 0 } else { feed.bend_radius * in_degrees(feed.end).to_radians() }
  var pieces = List<Piece>(), turn = 0.0, least_turn = 0.0, most_turn = 0.0, distance = 0.0
  for index, strip in strips {
    if strip.center is :arc(arc) { turn += arc.degrees * feed.pull_direction.sense() }
    (least_turn, most_turn) = (min(least_turn, turn), max(most_turn, turn))
    at_rest = ring_of(:rod(strip.bound()))
    ring = Ring { inner: at_rest.inner - slide, outer: at_rest.outer + slide }
    pieces.push(Piece { role: role_of(part, index), strip, ring, least_turn, most_turn, distance })
    distance += strip.center.length()
  }

  pieces
}

// The free arm's strips start with a leg, and then bends and legs take turns.
table role_of(part: Part, strips_before: Size) -> Role {
  :held | _ => :held
  :free | 0 => :feeding
  :free | 1 => :next_bend
  :free | _ => :beyond
}

// How far the pull has got, and what that has done to the free arm. It stops at the feed's end.
type Stage { position: Position, motion: Motion }

fn Winding.stage(self, position: Position) -> Stage {
  reached = min(position, @feed.end)
  Stage { position: reached, motion: @feed.motion(reached) }
}

// How many degrees this feed has been pulled.
fn Winding.pulled(self, stage: Stage) -> F64 { in_degrees(stage.position - @feed.start) }

// The wound piece between two angles of this feed's pull, or as much of that as there's bar for.
fn Winding.wound_between(self, from: F64, to: F64) -> Strip {
  Strip { center: :arc(@feed.arc(from, min(to, @wound_angle) - from)), half_width: @half_thickness }
}

// Where a piece has got to.
fn Winding.placed(self, piece: Piece, stage: Stage) -> Strip {
  match piece.role {
    :held => piece.strip
    :wound => @wound_between(0, @pulled(stage))
    // Once it's used up, it stays at the end of the wound one.
    :feeding if stage.position > @feed.fully_wound => @placed(piece, @stage(@feed.fully_wound))
    :feeding => piece.strip.beyond(@feed.fed_at(stage.position)).moved(stage.motion)
    :next_bend | :beyond => piece.strip.moved(stage.motion)
  }
}
