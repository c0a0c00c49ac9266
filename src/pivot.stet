// What a bar meets as it's bent on a post of 0. The held arm stays still, and the free arm pivots
// on that point without changing its shape.
part of swing

// A leg of the bar, as it lies before the pull, and something that it might meet.
type Hazard { leg: Rod, solid: Solid, contact: Contact }

type Pivot { pull_direction: PullDirection, half_thickness: F64, hazards: List<Hazard> = [] }

// It looks out for every obstacle and for the held arm, and for nothing else.
spec fn Pivot.watches(self, held: Arm, free: Arm, half_thickness: F64, bench: Bench) -> Bool {
  @pull_direction == bench.pull_direction
    and identical(@half_thickness, half_thickness)
    and every hazard: Hazard {
      @has_hazard(hazard) == @is_hazard(hazard, held, free, bench.obstacles)
    }
}

fn Pivot.new(held: Arm, free: Arm, half_thickness: F64, bench: Bench) -> Pivot {
  claim result.watches(held, free, half_thickness, bench)

  var pivot = Pivot { pull_direction: bench.pull_direction, half_thickness }
  (held_iron, free_iron) = (held.iron(half_thickness), free.iron(half_thickness))
  for index, obstacle in bench.obstacles {
    pivot.add_obstacle(index, obstacle.outline.solid(), held_iron, free_iron)
  }

  pivot.add_held_arm(held, free)
  pivot
}

fn Pivot.add_obstacle(edit self, index: Size, solid: Solid, held: [Rod], free: [Rod]) {
  claim identical(self, Pivot { ..old self, hazards: @hazards })
  claim every hazard: Hazard {
    @has_hazard(hazard)
      == ((old self).has_hazard(hazard) or is_against(hazard, index, solid, held, free))
  }

  target = Target.obstacle(index)
  for done, leg in held {
    invariant every hazard: Hazard {
      @has_hazard(hazard)
        == ((old self).has_hazard(hazard) or is_against(hazard, index, solid, held[..done], []))
    }

    if leg.gap_to(solid).distance <= touching {
      @hazards.push(Hazard { leg, solid, contact: Contact { part: :held, target } })
    }
  }

  ring = ring_of(solid)
  for done, leg in free {
    invariant every hazard: Hazard {
      @has_hazard(hazard)
        == ((old self).has_hazard(hazard) or is_against(hazard, index, solid, held, free[..done]))
    }

    if ring.overlaps(ring_of(:rod(leg))) {
      @hazards.push(Hazard { leg, solid, contact: Contact { part: :free, target } })
    }
  }
}

// The arms are joined at the post, and that's no strike. So the first thickness of each arm is set
// only against what's more than two thicknesses along the other.
fn Pivot.add_held_arm(edit self, held: Arm, free: Arm) {
  claim identical(self, Pivot { ..old self, hazards: @hazards })
  claim every hazard: Hazard {
    @has_hazard(hazard) == ((old self).has_hazard(hazard) or @is_between_arms(hazard, held, free))
  }

  (one, two) = (2 * @half_thickness, 4 * @half_thickness)
  @add_pairs(held.iron_beyond(one, @half_thickness), free.iron_beyond(one, @half_thickness))
  @add_pairs(held.iron_within(one, @half_thickness), free.iron_beyond(two, @half_thickness))
  @add_pairs(held.iron_beyond(two, @half_thickness), free.iron_within(one, @half_thickness))
}

// The two legs that form the bend are joined too, so that pair is left out.
fn Pivot.add_pairs(edit self, held_legs: [(Size, Rod)], free_legs: [(Size, Rod)]) {
  claim identical(self, Pivot { ..old self, hazards: @hazards })
  claim every hazard: Hazard {
    @has_hazard(hazard)
      == ((old self).has_hazard(hazard) or is_between(hazard, held_legs, free_legs))
  }

  free_rings = free_legs.map(((_, leg)) => ring_of(:rod(leg)))
  for done, (held_index, held_leg) in held_legs {
    // Each held leg so far has been set against every free leg.
    invariant every hazard: Hazard {
      @has_hazard(hazard)
        == ((old self).has_hazard(hazard) or is_between(hazard, held_legs[..done], free_legs))
    }

    solid = Solid.rod(held_leg)
    ring = ring_of(solid)
    for at, (free_index, leg) in free_legs {
      invariant every hazard: Hazard {
        @has_hazard(hazard)
          == ((old self).has_hazard(hazard)
            or is_between(hazard, held_legs[..done], free_legs)
            or is_between(hazard, [held_legs[done]], free_legs[..at]))
      }

      if (held_index > 0 or free_index > 0) and ring.overlaps(free_rings[at]) {
        @hazards.push(Hazard { leg, solid, contact: Contact { part: :free, target: :itself } })
      }
    }
  }
}

spec fn Pivot.has_hazard(self, hazard: Hazard) -> Bool {
  any each in @hazards { identical(each, hazard) }
}

spec fn Pivot.is_hazard(self, hazard: Hazard, held: Arm, free: Arm, obstacles: [Obstacle]) -> Bool {
  (held_iron, free_iron) = (held.iron(@half_thickness), free.iron(@half_thickness))
  (any index, obstacle in obstacles {
    is_against(hazard, index, obstacle.outline.solid(), held_iron, free_iron)
  }) or @is_between_arms(hazard, held, free)
}

spec fn Pivot.is_between_arms(self, hazard: Hazard, held: Arm, free: Arm) -> Bool {
  (one, two) = (2 * @half_thickness, 4 * @half_thickness)
  is_between(hazard, held.iron_beyond(one, @half_thickness), free.iron_beyond(one, @half_thickness))
    or is_between(
      hazard,
      held.iron_within(one, @half_thickness),
      free.iron_beyond(two, @half_thickness),
    )
    or is_between(
      hazard,
      held.iron_beyond(two, @half_thickness),
      free.iron_within(one, @half_thickness),
    )
}

// It's a held leg that lies against this obstacle, or a free leg that can reach it.
spec fn is_against(hazard: Hazard, index: Int, solid: Solid, held: [Rod], free: [Rod]) -> Bool {
  hazard.contact.target is :obstacle(named)
    and named == index
    and identical(hazard.solid, solid)
    and match hazard.contact.part {
      :held => (any leg in held { identical(leg, hazard.leg) })
        and hazard.leg.gap_to(solid).distance <= touching
      :free => (any leg in free { identical(leg, hazard.leg) }) and is_in_reach(hazard)
    }
}

// It's a free leg and a held leg that it can reach, other than the two that form the bend.
spec fn is_between(hazard: Hazard, held: [(Size, Rod)], free: [(Size, Rod)]) -> Bool {
  hazard.contact == Contact { part: :free, target: :itself }
    and is_in_reach(hazard)
    and any fixed in held {
      any moving in free {
        (fixed.0, moving.0) != (0, 0)
          and identical(hazard.leg, moving.1)
          and identical(hazard.solid, :rod(fixed.1))
      }
    }
}

spec fn is_in_reach(hazard: Hazard) -> Bool {
  ring_of(hazard.solid).overlaps(ring_of(:rod(hazard.leg)))
}

fn Pivot.rotation(self, position: Position) -> Point {
  heading(degrees_turned(@pull_direction, position))
}

// The gap between the bar's surface and the hazard's solid.
fn gap_of(hazard: Hazard, rotation: Point) -> geometry.Gap {
  leg = if hazard.contact.part is :free { hazard.leg.turned(rotation) } else { hazard.leg }
  leg.gap_to(hazard.solid)
}

spec fn Pivot.is_touching(self, hazard: Hazard, position: Position) -> Bool {
  gap_of(hazard, @rotation(position)).distance <= touching
}

spec fn Pivot.has_touch(self, position: Position) -> Bool {
  any hazard in @hazards { @is_touching(hazard, position) }
}

spec fn Pivot.has_contact(self, contact: Contact, position: Position) -> Bool {
  any hazard in @hazards { hazard.contact == contact and @is_touching(hazard, position) }
}

fn Pivot.touch_at(self, position: Position) -> Touch? {
  claim (result is none) == not @has_touch(position)
  claim if result is some(touch) { @has_contact(touch.contact, position) }

  rotation = @rotation(position)
  for hazard in @hazards {
    gap = gap_of(hazard, rotation)
    if gap.distance <= touching { return Touch { contact: hazard.contact, place: gap.point } }
  }

  none
}

// A turn that's too small to step over an exact fit, unless that's at the corner of a cut. The rest
// of the bar is round and so is its path, so the gap stays within `touching` for at least this far,
// half on each side of the fit.
//
// It's rounded down to a power of two, so that a longer leg is tested wherever a shorter one is.
// The search relies on that, when it blames the whole bar for a strike in a stretch of it.
fn stride_for(half_thickness: F64, reach: F64) -> Position {
  distance = 2 * (touching * half_thickness).sqrt()
  1 << (turn_to_move(distance, reach).bit_width() - 1)
}

// Where a corner of the leg's cut is in line with the post and a corner of the solid. Two corners
// can meet for less than a stride, but only around there, and only if they pass close by.
fn Pivot.passings(self, hazard: Hazard) -> List<Position> {
  face = hazard.leg.face() else return []
  var positions = List<Position>()
  for fixed in hazard.solid.corners() {
    for moving in [face.from, face.to] {
      if (moving.length() - fixed.length()).abs() > 2 * @half_thickness { continue }

      turn = moving.cross(fixed).atan2(moving.dot(fixed)).to_degrees() * F64(degree)
      position = turn.round().to_int() else panic("it's at most half a circle")
      positions.push(if @pull_direction is :counterclockwise { position } else { -position })
    }
  }

  positions
}

// Creeps up on each hazard by whole strides, and skips only those that can't close the gap.
fn Pivot.earliest_touch(self, finish: Position) -> Position? {
  claim if result is some(position) { 0 <= position < finish }
  claim if result is some(position) { @has_touch(position) }

  var earliest: Position? = none
  for hazard in @hazards {
    // They can meet only where both reach, and nothing there moves faster than its rim.
    reach = min(hazard.leg.reach(), hazard.solid.reach() + @half_thickness)
    stride = stride_for(@half_thickness, reach)
    var position = 0
    while position < (earliest else finish) {
      gap = gap_of(hazard, @rotation(position)).distance
      if gap <= touching { earliest = position }
      position += turn_to_move(gap - touching, reach).round_up(stride)
    }

    // No stride misses a gap of half a touch. So what's found here in a stretch of the bar is found
    // in the whole bar too, which has no corner there.
    for passing in @passings(hazard) {
      if not (0 <= passing < (earliest else finish)) { continue }
      if gap_of(hazard, @rotation(passing)).distance <= touching / 2 { earliest = passing }
    }
  }

  earliest
}
