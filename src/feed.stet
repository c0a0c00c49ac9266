// How a pull feeds the free arm onto the post. A bend always has the bar for its own angle. The
// springback winds more, out of the straight that follows, and that may soon run out.
part of swing

// A part of a pull in which one of the free arm's legs is being wound.
pub type Feed {
  pub readonly leg: Size,
  pub readonly start: Position,
  // Where the leg is used up, if that's before the end.
  fully_wound: Position,
  pub readonly end: Position,
  pull_direction: PullDirection,
  bend_radius: F64,
  // The leg's direction, and how far the earlier feeds have slid it, both as it lay before the
  // pull.
  ahead: Point = point(1, 0),
  slid: Point = point(0, 0),
  // How many degrees of made bends lie snug round the post before it.
  curl: F64 = 0,
} where start >= 0

fn in_degrees(turn: Position) -> F64 { F64(turn) / F64(degree) }

// If a leg runs out at a made bend that curls toward the post, that bend lies snug round the post,
// and the next leg takes over. At one that curls away, the arm rolls on with nothing more wound.
fn feeds_of(
  free: Arm,
  pull_direction: PullDirection,
  bend_radius: F64,
  angle: Degrees,
  finish: Position,
) -> List<Feed> {
  // They make up the whole pull, each starting where the one before it ends.
  claim covers(result, finish)

  var feeds = List<Feed>()
  var feed = Feed {
    leg: 0,
    start: 0,
    fully_wound: finish,
    end: finish,
    pull_direction,
    bend_radius,
  }

  while bend_radius > 0 {
    all_of_it = (free.legs[feed.leg].length() / bend_radius).to_degrees() * F64(degree)
    least = max(position_of(angle) - feed.start, 0)
    feed.fully_wound = feed.start + all_of_it.to_int_clamped(least, finish - feed.start)
    bend = free.arcs.get(feed.leg) else break
    if feed.fully_wound == finish or bend.degrees * pull_direction.sense() < 0 { break }

    feeds.push(Feed { ..feed, end: feed.fully_wound })
    feed = Feed {
      ..feed,
      leg: feed.leg + 1,
      start: feed.fully_wound,
      ahead: bend.ahead(),
      slid: feed.motion(feed.fully_wound).slide,
      curl: feed.curl + bend.degrees.abs(),
    }
  }

  feeds.push(feed)
  feeds
}

spec fn leads_to(feeds: [Feed], position: Position) -> Bool {
  (if feeds.size == 0 {
    position == 0
  } else {
    feeds[0].start == 0 and feeds[feeds.size - 1].end == position
  }) and every index in 1..feeds.size { feeds[index].start == feeds[index - 1].end }
}

spec fn covers(feeds: [Feed], finish: Position) -> Bool {
  feeds.size > 0 and leads_to(feeds, finish)
}

pub fn Feed.partway(self, share: F64) -> Position {
  @start + ((F64(@end - @start) * share).to_int() else panic("it's at most half a circle"))
}

// How much bar has been fed, or would have been if the leg had lasted.
fn Feed.fed_at(self, position: Position) -> F64 {
  @bend_radius * in_degrees(position - @start).to_radians()
}

// What the whole pull so far has done to the leg, and to all that's beyond it.
pub fn Feed.motion(self, position: Position) -> Motion {
  Motion {
    slide: @slid + @ahead * @fed_at(position),
    rotation: heading(in_degrees(position) * @pull_direction.sense()),
  }
}

// The bar that lies on the post, from so many degrees beyond where this feed starts to wind it.
fn Feed.arc(self, from: F64, degrees: F64) -> Arc {
  start = heading((in_degrees(@start) + @curl + from - 90) * @pull_direction.sense())
  Arc.new(post_center, @bend_radius, start, degrees * @pull_direction.sense())
}

fn Feed.wound_degrees(self, position: Position) -> F64 {
  in_degrees(min(position, @fully_wound) - @start)
}

fn Swing.feed_at(self, position: Position) -> Feed {
  @feeds.last_where(feed => feed.start <= position) else panic("a pull starts at 0")
}

// What the feeds before this one have left on the post: each one's leg, and then the made bend.
fn settled_before(feed: Feed, feeds: [Feed], free: Arm) -> List<Arc> {
  var arcs = List<Arc>()
  for earlier in feeds[..feed.leg] {
    arcs.push(earlier.arc(0, earlier.wound_degrees(earlier.end)))
    arcs.push(free.arcs[earlier.leg].moved(earlier.motion(earlier.end)))
  }

  arcs
}

// As much of the free arm as lies round the post, starting from the held end.
pub fn Swing.wound_at(self, position: Position) -> List<Arc> {
  feed = @feed_at(position)
  settled_before(feed, @feeds, @free) + [feed.arc(0, feed.wound_degrees(position))]
}

// What's left of the free arm, whose first leg now starts where the wound part ends. It still has
// all of its marks.
pub fn Swing.free_at(self, position: Position) -> Arm {
  feed = @feed_at(position)
  is_at_cut = feed.leg == @free.arcs.size
  var free =
    @free.moved(feed.motion(if is_at_cut { min(position, feed.fully_wound) } else { position }))
  free.legs.remove_range(0, feed.leg)
  free.arcs.remove_range(0, feed.leg)
  wound = feed.arc(0, feed.wound_degrees(position))
  free.legs[0].from = wound.at(wound.to)

  // The marks as far as a snug bend's stay where they were when it came onto the post.
  var leg: Size = 0
  for index, mark in @free.marks {
    if leg == feed.leg { break }
    free.marks[index] = mark.moved(@feeds[leg].motion(@feeds[leg].end))
    if mark.near == @free.legs[leg].to { leg += 1 }
  }

  free
}
