// How a search shares out its tries among its four ways of looking.

pub type Searcher = bending_walk | unbending_walk | knot_hunt | mender

// Only these can tell that no order works. Each try that isn't the mender's goes to one of them.
const exhaustive: [Searcher; 3] = [:bending_walk, :unbending_walk, :knot_hunt]

// About a second's tries, times the bar's straights, since a try takes longer on a longer bar.
const head_start_work = 2_500_000

// By this many head starts, about a minute has gone.
const head_starts_of_hope = 40

// The mender's share is the first tries of each round. A round's length has no factor in common
// with the number of the others, so each of the remaining places goes to each of them in turn.
const round_length = 8
const hopeful_share = 6
const late_share = 1

// The others have a head start, since a walk keeps more of the smith's order. The mender then has
// most of the tries. Later it has few, since by then there's probably no order.
fn menders_share(tries: Size, bend_count: Size) -> Size {
  head_start = head_start_work / (bend_count + 1)
  if tries < head_start { return 0 }
  if tries < head_starts_of_hope * head_start { hopeful_share } else { late_share }
}

// Who has the next try, after this many.
pub fn whose_turn(tries: Size, bend_count: Size) -> Searcher {
  if tries % round_length < menders_share(tries, bend_count) { return :mender }
  exhaustive[tries % exhaustive.size]
}
