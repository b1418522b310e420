// The steps that a plan can go through. planner.stet says which it takes, and in what order.
import ./board { Board }
import ./exchanges
import ./fleet
import ./handouts { Handout }
import ./hubs { Hubs }
import ./joins { Joiner }
import ./plan { Plan }
import ./problem { Problem }
import ./shortfalls
import ./takeovers
import ./top_ups
import ./trades
import ./travel { Travel }

// A search for exchanges can move a tiny truck's load onto a large one, which frees the tiny one to
// fetch as little again. That could go on a billion times, so a stage makes only this many searches
// and then just fills the room that's left. Ordinary districts seldom need more than 25.
const max_searches = 200

pub type Search {
  pub readonly problem: read Problem,
  pub readonly travel: read Travel,
  hubs: read Hubs,
  pub readonly plan: Plan,
  board: Board,
  joiner: Joiner,
  searches: Int = 0,  // for exchanges, in this stage
}

pub fn Search.new(problem: Problem, travel: Travel, hubs: Hubs, take plan: Plan) -> Search {
  Search { problem, travel, hubs, plan, board: Board(problem), joiner: Joiner(problem) }
}

// The order in which the trucks choose, going by who is now waiting at this many ranks.
pub fn Search.truck_order(self, handout: Handout, rank_count: Size) -> List<Size> {
  handout.order(@problem, @travel, @plan.demand.waiting_below(rank_count))
}

// From now on, the villages of this many ranks are wanted.
pub fn Search.begin_stage(edit self, rank_count: Size) {
  @plan.admit(@problem, rank_count)
  @searches = 0
}

// Moves and swaps stops while that saves time, which may be enough to deliver more.
pub fn Search.shorten(edit self) {
  @searches += 1
  if @searches > max_searches { return }
  exchanges.improve(@problem, @travel, @hubs, edit @board, edit @plan)
}

// Adds new rounds, and tops up the old ones, until neither delivers more.
pub fn Search.fill(edit self, handout: Handout, order: [Size]) {
  kinds = fleet.kinds(@problem.trucks, order)
  loop {
    round_count = @plan.numbers.size
    for kind in kinds {
      while handouts.add_rounds(handout, @problem, @travel, kind, edit @joiner, edit @plan) {}
    }

    // Topping up splits needs and leaves no room for exchanges, so it's the last resort.
    has_added = @plan.numbers.size > round_count or top_ups.top_up(@problem, @travel, edit @plan)
    if not has_added { return }
    @shorten()
  }
}

// Adds every call that fits the printed sheets, or that a takeover makes way for.
pub fn Search.make_up(edit self, order: [Size]) {
  proved require fleet.has_every_truck(@problem, order)
  claim @is_made_up()

  while shortfalls.make_up(@problem, @travel, order, edit @plan)
      or takeovers.free_trucks(@problem, @travel, order, edit @plan) {
    @shorten()
  }
}

// Makes the plan up, and trades drops for larger ones, until neither delivers more.
pub fn Search.make_up_and_trade(edit self, order: [Size]) {
  proved require fleet.has_every_truck(@problem, order)
  claim @is_made_up() and trades.none_would_help(@problem, @travel, @plan)

  loop {
    @make_up(order)
    if not trades.trade_up(@problem, @travel, order, edit @plan) { return }
    @shorten()
  }
}

pub spec fn Search.is_made_up(self) -> Bool {
  shortfalls.are_made_up(@problem, @travel, @plan)
    and takeovers.none_would_help(@problem, @travel, @plan)
}

// The plan, with its stops in their printed order. Whatever the searches for exchanges did, and
// however soon they were stopped, shortfalls and takeovers had the last word.
pub fn Search.finish(take self) -> Plan {
  proved require @is_made_up()

  @plan.put_in_passing_order(@problem, @travel)
  take @plan
}

// The same, for a plan in which trades had the last word too.
pub fn Search.finish_traded(take self) -> Plan {
  proved require @is_made_up(), trades.none_would_help(@problem, @travel, @plan)

  @finish()
}
