// The state of the interface, and what the player can do to it.
import ./board { Board }
import ./geometry { Plot }
import ./orders { Order }
import ./plan { after_orders }
import ./refusal { Refusal }
import ./settlement { Settlement }

// Little happens at night, so it passes this many times as fast.
const night_ticks = 6

// `beat` is the real time that a tick takes by day.
pub table Pace | key: Char | beat: Duration | mark: Str {
  slow         | '1'       | 100ms          | "▸"
  brisk        | '2'       | 50ms           | "▸▸"
  fast         | '3'       | 20ms           | "▸▸▸"
}

pub type Dialog = help | report | won | abandoned | quitting

pub data App {
  seed: u64,
  settlement: Settlement,
  // While this is open, time stands still and orders go into its plan.
  board: Board? = none,
  cursor: Plot = Plot { sector: 0, deck: :outer },
  pace: Pace = :slow,
  is_paused: Bool = false,
  dialog: Dialog? = :help,
  // False until time has moved, so that there's nothing to lose by quitting.
  has_begun: Bool = false,
  orders_given: Int = 0,
  // Why the last order was refused, until that has been on the screen for a while.
  refusal: Refusal? = none,
  // How far the stars have wheeled round the picture, in turns.
  sky_turns: F64 = 0.0,
}

pub fn App.new(seed: u64) -> App { App { seed, settlement: Settlement.new(seed) } }

pub fn App.start_again(edit self) { self = App { ..App.new(@seed +% 1), dialog: none } }

pub fn App.is_running(self) -> Bool { not @is_paused and @dialog is none and @board is none }

// The game that's on the screen. On the drawing board, that's the one with the plan.
pub fn App.shown(self) -> read Settlement {
  if @board is some(board) { board.plan.settlement } else { @settlement }
}

pub fn App.beat(edit self) {
  ticks = if @settlement.station.time.is_night() { night_ticks } else { 1 }
  had_won = @settlement.won_on is not none
  for _ in 0..ticks { @settlement.tick() }
  if @settlement.won_on is not none and not had_won { @dialog = :won }
  if @settlement.is_abandoned() { @dialog = :abandoned }

  @has_begun = true
  @sky_turns += F64(@settlement.station.spin.rate) / 1000.0 * @pace.beat.float_seconds() / 60.0
}

pub fn App.give(edit self, order: Order) {
  claim if old @board is some(before) {
    is_same_game(old self, self)
      and has_plan(
        self,
        before.plan.start(),
        if @refusal is none { before.plan.orders + [order] } else { before.plan.orders },
      )
  }

  @orders_given += 1
  @refusal = none
  if edit @board is some(board) {
    board.add(order) catch refusal { @refusal = refusal }
  } else {
    @settlement.obey(order) catch refusal { @refusal = refusal }
  }
}

pub fn App.open_board(edit self) {
  claim is_same_game(old self, self) and not @is_running()
  claim has_plan(self, @settlement, [])

  (@board, @refusal) = (Board(@settlement), none)
}

pub fn App.take_back(edit self) {
  claim is_same_game(old self, self)
  claim if old @board is some(before) {
    has_plan(self, before.plan.start(), before.plan.orders[..max(before.plan.orders.size - 1, 0)])
  }

  if edit @board is some(board) and not board.plan.orders.is_empty() {
    board.take_back()
    @refusal = none
  }
}

pub fn App.carry_out_plan(edit self) {
  claim if old @board is some(board) {
    identical(@settlement, after_orders(board.plan.start(), board.plan.orders))
  }

  @settlement = @shown()
  @close_board()
}

pub fn App.close_board(edit self) {
  claim is_same_game(old self, self) and @board is none

  (@board, @refusal) = (none, none)
}

spec fn has_plan(state: App, start: Settlement, orders: [Order]) -> Bool {
  state.board is some(board)
    and identical(board.plan.start(), start)
    and board.plan.orders == orders
}

// The settlement takes in the game's luck, and the seed is where the next game's comes from.
spec fn is_same_game(before: App, now: App) -> Bool {
  identical(now.settlement, before.settlement)
    and now.seed == before.seed
    and now.pace == before.pace
    and now.is_paused == before.is_paused
}

pub fn App.take_down(edit self) {
  @give(if @cursor.deck is :rim { :adjust_tank(@cursor, :take_down) } else { :take_down(@cursor) })
}

pub fn App.move_around(edit self, sectors: Int) { @cursor = @cursor.turned(sectors) }

pub fn App.move_outward(edit self) { @cursor.deck = geometry.next_outward(@cursor.deck) }

pub fn App.move_inward(edit self) { @cursor.deck = geometry.next_inward(@cursor.deck) }
