// The state of the interface, and what the player can do to it.
import ./board { Board }
import ./geometry { Plot }
import ./orders { Order }
import ./refusal { Refusal }
import ./settlement { Settlement }

// Little happens at night, so it passes this many times as fast.
const night_ticks = 6

// `beat` is the real time that a tick takes by day.
pub table Pace | key: Char | beat: Duration | mark: Str {
  slow         | '1'       | 100ms          | "▸"
  brisk        | '2'       | 50ms           | "▸▸"
  fast         | '3'       | 20ms           | "▸▸▸"
}

pub type Dialog = help | report | won | abandoned | quitting

pub data App {
  seed: u64,
  settlement: Settlement,
  // While this is open, time stands still and orders go into its plan.
  board: Board? = none,
  cursor: Plot = Plot { sector: 0, deck: :outer },
  pace: Pace = :slow,
  is_paused: Bool = false,
  dialog: Dialog? = :help,
  // False until time has moved, so that there's nothing to lose by quitting.
  has_begun: Bool = false,
  orders_given: Int = 0,
  // Why the last order was refused, until that has been on the screen for a while.
  refusal: Refusal? = none,
  // How far the stars have wheeled round the picture, in turns.
  sky_turns: F64 = 0.0,
}

pub fn App.new(seed: u64) -> App { App { seed, settlement: Settlement.new(seed) } }

pub fn App.start_again(edit self) { self = App { ..App.new(@seed +% 1), dialog: none } }

pub fn App.is_running(self) -> Bool { not @is_paused and @dialog is none and @board is none }

// The game that's on the screen. On the drawing board, that's the one with the plan.
pub fn App.shown(self) -> read Settlement {
  if @board is some(board) { board.plan.settlement } else { @settlement }
}

pub fn App.beat(edit self) {
  ticks = if @settlement.station.time.is_night() { night_ticks } else { 1 }
  had_won = @settlement.won_on is not none
  for _ in 0..ticks { @settlement.tick() }
  if @settlement.won_on is not none and not had_won { @dialog = :won }
  if @settlement.is_abandoned() { @dialog = :abandoned }

  @has_begun = true
  @sky_turns += F64(@settlement.station.spin.rate) / 1000.0 * @pace.beat.float_seconds() / 60.0
}

pub fn App.give(edit self, order: Order) {
  @orders_given += 1
  @refusal = none
  if edit @board is some(board) {
    board.add(order) catch refusal { @refusal = refusal }
  } else {
    @settlement.obey(order) catch refusal { @refusal = refusal }
  }
}

pub fn App.open_board(edit self) { (@board, @refusal) = (Board(@settlement), none) }

pub fn App.take_back(edit self) {
  if edit @board is some(board) and not board.plan.orders.is_empty() {
    board.take_back()
    @refusal = none
  }
}

pub fn App.carry_out_plan(edit self) {
  @settlement = @shown()
  @close_board()
}

pub fn App.close_board(edit self) { (@board, @refusal) = (none, none) }

pub fn App.take_down(edit self) {
  @give(if @cursor.deck is :rim { :adjust_tank(@cursor, :take_down) } else { :take_down(@cursor) })
}

pub fn App.move_around(edit self, sectors: Int) { @cursor = @cursor.turned(sectors) }

pub fn App.move_outward(edit self) { @cursor.deck = geometry.next_outward(@cursor.deck) }

pub fn App.move_inward(edit self) { @cursor.deck = geometry.next_inward(@cursor.deck) }
