// The text around the picture: the heading, the gauges and what's under the cursor.
import extra/term_ui as ui
import ./advice
import ./app { App }
import ./board { Board }
import ./cause { cause_of }
import ./clock { hours_and_minutes, tick_minutes }
import ./geometry { Sector, hour_of }
import ./orders { adjustment_price, pump_price, room_price }
import ./palette
import ./refusal { Refusal }
import ./rooms { Kind, Room, venue_for, wanted_gravity }
import ./settlement { Settlement, goal_residents }
import ./spin { in_units }
import ./station { Station }
import ./tanks { Tanks, max_lift, tank_casks }
import ./timetable { headline_title }

const still_cup = "  c[_]  "
const rattling_cup = ["(c[_] ))", "(( c[_])"]

pub fn heading(state: App) {
  settlement = state.shown()
  time = settlement.station.time
  now = "Day {time.day} {hours_and_minutes(time.minute)}"
  ui.row(gap: 2, () => {
    if state.board is some(board) {
      orders = board.plan.orders.size.with_noun("order", "orders")
      ui.label("PLAN: {orders}", style: palette.warning)
      ui.label(now)
    } else {
      ui.label("Keep the Ring Turning", style: palette.heading)
      ui.label(now)
      ui.label(if state.is_paused { "PAUSED" } else { state.pace.mark }, style: palette.warning)
    }

    ui.spacer()
    ui.label("{settlement.station.residents.size}/{goal_residents} people")
    ui.label("{settlement.meals} meals")
    ui.label("{settlement.credits} cr")
  })
}

// The line below the picture.
pub fn notice(state: App) {
  if state.board is some(board) { return forecast(board, state.refusal) }
  if state.refusal is some(refusal) { return ui.label(refusal.message, style: palette.warning) }

  ui.row(gap: 1, () => {
    if state.settlement.yesterday is some(yesterday) {
      mood = yesterday.report.mood()
      ui.label("Mood {mood}, {shuttle_news(yesterday.growth)}.", style: palette.of_percent(mood))
    }

    ui.label(advice.for_player(state.settlement))
  })
}

// A clash and a refusal each get a line of their own, so that neither hides anything. One is always
// kept free for them, or the picture would change its size as they came and went.
fn forecast(board: Board, refusal: Refusal?) {
  (before, after) = (board.without_plan, board.with_plan)
  cups = "cups {before.report.cups} → {after.report.cups}"
  mood = "mood {before.report.mood()} → {after.report.mood()}"
  shuttle = "shuttle {with_sign(before.growth)} → {with_sign(after.growth)}"
  ui.label("Tonight: {cups}, {mood}, {shuttle}", style: palette.heading)

  if after.clash is some(clash) {
    ui.label(clash.sentence(board.plan.settlement.station, "will make"))
  }

  if refusal is some(reason) { ui.label(reason.message, style: palette.warning) }
  if after.clash is none and refusal is none { ui.label("") }
}

pub fn with_sign(growth: Int) -> Text {
  if growth > 0 { "+{growth}" } else { "{growth}" }
}

expect [4, 0, -5].map(growth => with_sign(growth)) == ["+4", "0", "-5"]

pub fn shuttle_news(growth: Int) -> Text {
  if growth > 0 {
    "{growth} arrived"
  } else if growth < 0 {
    "{-growth} left"
  } else {
    "nobody came"
  }
}

expect [2, 0, -3].map(growth => shuttle_news(growth)) == ["2 arrived", "nobody came", "3 left"]

pub fn headline(station: Station) {
  event = station.headline_event() else return ui.label("")
  kind = venue_for(event.activity)
  place = "{cause_of(event).tag()} {hours_and_minutes(event.start)}"
  ui.label("* {headline_title(event.activity)}, {place}", style: palette.of_room(kind))
}

pub fn gauges(settlement: Settlement) {
  station = settlement.station
  ui.label("Spin   {in_units(station.spin.rate)} rpm, set to {in_units(station.spin.setting)}")
  ui.label("Pumps  {pump_text(station)}")

  wobble = station.wobble()
  present_cause = settlement.trace.present_cause(station)
  is_rattling = present_cause is not none
  style = if is_rattling { palette.danger } else { palette.plain }
  cup = if is_rattling { rattling_cup[station.time.minute / tick_minutes % 2] } else { still_cup }
  ui.label(
    "Wobble {"{wobble}".pad_start(3)} mg {cup} {settlement.trace.cups_broken()} broken",
    style: style,
  )
  if present_cause is some(cause) {
    ui.label("Cause  {cause.title_on(station)}", style: style)
  } else if settlement.trace.worst_cause() is some(cause) {
    ui.label("Worst  {cause.title_on(station)}", style: palette.muted)
  } else {
    ui.label("       The teacups are still", style: palette.muted)
  }
}

fn pump_text(station: Station) -> Text {
  transfer = station.transfer else return "resting"
  from = hour_of(station.tanks.all[transfer.from].sector)
  to = hour_of(station.tanks.all[transfer.to].sector)
  "{transfer.casks.with_noun("cask", "casks")}, {from} → {to} o'clock"
}

pub fn selection(state: App) {
  station = state.shown().station
  ui.label(
    "{state.cursor.title()}, {in_units(station.gravity_at(state.cursor))} g",
    style: palette.heading,
  )
  if state.cursor.deck is :rim {
    tank_details(station.tanks, state.cursor.sector)
    ui.label(pump_offer(station))
  } else if station.room_at(state.cursor) is some(room) {
    room_details(station, room)
  } else {
    catalog(station.gravity_at(state.cursor))
  }
}

// Lists what could be built on an empty plot, and how it would like the gravity there.
fn catalog(gravity: Int) {
  for kind in Kind.all {
    comfort = rooms.comfort(kind, gravity)
    offer = "{kind.letter.lower_ascii()} {kind.title.pad_end(10)} {room_price(kind)} credits"
    ui.label("{offer} comfort {comfort}%", style: palette.of_percent(comfort))
  }
}

fn tank_details(tanks: Tanks, sector: Sector) {
  at = tanks.find(sector)
    else return ui.label("t Empty tank, {adjustment_price(tanks, sector, :put_up)} credits")
  tank = tanks.all[at]
  (valve, turn) = if tank.is_open { ("open", "Shut") } else { ("shut", "Open") }
  price = adjustment_price(tanks, sector, :take_down)
  ui.label("Tank: {tank.casks} of {tank_casks} casks, valve {valve}", style: palette.water)
  ui.label("v {turn} it  x Take down, {price.with_noun("credit", "credits")}")
  ui.label("i o Carry a cask in or out, {adjustment_price(tanks, sector, :carry_in)} credit")
}

fn pump_offer(station: Station) -> Text {
  if station.tanks.lift == max_lift { return "The pumps lift {max_lift} casks at once" }
  "p Pumps that lift {station.tanks.lift + 1}, {pump_price(station)} credits"
}

test "the pumps are offered until they're the strongest" {
  var station = Station.new([])
  for _ in 0..2 { station.strengthen_pumps() }
  expect pump_offer(station) == "p Pumps that lift 4, 300 credits"
  station.strengthen_pumps()
  expect pump_offer(station) == "The pumps lift 4 casks at once"
}

fn room_details(station: Station, room: Room) {
  taken = "{station.places_taken(room.plot)} of {room.places(station.headline)} places taken"
  ui.label("{room.kind.title}: {taken}", style: palette.of_room(room.kind))
  (least, most) = wanted_gravity(room.kind)
  comfort = station.comfort_in(room)
  ui.label(
    "Wants {in_units(least)}-{in_units(most)} g: comfort {comfort}%",
    style: palette.of_percent(comfort),
  )
  if room.event() is some(event) {
    ui.label(
      "{event.activity.title} {hours_and_minutes(event.start)}-{hours_and_minutes(event.end())}  [ ] to move"
    )
  }
}
