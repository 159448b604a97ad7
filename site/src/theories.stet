// The keepers' own theories of the pipes, and the forecasts that they make. Nothing here can see
// the plumbing, or touch the handbook.
import ./calendar { turn_count }
import ./events { Deed, Sign, Turn }
import ./plumbing { Delay }

pub const most_theories = 3

// The goodwill that a forecast earns if it comes true, and costs if it fails.
pub const stake = 2

// That a deed brings a sign, so many turns later.
pub data Theory { deed: Deed, sign: Sign, delay: Delay }

pub const delays: List<Delay> = [2, 3, 4]

pub fn about(deed: Deed) -> List<Theory> {
  Sign.all.flat_map(sign => delays.map(delay => Theory { deed, sign, delay }))
}

pub table Outcome | goodwill: Int {
  open            | 0
  came_true       | stake
  failed          | -stake
  lapsed          | 0
}

// `made` is the turn in which the theory's deed was done.
pub data Forecast { theory: Theory, made: Size, outcome: Outcome = :open }

pub fn Forecast.due(self) -> Int { @made + @theory.delay }

// What a forecast should win or lose in a turn. That's nothing unless it's open, and its year has
// come.
pub spec fn payout(forecast: Forecast, turn: Turn, at: Int) -> Int {
  if forecast.outcome != :open or forecast.made + forecast.theory.delay != at { return 0 }
  if turn.signs.has(forecast.theory.sign) { 2 } else { -2 }
}

fn Forecast.judged_by(self, signs: [Sign], turn: Int) -> Forecast {
  if @outcome != :open or @due() != turn { return self }
  Forecast { ..self, outcome: if signs.has(@theory.sign) { :came_true } else { :failed } }
}

// What the keepers have staked their names on: the theories that the present one holds, and every
// forecast of the century, in the order that they were made.
pub type Stakes {
  pub readonly held: List<Theory> = [],
  pub readonly forecasts: List<Forecast> = [],
}

pub fn Stakes.new() -> Stakes { Stakes {} }

pub fn Stakes.has_room_for(self, theory: Theory) -> Bool {
  @held.size < most_theories and not @held.has(theory)
}

pub fn Stakes.take_up(edit self, theory: Theory) {
  proved require @has_room_for(theory)

  @held.push(theory)
}

pub fn Stakes.withdraw(edit self, theory: Theory) {
  @hold_only(@held.filter(other => other != theory))
}

// Any other theory's open forecasts lapse, so that taking it up again can't bring them back.
pub fn Stakes.hold_only(edit self, take kept: List<Theory>) {
  @forecasts = @forecasts.map(forecast => {
    is_lost = forecast.outcome == :open and not kept.has(forecast.theory)
    if is_lost { Forecast { ..forecast, outcome: :lapsed } } else { forecast }
  })

  @held = kept
}

// What doing these deeds in this turn would forecast.
pub fn Stakes.would_forecast(self, deeds: [Deed], turn: Size) -> List<Forecast> {
  @held
    .filter(theory => deeds.has(theory.deed) and turn + theory.delay < turn_count)
    .map(theory => Forecast { theory, made: turn })
}

// The forecasts that came true or failed in this turn.
pub fn Stakes.settled_in(self, turn: Int) -> List<Forecast> {
  @forecasts.filter(forecast => forecast.due() == turn and forecast.outcome is :came_true | :failed)
}

// Makes the turn's forecasts and settles those that are due. Returns the goodwill that's won or
// lost.
pub fn Stakes.follow(edit self, turn: Turn, at: Size) -> Int {
  @forecasts =
    @forecasts.map(forecast => forecast.judged_by(turn.signs, at)) + @would_forecast(turn.deeds, at)
  settled = @settled_in(at)
  @hold_only(@held.filter(theory => {
    not settled.any(forecast => forecast.theory == theory and forecast.outcome == :failed)
  }))

  settled.sum(forecast => forecast.outcome.goodwill)
}
