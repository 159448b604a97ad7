// The keepers' own theories of the pipes, and the forecasts that they make. Nothing here can see
// the plumbing, or touch the handbook.
import ./calendar { turn_count }
import ./events { Deed, Sign, Turn }
import ./plumbing { Delay }

pub const most_theories = 3

// The goodwill that a forecast earns if it comes true, and costs if it fails.
pub const stake = 2

// That a deed brings a sign, so many turns later.
pub data Theory { deed: Deed, sign: Sign, delay: Delay }

pub const delays: List<Delay> = [2, 3, 4]

pub fn about(deed: Deed) -> List<Theory> {
  Sign.all.flat_map(sign => delays.map(delay => Theory { deed, sign, delay }))
}

pub table Outcome | goodwill: Int {
  open            | 0
  came_true       | stake
  failed          | -stake
  lapsed          | 0
}

// `made` is the turn in which the theory's deed was done.
pub data Forecast { theory: Theory, made: Size, outcome: Outcome = :open }

pub fn Forecast.due(self) -> Int { @made + @theory.delay }

// What a forecast should win or lose in a turn. That's nothing unless it's open, and its year has
// come.
pub spec fn payout(forecast: Forecast, turn: Turn, at: Int) -> Int {
  if forecast.outcome != :open or forecast.made + forecast.theory.delay != at { return 0 }
  if turn.signs.has(forecast.theory.sign) { 2 } else { -2 }
}

// The forecast's deed was done, and its year is no later than 1999. It's open only until that year,
// and if it was settled, that was by whether its sign showed then.
pub spec fn is_fair(forecast: Forecast, turns: [Turn]) -> Bool {
  due = forecast.made + forecast.theory.delay
  forecast.made < turns.size
    and turns[forecast.made].deeds.has(forecast.theory.deed)
    and 1901 + 2 * due <= 1999
    and match forecast.outcome {
      :open => due >= turns.size
      :came_true => due < turns.size and turns[due].signs.has(forecast.theory.sign)
      :failed => due < turns.size and not turns[due].signs.has(forecast.theory.sign)
      :lapsed => true
    }
}

// No forecast is lost or retold, and one that has been settled or has lapsed never changes.
pub spec fn keeps_record(before: Stakes, after: Stakes) -> Bool {
  after.forecasts.size >= before.forecasts.size and every id, was in before.forecasts {
    now = after.forecasts[id]
    now.theory == was.theory and now.made == was.made and (was.outcome == :open or now == was)
  }
}

// An open forecast goes on if its theory is still held, and otherwise lapses.
spec fn outlasting(forecast: Forecast, held: [Theory]) -> Forecast {
  if forecast.outcome == :open and not held.has(forecast.theory) {
    Forecast { ..forecast, outcome: :lapsed }
  } else {
    forecast
  }
}

// Between turns, nothing is forecast or settled.
pub spec fn only_lapses(before: Stakes, after: Stakes) -> Bool {
  after.forecasts.size == before.forecasts.size
    and every id, was in before.forecasts { after.forecasts[id] == outlasting(was, after.held) }
}

// Over one turn, each forecast that's due is settled, and just the theories that failed are given
// up. Each theory that was held makes a forecast if its deed was done, unless it's for after 1999.
pub spec fn has_followed(before: Stakes, after: Stakes, turn: Turn, at: Int) -> Bool {
  fresh = after.forecasts[min(before.forecasts.size, after.forecasts.size)..]
  staked = before.held.filter(theory => {
    turn.deeds.has(theory.deed) and 1901 + 2 * (at + theory.delay) <= 1999
  })

  after.forecasts.size >= before.forecasts.size
    and (every id, was in before.forecasts {
      now = after.forecasts[id]
      match payout(was, turn, at) {
        2 => now == Forecast { ..was, outcome: :came_true }
        -2 => now == Forecast { ..was, outcome: :failed }
        else => now == outlasting(was, after.held)
      }
    })
    and (every theory: Theory {
      has_failed = any was in before.forecasts {
        was.theory == theory and payout(was, turn, at) < 0
      }

      after.held.has(theory) == (before.held.has(theory) and not has_failed)
    })
    and fresh.size == staked.size
    and every id, theory in staked {
      fresh[id].theory == theory
        and fresh[id].made == at
        and fresh[id].outcome
          == (if after.held.has(theory) { Outcome.open } else { Outcome.lapsed })
    }
}

pub spec fn are_different(theories: [Theory]) -> Bool {
  every later, theory in theories {
    every earlier in 0..later { theories[earlier] != theory }
  }
}

fn Forecast.judged_by(self, signs: [Sign], turn: Int) -> Forecast {
  if @outcome != :open or @due() != turn { return self }
  Forecast { ..self, outcome: if signs.has(@theory.sign) { :came_true } else { :failed } }
}

// What the keepers have staked their names on: the theories that the present one holds, and every
// forecast of the century, in the order that they were made.
pub type Stakes {
  pub readonly held: List<Theory> = [],
  pub readonly forecasts: List<Forecast> = [],
}
  claim @held.size <= 3 and are_different(@held)
  claim every forecast in @forecasts { forecast.outcome != :open or @held.has(forecast.theory) }
  // No deed is paid for twice by one theory.
  claim every later, forecast in @forecasts {
    every earlier in 0..later {
      @forecasts[earlier].theory != forecast.theory or @forecasts[earlier].made != forecast.made
    }
  }
  claim every method { keeps_record(old self, self) }

pub fn Stakes.new() -> Stakes { Stakes {} }

pub fn Stakes.has_room_for(self, theory: Theory) -> Bool {
  @held.size < most_theories and not @held.has(theory)
}

pub fn Stakes.take_up(edit self, theory: Theory) {
  proved require @has_room_for(theory)

  @held.push(theory)
}

pub fn Stakes.withdraw(edit self, theory: Theory) {
  @hold_only(@held.filter(other => other != theory))
}

// Any other theory's open forecasts lapse, so that taking it up again can't bring them back.
pub fn Stakes.hold_only(edit self, take kept: List<Theory>) {
  proved require kept.size <= 3 and are_different(kept)
  claim @held == kept and only_lapses(old self, self)

  @forecasts = @forecasts.map(forecast => {
    is_lost = forecast.outcome == :open and not kept.has(forecast.theory)
    if is_lost { Forecast { ..forecast, outcome: :lapsed } } else { forecast }
  })

  @held = kept
}

// What doing these deeds in this turn would forecast.
pub fn Stakes.would_forecast(self, deeds: [Deed], turn: Size) -> List<Forecast> {
  claim every later, forecast in result {
    forecast.made == turn
      and @held.has(forecast.theory)
      and every earlier in 0..later { result[earlier].theory != forecast.theory }
  }

  @held
    .filter(theory => deeds.has(theory.deed) and turn + theory.delay < turn_count)
    .map(theory => Forecast { theory, made: turn })
}

// The forecasts that came true or failed in this turn.
pub fn Stakes.settled_in(self, turn: Int) -> List<Forecast> {
  @forecasts.filter(forecast => forecast.due() == turn and forecast.outcome is :came_true | :failed)
}

// Makes the turn's forecasts and settles those that are due. Returns the goodwill that's won or
// lost.
pub fn Stakes.follow(edit self, turn: Turn, at: Size) -> Int {
  proved require every forecast in @forecasts {
    forecast.made < at and (forecast.outcome is :open | :lapsed or forecast.due() < at)
  }

  claim has_followed(old self, self, turn, at)
  claim result == (old @forecasts).sum(forecast => payout(forecast, turn, at))

  @forecasts = @forecasts.map(forecast => forecast.judged_by(turn.signs, at))
  settled = @settled_in(at)
  proof filter_sum(
    @forecasts,
    forecast => forecast.due() == at and forecast.outcome is :came_true | :failed,
    forecast => forecast.outcome.goodwill,
  )
  prove settled.sum(forecast => forecast.outcome.goodwill)
    == (old @forecasts).sum(forecast => payout(forecast, turn, at))

  prove every forecast in @forecasts { forecast.made < at }
  @forecasts += @would_forecast(turn.deeds, at)
  @hold_only(@held.filter(theory => {
    not settled.any(forecast => forecast.theory == theory and forecast.outcome == :failed)
  }))

  settled.sum(forecast => forecast.outcome.goodwill)
}
