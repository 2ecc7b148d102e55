// Who has fouled out, and when.
import ./entry { PlayerId }

pub data FoulOut {
  player: PlayerId,
  period: Int,
  // The clock is known to have reached the foul. Until it is, the clock may still run down to it.
  have_minutes_stopped: Bool = false,
}

pub type FoulOuts { pub readonly in_order: List<FoulOut> = [] }
  // Periods only go up, and the clock can't reach one foul without reaching those before it.
  claim every at, out in @in_order {
    every earlier in 0..at {
      @in_order[earlier].period <= out.period
        and if out.have_minutes_stopped { @in_order[earlier].have_minutes_stopped }
    }
  }

pub fn FoulOuts.new() -> FoulOuts { FoulOuts {} }

pub fn FoulOuts.is_empty(self) -> Bool { @in_order.is_empty() }

pub fn FoulOuts.has(self, player: PlayerId) -> Bool { @in_order.any(out => out.player == player) }

pub fn FoulOuts.before_period(self, period: Int) -> [FoulOut] {
  // Every foul asks this, and the answer is usually nobody, so that case skips the search.
  if @in_order.first() is some(first) and first.period >= period { return [] }
  @in_order[..@in_order.partition_point(out => out.period < period)]
}

pub fn FoulOuts.with_minutes_stopped(self) -> [FoulOut] {
  @in_order[..@in_order.partition_point(out => out.have_minutes_stopped)]
}

pub fn FoulOuts.add(edit self, player: PlayerId, period: Int) {
  proved require every out in @in_order { out.period <= period }
  claim @in_order == old @in_order + [FoulOut { player, period }]

  @in_order.push(FoulOut { player, period })
}

// Notes that the clock has reached every foul so far.
pub fn FoulOuts.stop_minutes(edit self) {
  claim @in_order.size == (old @in_order).size
  claim every at, out in @in_order {
    out == FoulOut { ..(old @in_order)[at], have_minutes_stopped: true }
  }

  if @in_order.last() is some(latest) and not latest.have_minutes_stopped {
    for edit out in @in_order { out.have_minutes_stopped = true }
  }
}
