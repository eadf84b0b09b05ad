// The alarm's two dials, and how near it is to sounding.
import ../game
import ../rules/alarm { longest_wait }
import ../rules/calendar { Shift }
import ../rules/ledger
import ../rules/post { Muster }
import ../rules/river { berth_count }
import ./dial { Dial }
import ./wording { listed, named }

table Status | label: Str {
  quiet      | "Quiet"
  sounding   | "Sounding"
  flushing   | "Flushing the pipe"
}

live dials = game.works.dials

live status = if game.works.is_sounding() {
  Status.sounding
} else if game.works.is_gate_shut() {
  Status.flushing
} else {
  Status.quiet
}

pub view AlarmPanel() {
  <section class="panel alarm-{@status.name}" aria-labelledby="alarm-title">
    <header>
      <h2 id="alarm-title">"The alarm"</h2>
      <span id="alarm-status" role="status">{@status.label}</span>
    </header>
    <Dials/>
    <Tally/>
    <Shortfall/>
  </section>
}

view Dials() {
  <label>
    <span>"Sounds when " <b>{@dials.quorum.with_noun("clam", "clams")}</b> " on duty"</span>
    <Dial
      aria-label="Clams that must agree"
      most={berth_count}
      setting={@dials.quorum}
      on.turn={game.give(:set_dials(value, @dials.wait))}
    />
  </label>
  <label>
    <span>
      if @dials.quorum == 1 { "has" } else { "have" }
      " stayed shut for " <b>{calendar.duration(@dials.wait)}</b>
    </span>
    <Dial
      aria-label="Time they must stay shut"
      aria-valuetext={calendar.duration(@dials.wait)}
      most={longest_wait}
      setting={@dials.wait}
      on.turn={game.give(:set_dials(@dials.quorum, value))}
    />
  </label>
}

view Tally() {
  live counting = ledger.counting(game.works)

  <div class="tally">
    <span class="lamps" aria-hidden="true">
      for lamp in 0..@dials.quorum { <i class.lit={lamp < @counting.size}></i> }
    </span>
    <span id="tally">"Counting: {named(@counting)}"</span>
  </div>
}

view Shortfall() {
  live thin_shifts =
    Shift.all.filter(shift => alarm.on_duty(game.works.posts, Muster { shift }) < @dials.quorum)

  if not @thin_shifts.is_empty() {
    <p id="shortfall">
      if game.works.is_all_hands() { "After All hands, it" } else { "It" }
      " can't sound during {listed(@thin_shifts.map(shift => "{shift.hours}"))}: too few are on duty."
    </p>
  }
}
