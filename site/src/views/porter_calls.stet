// The switches for the porter's calls, and the notice that says why the clock has stopped.
import ../call_switches
import ../clock
import ../game
import ../rules/calls { CallReason, Wanted }
import ../rules/ledger
import ../rules/post { Muster }
import ../rules/river { Berth }
import ../sheets
import ./wording { named }

pub view CallSwitches() {
  live wanted = call_switches.wanted

  <div class="switches" role="group" aria-labelledby="calls-title">
    <b id="calls-title">"The porter calls me for"</b>
    <Switch is_on={@wanted.alarm} on.flip={call_switches.want(Wanted { ..@wanted, alarm: value })}>
      "An alarm"
    </Switch>
    <Switch
      is_on={@wanted.trouble}
      on.flip={call_switches.want(Wanted { ..@wanted, trouble: value })}
    >
      "Trouble in town"
    </Switch>
    <Switch is_on={@wanted.need} on.flip={call_switches.want(Wanted { ..@wanted, need: value })}>
      "A clam in need"
    </Switch>
  </div>
}

view Switch(is_on: Bool, on.flip: Bool, children: view()) {
  <label>
    <input type="checkbox" role="switch" checked={is_on} on.change={on.flip(checked)}/>
    children()
  </label>
}

// The notice's lines, with the most pressing first.
fn lines(reasons: [CallReason], counting: [Berth], muster: Muster) -> List<Text> {
  // The rota alone can't rest a clam during All hands.
  means = if muster.is_all_hands {
    "the dials, or with Stand down and the rota"
  } else {
    "the dials or the rota"
  }

  var said = List<Text>(), hungry = List<Berth>(), tired = List<Berth>()
  for reason in reasons {
    match reason {
      :alarm => said.push(
        "The alarm is sounding for {named(counting)}. The town hears it when you press Play. "
          + "To call it off, quiet it first with {means}."
      )
      :bad_taps(water) => said.push("A {water.title.lower_ascii()} got into the town's taps.")
      :dry_taps => said.push("The gate was shut so long that the town's taps ran dry.")
      :hungry(berth) => hungry.push(berth)
      :tired(berth) => tired.push(berth)
    }
  }

  for (berths, need) in [(hungry, "hungry"), (tired, "tired")] {
    if berths.is_empty() { continue }
    said.push("{named(berths)} {if berths.size == 1 { "is" } else { "are" }} {need}.")
  }

  said
}

pub view CallNotice(...div) {
  // It's drawn only once the report has closed, or a screen reader wouldn't announce it.
  if not clock.reasons.is_empty() and sheets.current is not some(:report(_)) {
    <div id="call" role="alert" ...>
      <b>"The porter calls:"</b>
      <ul>
        for line in lines(clock.reasons, ledger.counting(game.works), game.works.muster()) {
          <li>{line}</li>
        }
      </ul>
    </div>
  }
}
