// The controls for looking after one clam.
import ../game
import ../rules/calendar { Shift }
import ../rules/clam { Level, full_level }
import ../rules/colony { names }
import ../rules/porter
import ../rules/river { Berth }

pub view Needs(berth: Berth) {
  live clam = game.works.posts[berth].clam

  <div class="needs">
    <Gauge
      name="food"
      owner={names[berth]}
      level={@clam.food}
      is_low={@clam.is_hungry()}
      data-tip="A hungry clam is an hour late to notice bad water."
    >
      if @clam.is_hungry() { "Hungry" } else { "Food" }
    </Gauge>
    <Gauge
      name="energy"
      owner={names[berth]}
      level={@clam.energy}
      is_low={@clam.is_tired()}
      data-tip="A tired clam nods off. Rest brings its energy back."
    >
      if @clam.is_tired() { "Tired" } else { "Energy" }
    </Gauge>
  </div>
}

view Gauge(name: Literal, owner: Str, level: Level, is_low: Bool, children: view(), ...div) {
  live percent = level * 100 / full_level

  <div class="gauge gauge-{name}" class.low={is_low} ...>
    <span>children()</span>
    <span class="track" role="meter" aria-label="{owner}'s {name}" aria-valuenow={@percent}>
      <span style.width="{@percent}%"></span>
    </span>
  </div>
}

pub view FeedButton(berth: Berth) {
  live clam = game.works.posts[berth].clam

  <button
    class="feed small"
    class.urgent={@clam.is_hungry()}
    aria-label="Feed {names[berth]}"
    disabled={not @clam.has_appetite() or game.watch.is_over()}
    on.click={game.give(:feed(berth))}
  >
    if @clam.has_appetite() { "Feed" } else { "Fed" }
  </button>
}

pub view MealsSwitch(berth: Berth) {
  <label class="meals">
    <input
      type="checkbox"
      role="switch"
      aria-label="Leave {names[berth]}'s meals to the porter"
      checked={game.works.posts[berth].is_left_to_porter}
      disabled={game.watch.is_over()}
      on.change={game.give(:leave_to_porter(berth, checked))}
    />
  </label>
}

// Says why the porter won't feed this clam, or why All hands has left it resting.
pub view Remark(berth: Berth) {
  if porter.is_left_with_no_rest(game.works.posts[berth]) {
    <small class="remark unfed">"No rest, so the porter won't feed {names[berth]}."</small>
  } else if game.works.is_all_hands() and game.works.is_resting(berth) {
    <small class="remark excused">"Rests until the porter's meal wears off."</small>
  }
}

pub view AllMealsSwitch() {
  <label
    class="meals all-meals"
    data-tip="The porter feeds a clam that has four hours of rest ahead."
  >
    <b>"Porter"</b>
    <input
      type="checkbox"
      role="switch"
      aria-label="Leave all meals to the porter"
      checked={game.works.posts.all(post => post.is_left_to_porter)}
      disabled={game.watch.is_over()}
      on.change={game.leave_all_to_porter(checked)}
    />
  </label>
}

pub view Rota(berth: Berth) {
  <div class="rota">
    for shift in Shift.all {
      rests = game.works.posts[berth].rests_in(shift)
      <button
        class="plain"
        class.now={shift == game.works.shift()}
        aria-label="Rest {names[berth]} {shift.hours}"
        aria-pressed={rests}
        disabled={game.watch.is_over()}
        on.click={game.give(:rest(berth, shift, not rests))}
      >
        if rests { "rest" } else { "duty" }
      </button>
    }
  </div>
}

pub view RotaHeads() {
  <div class="rota rota-heads">
    <b>"Daily rota"</b>
    for shift in Shift.all {
      <span class.now={shift == game.works.shift()}>{shift.hours}</span>
    }
  </div>
}
