// How to play, and the way to start again.
import widgets/shortcuts
import ../commands { commands }
import ../game
import ../rules/clam { Shell }
import ../rules/river { Berth }
import ../sheets
import ./sheet { Sheet }
import ./shell { ClamPicture }

pub view HelpSheet() {
  <Sheet title="How to keep the watch">
    <p class="lead">"For four weeks, keep bad water out of the town's taps without crying wolf."</p>
    <div class="topics">
      <Topic title="Read the pens" berth={0} shell={:open(90)}>
        "A line that drops is a shell that has shut. Trucks, meals and naps shut clams harmlessly. "
        "Floods and spills shut them one after another, as the water reaches each. You can't see a spill, but they can taste it."
      </Topic>
      <Topic title="Set the alarm" berth={1} shell={:shut(:water)}>
        "It sounds when enough clams on duty have stayed shut long enough, and then the town's gate shuts. "
        "The wait runs only on duty, and starts afresh after any rest. "
        "Water takes two hours to get from Mabel to the gate, so don't ask for too many, or wait too long."
      </Topic>
      <Topic title="Rest them, or call all hands" berth={4} shell={:open(30)} is_tired={true}>
        "The rota repeats each day. A resting clam is lifted into spring water, gets its energy back and never counts. "
        "A clam that goes without rest starts nodding off on duty. "
        "When the river looks bad, press All hands or A. For two hours, or until you press Stand down, resting clams stand duty too. Then they go back to their rotas."
      </Topic>
      <Topic title="Feed them" berth={3} shell={:open(100)}>
        "A hungry clam is an hour late to notice bad water. But a full one shuts for a while, so feed them a few at a time, or while they rest. "
        "If you feed by hand, do it early in a rest, so that the meal wears off before duty."
      </Topic>
      <Topic title="Leave meals to the porter" berth={2} shell={:shut(:full)}>
        "Turn on a clam's Porter switch, or the top one for all eight. As the clock runs, the porter feeds it whenever it will eat and has four hours of rest ahead. "
        "A clam that never rests isn't fed. All hands stops these meals, and doesn't call a clam up while it's full from one."
      </Topic>
      <Topic title="Answer the porter's calls" berth={7} shell={:open(70)}>
        "The porter stops the clock for an alarm, trouble in town or a clam in need. The switches are under the pens. "
        "Quiet an alarm with the dials, the rota or Stand down before you press Play, and the town never hears it."
      </Topic>
      <Topic title="Learn their quirks" berth={5} shell={:open(60)}>
        "Press a clam's name to compare its days and guess its quirk. Guesses are marked at midnight. Once you're right, you'll see why it shuts."
      </Topic>
      <Topic title="Earn the town's trust" berth={6} shell={:open(80)}>
        "Keeping out all of a flood or a spill earns 4. Letting some in costs up to 12, and a false alarm costs 4. "
        "Keep the gate shut for 12 hours and the taps run dry, which costs 10."
      </Topic>
    </div>
    <details>
      <summary>"Keys"</summary>
      <shortcuts.Sheet commands={commands}/>
    </details>
    <footer>
      <button class="ghost" on.click={game.start_over()}>"New season…"</button>
      <button class="primary" on.click={sheets.close()}>"Back to the clams"</button>
    </footer>
  </Sheet>
}

view Topic(title: Str, berth: Berth, shell: Shell, is_tired: Bool = false, children: view()) {
  <div class="topic">
    <ClamPicture class="picture" berth={berth} shell={shell} is_tired={is_tired}/>
    <h3>{title}</h3>
    <p>children()</p>
  </div>
}
