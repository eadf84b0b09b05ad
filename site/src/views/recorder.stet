// The recorder: a row for each clam, with the last 24 hours of its trace, and its care.
import ../game
import ../rules/calendar { day }
import ../rules/chart
import ../rules/clam { Shell }
import ../rules/colony { names }
import ../rules/river { Berth, berth_count }
import ../sheets
import ./care { AllMealsSwitch, FeedButton, MealsSwitch, Needs, Remark, Rota, RotaHeads }
import ./porter_calls { CallSwitches }
import ./shell { ClamPicture }
import ./strip { Legend, Ruler, Strip }

live yesterday = game.works.now - day

pub view Recorder() {
  <section class="panel" aria-labelledby="recorder-title">
    <div class="line heads">
      <h2 id="recorder-title">"The pens"</h2>
      <div class="trace"><Ruler from={@yesterday}/></div>
      <AllMealsSwitch/>
      <RotaHeads/>
    </div>
    for berth in 0..berth_count { <ClamRow berth={berth}/> }
    <footer><Legend/><CallSwitches/></footer>
  </section>
}

view ClamRow(berth: Berth) {
  live post = game.works.posts[berth]
  live shell = @post.trace[game.works.now - 1].shell
  live state = if @post.shut_for() == 0 {
    "open"
  } else {
    "shut for {calendar.duration(@post.shut_for())}"
  }

  <div class="line tint-{berth}" id="clam-{berth}" role="group" aria-label={names[berth]}>
    <NameTag berth={berth} shell={@shell}/>
    <div class="trace">
      <Strip berth={berth} from={@yesterday} label="{names[berth]}'s trace, now {@state}"/>
      <span class="nib" style.top="{chart.pen_depth(@shell)}%"></span>
    </div>
    <Needs berth={berth}/>
    <FeedButton berth={berth}/>
    <MealsSwitch berth={berth}/>
    <Remark berth={berth}/>
    <Rota berth={berth}/>
  </div>
}

view NameTag(berth: Berth, shell: Shell) {
  live note = game.watch.notes[berth]

  <button
    class="plain who"
    aria-label="Study {names[berth]}"
    on.click={sheets.open(:notebook(berth))}
  >
    <ClamPicture
      class="picture"
      berth={berth}
      shell={shell}
      is_tired={game.works.posts[berth].clam.is_tired()}
    />
    <b>{names[berth]}</b>
    <small class.known={@note.known is not none}>
      if @note.known is some(quirk) {
        {quirk.title}
      } else if @note.guess is some(quirk) {
        "{quirk.title}?"
      } else {
        "Guess quirk"
      }
    </small>
  </button>
}
