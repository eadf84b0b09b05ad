// Plans a season's weather and traffic from a seed.
import random { Rng }
import ./calendar { Tick, Week, day, hour }
import ./river { Place, River, Surge, Water }

pub data Outlook {
  title: Text,
  forecast: Text,
  // What comes down the river on each of the seven days.
  waters: List<Water>,
  // How many trucks pass nose to tail, once a day.
  convoy: Int = 1,
}

pub const outlooks: List<Outlook> = [
  Outlook {
    title: "Settling in",
    forecast: "Showers, with a downpour or two. Light traffic.",
    waters: [:cloudy, :muddy, :cloudy, :tainted, :clear, :muddy, :cloudy],
  },
  Outlook {
    title: "Roadworks",
    forecast: "Gravel trucks will pass three at a time. A short wait won't outlast that fright.",
    waters: [:muddy, :muddy, :tainted, :cloudy, :cloudy, :clear, :clear],
    convoy: 3,
  },
  Outlook {
    title: "The long rain",
    forecast: "The roadworks are washed out. Expect cloudy water or a flood every day.",
    waters: [:muddy, :muddy, :muddy, :muddy, :cloudy, :cloudy, :cloudy],
  },
  Outlook {
    title: "The old dye works",
    forecast: "They're pulling it down, upstream. Expect spills, and trucks three at a time.",
    waters: [:tainted, :tainted, :tainted, :tainted, :muddy, :cloudy, :cloudy],
    convoy: 3,
  },
]

pub fn plan(seed: Int) -> River {
  claim never panics
  claim is_orderly(result.surges)

  var rng = random.stream(seed, 0), river = River {}
  for week, outlook in outlooks {
    invariant is_orderly(river.surges)

    // The first week keeps its order, which brings on one new thing at a time.
    var waters = copy outlook.waters
    if week > 0 { rng.shuffle(edit waters) }
    for weekday, water in waters {
      invariant every surge in river.surges {
        surge.gone_at()
          <= min(week * calendar.week + weekday * day + 2 * hour, (week + 1) * calendar.week)
      }

      midnight = week * calendar.week + weekday * day
      if water != :clear { river.surges.push(plan_surge(edit rng, water, midnight)) }
      river.trucks.append(plan_trucks(edit rng, outlook.convoy, midnight))
    }
  }

  river
}

// Each surge has left the works before the next one comes, and before its week's report is due. So
// one never hides another, and each is judged in the week that it came.
pub spec fn is_orderly(surges: [Surge]) -> Bool {
  every i, surge in surges {
    surge.from < surge.to
      and surge.from / calendar.week == surge.gone_at() / calendar.week
      and every earlier in 0..i { surges[earlier].gone_at() <= surge.from }
  }
}

// In such a river, every surge is the water at each place for as long as it's passing there.
pub proof fn no_surge_is_hidden(river: River, surge: Surge, place: Place, tick: Tick) {
  require is_orderly(river.surges) and river.surges.has(surge)

  claim if surge.from <= tick - place < surge.to { river.water_at(place, tick) == surge.water }
}

fn plan_surge(edit rng: Rng, water: Water, midnight: Tick) -> Surge {
  require midnight % day == 0 and midnight < calendar.season
  claim result.water == water and midnight + 3 * hour <= result.from < result.to
  claim result.gone_at() <= midnight + day + 2 * hour
  claim result.gone_at() / calendar.week == midnight / calendar.week

  is_first_day = midnight <= calendar.arrival < midnight + day
  is_sunday = (midnight + day) % calendar.week == 0
  earliest = if is_first_day { 15 * hour } else { 3 * hour }
  latest = if is_sunday { 17 * hour } else { 20 * hour }
  from = midnight + rng.between(earliest, latest)
  length = if water == :tainted { rng.between(11, 16) } else { rng.between(3 * hour, 4 * hour) }
  Surge { water, from, to: from + length }
}

// There's a morning, a midday and an evening run, and one of them is the day's convoy.
fn plan_trucks(edit rng: Rng, convoy: Int, midnight: Tick) -> List<Tick> {
  var trucks = List<Tick>()
  convoy_run = rng.below(3)
  for run in 0..3 {
    first = midnight + (6 + 5 * run) * hour + rng.below(4 * hour)
    for truck in 0..(if run == convoy_run { convoy } else { 1 }) { trucks.push(first + truck) }
  }

  trucks
}
