// A whole game. It depends only on its seed and the keeper's orders, so those are all that's saved.
import json { Json }
import ./alarm { Dials, Quorum, Wait }
import ./almanac
import ./calendar { Shift, Tick, arrival }
import ./colony
import ./ledger { Ledger, Trust }
import ./notebook { Note }
import ./quirk { Quirk }
import ./river { Berth, berth_count }
import ./works { Works }

pub type Order =
  | feed(Berth)
  | rest(Berth, Shift, is_resting: Bool)
  | set_dials(Quorum, Wait)
  | guess(Berth, Quirk?)

pub data DatedOrder { at: Tick, order: Order }
pub data Diary { seed: Int, now: Tick = arrival, orders: List<DatedOrder> = [] }

pub Order is Json
pub DatedOrder is Json
pub Diary is Json

pub type Watch {
  pub readonly seed: Int,
  pub readonly works: Works,
  pub readonly ledger: Ledger = Ledger(),
  pub readonly notes: List<Note> = List.filled(berth_count, Note()),
  orders: List<DatedOrder> = [],
}

pub fn Watch.new(seed: Int) -> Watch {
  var works = Works(almanac.plan(seed), colony.deal(seed))
  while works.now < arrival { works.tick() }
  Watch { seed, works }
}

pub fn Watch.is_over(self) -> Bool { @works.now == calendar.season }

pub fn Watch.trust(self) -> Trust { @ledger.trust_at(@works.now) }

pub fn Watch.tick(edit self) {
  if @is_over() { return }
  @ledger.watch_gate(@works)
  @works.tick()
  @ledger.test_water(@works)
  if @works.now % calendar.day == 0 { @mark_guesses() }
}

fn Watch.mark_guesses(edit self) {
  for berth in 0..berth_count {
    guess = @notes[berth].guess else continue
    @notes[berth].mark(@works.posts[berth].clam.quirk)
    @ledger.add(@works.now, :guess_marked(berth, guess, @notes[berth].known == guess))
  }
}

pub fn Watch.run_until(edit self, tick: Tick) {
  while @works.now < tick { @tick() }
}

pub fn Watch.obey(edit self, order: Order) {
  if @is_over() { return }
  match order {
    :feed(berth) => @works.feed(berth)
    :rest(berth, shift, is_resting) => @works.set_rest(berth, shift, is_resting)
    :set_dials(quorum, wait) => @works.set_dials(Dials { quorum, wait })
    :guess(berth, guess) => @notes[berth].pencil_in(guess)
  }

  @orders.push(DatedOrder { at: @works.now, order })
}

pub fn Watch.diary(self) -> Diary { Diary { seed: @seed, now: @works.now, orders: @orders } }

pub fn replay(diary: Diary) -> Watch {
  var watch = Watch(diary.seed)
  for dated in diary.orders {
    watch.run_until(dated.at)
    watch.obey(dated.order)
  }

  watch.run_until(diary.now)
  watch
}
