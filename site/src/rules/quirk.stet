// The eight quirks. Every season deals one to each clam. All lengths of time are in ticks.
import json { Json }
import ./calendar { hour }
import ./river { Water }

pub table Quirk | title: Str   | habit: Str {
  sleepyhead    | "Sleepyhead" | "Naps for five hours a day, where others take two."
  wakeful       | "Wakeful"    | "Never naps, and is quick to notice bad water."
  jumpy         | "Jumpy"      | "Stays shut for two hours after a truck."
  stoic         | "Stoic"      | "Ignores trucks, and is slow to notice bad water."
  glutton       | "Glutton"    | "Is soon hungry, and shuts for four hours after a meal."
  delicate      | "Delicate"   | "Tires quickly, and needs two shifts of rest a day."
  fussy         | "Fussy"      | "Shuts at once for any odd water, even when it's just cloudy."
  mudlark       | "Mudlark"    | "Loves mud, and stays open right through a flood."
}

pub Quirk is Json

pub table nap_length(quirk: Quirk) -> Size {
  :sleepyhead => 5 * hour
  :wakeful    => 0
  else        => 2 * hour
}

pub table fright_length(quirk: Quirk) -> Size {
  :jumpy => 2 * hour
  :stoic => 0
  else   => 2
}

pub table meal_length(quirk: Quirk) -> Size {
  :glutton => 4 * hour
  else     => 8
}

// How much food a clam uses up in each tick.
pub table appetite(quirk: Quirk) -> Size {
  :glutton => 4
  else     => 2
}

// How much energy it uses up in each tick on duty.
pub table strain(quirk: Quirk) -> Size {
  :delicate => 7
  else      => 3
}

// How long a clam has to be in some water before it shuts, or none if it never minds.
pub table patience(quirk: Quirk, water: Water) -> Size? {
  _        | :clear   => none
  :fussy   | _        => 1
  _        | :cloudy  => none
  :mudlark | :muddy   => none
  :wakeful | _        => 1
  :stoic   | _        => 6
  _        | :muddy   => 2
  _        | :tainted => 3
}

// Every clam minds a spill, all but the mudlark mind a flood, and only the fussy one minds cloud.
pub spec fn minds(quirk: Quirk, water: Water) -> Bool {
  match water {
    :clear => false
    :cloudy => quirk == :fussy
    :muddy => quirk != :mudlark
    :tainted => true
  }
}

// The tables do what the notebook tells the keeper about each quirk.
pub proof fn habits_are_true(quirk: Quirk, water: Water) {
  claim (patience(quirk, water) is not none) == minds(quirk, water)
  claim if patience(quirk, water) is some(ticks) {
    match quirk {
      :fussy | :wakeful => ticks == 1
      :stoic => ticks == hour
      else => 1 < ticks <= hour / 2
    }
  }

  claim nap_length(quirk)
    == hour * (match quirk {
      :sleepyhead => 5
      :wakeful => 0
      else => 2
    })

  claim (fright_length(quirk) == 0) == (quirk == :stoic) and fright_length(:jumpy) == 2 * hour
  claim meal_length(quirk) > 0 and meal_length(:glutton) == 4 * hour
  claim quirk == :glutton or 0 < appetite(quirk) < appetite(:glutton)
  claim quirk == :delicate or 0 < strain(quirk) < strain(:delicate)
}
