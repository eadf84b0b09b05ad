// What the keeper wants the porter to call for. It belongs to the browser, so it outlasts a season.
import storage
import ./rules/calls { Wanted }

live switches = storage.slot("clam-watch-calls", Wanted {})

pub live wanted = @switches.value

pub fn want(wanted: Wanted) { @switches.set(wanted) }
