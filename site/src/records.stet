// The logbook's records, which the browser keeps for all its tabs.
import storage
import ./canyon { CanyonNumber }
import ./dive { Dive }
import ./logbook { Records }
import ./rival { Rival }
import ./vocabulary

live stored = storage.slot("records", Records {})

pub live all = @stored.value

pub fn kept_dive(number: CanyonNumber) -> Rival? { @all.kept_dive(number, vocabulary.words) }

pub fn enter(dive: Dive, hints: Size) {
  @stored.change(it => it.enter(dive, hints, vocabulary.words))
}
