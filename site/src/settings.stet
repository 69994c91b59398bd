// What a player has chosen, which the browser keeps for all its tabs.
import json { Json }
import storage
import ./keyboard { Layout }

data Settings { layout: Layout = :qwerty, is_muted: Bool = false }
Settings is Json

live stored = storage.slot("settings", Settings {})

// This is read once, so that another tab can't change the layout in the middle of a word.
pub var layout = @stored.value.layout
pub live is_muted = @stored.value.is_muted

pub fn set_layout(chosen: Layout) {
  @layout = chosen
  @stored.change(it => it.layout = chosen)
}

pub fn toggle_mute() { @stored.change(it => it.is_muted = not it.is_muted) }
