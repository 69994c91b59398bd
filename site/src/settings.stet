// What a player has chosen, which the browser keeps for all its tabs.
import json { Json }
import ./keyboard { Layout }

pub data Settings { layout: Layout = :qwerty, is_muted: Bool = false }
pub Settings is Json
