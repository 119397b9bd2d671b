// The state of the interface. This module knows nothing about the terminal.
import ./hotel { Direction }
import ./morning { Morning }
import ./whereabouts { Hand }

pub type App { pub readonly seed: u32, pub readonly today: Morning }

pub fn App.new(seed: u32) -> App { App { seed, today: Morning.new(seed) } }

pub fn App.walk(edit self, direction: Direction) { @today.walk(direction) }

pub fn App.use_hand(edit self, hand: Hand) { @today.use_hand(hand) }
