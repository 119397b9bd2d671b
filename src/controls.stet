// The keys that move the porter, which the head porter's round names too.
import extra/tui { Key }
import ./hotel { Direction }
import ./whereabouts { Hand }

pub table walking_keys(direction: Direction) -> (Key, Char) {
  :left  => (:left, 'h')
  :right => (:right, 'l')
  :up    => (:up, 'k')
  :down  => (:down, 'j')
}

pub table hand_key(hand: Hand) -> Char {
  :left  => 'z'
  :right => 'x'
}
