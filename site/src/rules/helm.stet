// Turns what the player does with the pointer and the keys into steering.
import ./bead { Bead, Steering }
import ./point { Point }

pub type Key = left | right | inward

// `pointer` is the id of the pointer that's held down, if one is.
pub type Helm { pub readonly aim: Point? = none, pointer: Int? = none, keys: List<Key> = [] }

pub fn Helm.new() -> Helm { Helm {} }

pub fn Helm.press(edit self, pointer: Int, at: Point) {
  @pointer = pointer
  @aim = at
}

pub fn Helm.drag(edit self, pointer: Int, to: Point) {
  if @pointer == pointer { @aim = to }
}

// The aim stays until it's reached, so a click is enough to send the bead somewhere.
pub fn Helm.release(edit self, pointer: Int) {
  if @pointer == pointer { @pointer = none }
}

pub fn Helm.key_down(edit self, key: Key) {
  @aim = none
  @pointer = none
  @keys.push(key)
}

// A press of :inward is kept until it's used, since a tap can be shorter than a tick.
pub fn Helm.key_up(edit self, key: Key) {
  if key != :inward { @keys.retain(held => held != key) }
}

// Releases the pointer and every key at once. As with `release`, the aim stays.
pub fn Helm.release_all(edit self) {
  claim identical(@aim, old @aim) and @pointer is none
  claim not @keys.has(:left) and not @keys.has(:right)

  @pointer = none
  @keys.retain(held => held == :inward)
}

// The steering for the next tick. Of the keys that are down, the latest wins.
pub fn Helm.steer(edit self, bead: Bead) -> Steering {
  claim never panics

  if @keys.has(:inward) {
    @keys.retain(held => held != :inward)
    return :inward
  }

  if @aim is some(aim) and @pointer is none and bead.has_reached(aim) { @aim = none }
  if @aim is some(aim) { return :toward(aim) }
  match @keys.last() {
    some(:left) => :left
    some(:right) => :right
    else => :ahead
  }
}
