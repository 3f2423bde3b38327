// What the player has in front of them besides the sheet. None of it is saved or undone.
import ./hint { Hint }
import ./memory { Memory }

pub type Desk {
  pub readonly aside: List<Memory>,
  pub readonly hint: Hint?,
  // How many memories came back when the hint was given.
  pub readonly brought_back: Int,
}
  // A hint never outlines a memory while it's set aside.
  claim if @hint is some(hint) { not @aside.any(memory => hint.points_to(memory)) }

pub fn Desk.new() -> Desk {
  claim result.aside.is_empty() and result.hint is none

  Desk { aside: [], hint: none, brought_back: 0 }
}

// Sets the memory aside, or brings it back if it was.
pub fn Desk.flip(edit self, memory: Memory) {
  claim @hint is none
  claim every other: Memory {
    @aside.has(other) == ((old @aside).has(other) != (other == memory))
  }

  @hint = none
  if @aside.has(memory) { @aside.retain(other => other != memory) } else { @aside.push(memory) }
}

// Brings back any memories that the hint can't do without, and no others.
pub fn Desk.show(edit self, take hint: Hint) {
  claim @hint == hint
  claim every memory: Memory {
    @aside.has(memory) == ((old @aside).has(memory) and not hint.points_to(memory))
  }

  @brought_back = @aside.count(memory => hint.points_to(memory))
  @aside.retain(memory => not hint.points_to(memory))
  @hint = hint
}

pub fn Desk.put_hint_away(edit self) {
  claim @hint is none and @aside == old @aside

  @hint = none
}

// The positions of the memories, in the order that they're listed.
pub fn Desk.listing(self, memories: [Memory]) -> List<Int> {
  claim result.size == memories.size and every at in 0..memories.size { result.has(at) }

  // Those that are set aside come last, and each part keeps its order.
  claim every later in 0..result.size {
    every earlier in 0..later {
      (one, other) = (result[earlier], result[later])
      if @aside.has(memories[one]) == @aside.has(memories[other]) {
        one < other
      } else {
        @aside.has(memories[other])
      }
    }
  }

  List.filled_by(memories.size, at => at).sorted_by(at => @aside.has(memories[at]))
}
