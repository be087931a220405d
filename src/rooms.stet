// One room, and the rules for changing it. Its members are the parties to its text.
import server/store
import ./terms { Name, Terms }

pub type Status = open | agreed | closed

pub type Room {
  pub readonly terms: Terms,
  pub readonly draft: Size = 1,  // This counts the room's texts.
  pub readonly status: Status = :open,
}

pub Room is store.Row
pub Room is Equal

pub fn Room.new(terms: Terms) -> Room { Room { terms } }

pub fn Room.has(self, name: Name) -> Bool { @terms.share_of(name) is not none }
