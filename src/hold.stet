// A reason to keep a service running. It lasts until someone lifts it.
import json { Json }
import ./accounts { successor_role }

// A `call` is placed by a use that may have found the service switched off, or that a colleague
// expected. Nobody is named as having placed it.
pub type Kind = objection | ownership | call
pub type Note = Text where it.size <= 2_000

pub data Person is Json { id: Text, name: Text }

pub data Hold is Json { kind: Kind, by: Person?, note: Note, placed_at: Moment }

pub fn Hold.may_be_lifted_by(self, member_id: Str, role: Int) -> Bool {
  role >= successor_role or (@by is some(person) and person.id == member_id)
}
