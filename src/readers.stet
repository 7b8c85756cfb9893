// What's known about each reader, gathered from rows that can come in any order.
import unicode
import ./automations { Name }

// A reader is unlisted if only the history mentions them.
pub type Status = unlisted | active | unsubscribed

pub type Action = entered | sent(Name) | clicked(Name)

// An event with no automation belongs to a broadcast.
pub data Event { action: Action, automation: Name?, at: Moment }

pub data Reader {
  address: Text,
  status: Status = :unlisted,
  interests: Set<Name>? = none,  // This is none if they aren't known.
  events: List<Event> = [],
}

// A click shows that the email arrived, even if the history lacks the row for sending it.
pub fn Reader.has_received(self, email: Name) -> Bool {
  claim result == any event in @events {
    event.action == :sent(email) or event.action == :clicked(email)
  }

  @events.any(event => event.action is :sent(name) | :clicked(name) and name == email)
}

// Rows whose addresses have the same key are about the same reader.
fn key_of(address: Str) -> Text { unicode.name_key(address) }

pub type Roster { readers: Map<Text, Reader> = Map() }
  // No later row, in either file, undoes an unsubscribe.
  claim every method {
    every key: Text {
      if (old self).is_unsubscribed(key) { @is_unsubscribed(key) }
    }
  }

spec fn Roster.is_unsubscribed(self, key: Text) -> Bool {
  @readers.get(key) is some(reader) and reader.status is :unsubscribed
}

pub fn Roster.new() -> Roster { Roster {} }

pub fn Roster.subscribe(edit self, address: Str, take interests: Set<Name>?) {
  edit reader = @readers.get_or_insert(key_of(address), Reader { address })
  match reader.status {
    :unlisted => {
      reader.status = :active
      reader.interests = interests
    }
    :active => if reader.interests != interests { reader.interests = none }
    :unsubscribed => {}
  }
}

pub fn Roster.unsubscribe(edit self, address: Str) {
  claim @is_unsubscribed(key_of(address))

  @readers.get_or_insert(key_of(address), Reader { address }).status = :unsubscribed
}

pub fn Roster.record(edit self, address: Str, take event: Event) {
  @readers.get_or_insert(key_of(address), Reader { address }).events.push(event)
}

// Returns the readers in the order in which they were first mentioned.
pub fn Roster.into_readers(take self) -> List<Reader> {
  var all = List<Reader>()
  for (_, reader) in take (take @readers).into_list() { all.push(reader) }
  all
}
