// What's known about each reader, gathered from rows that can come in any order.
import ./addresses { key_of }
import ./names { Name }

// A reader is unlisted if only the history mentions them.
pub type Status = unlisted | active | unsubscribed

pub type Action = entered | sent(Name) | clicked(Name)

// An event with no automation belongs to a broadcast.
pub data Event { action: Action, automation: Name?, at: Moment }

// An email, and when it went out or is due to.
pub data Delivery { email: Name, at: Moment }

pub data Reader {
  address: Text,
  status: Status = :unlisted,
  interests: Set<Name>? = none,  // This is none if they aren't known.
  events: List<Event> = [],
}

// A click shows that the email arrived, even if the history lacks the row for sending it.
pub fn Reader.has_received(self, email: Name) -> Bool {
  claim result == any event in @events {
    event.action == :sent(email) or event.action == :clicked(email)
  }

  @events.any(event => event.action is :sent(name) | :clicked(name) and name == email)
}

// Rows whose addresses have the same key are about the same reader.
pub type Roster { readers: Map<Text, Reader> = Map() }
  claim every key, reader in @readers { key_of(reader.address) == key }

  // No later row, in either file, drops a reader or an event, or undoes an unsubscribe.
  claim every method {
    every key, was in (old self).readers {
      @readers.get(key) is some(now)
        and now.address == was.address
        and was.events.is_prefix_of(now.events)
        and (was.status is not :unsubscribed or now.status is :unsubscribed)
    }
  }

pub fn Roster.has(self, address: Str) -> Bool { @readers.has(key_of(address)) }

// Returns what's known so far about the reader at this address, which may be nothing.
pub spec fn Roster.reader(self, address: Str) -> Reader {
  @readers.get(key_of(address)) else Reader { address }
}

// Says that the reader at this address is now `reader`, and that nobody else has changed.
spec fn Roster.is_update_of(self, before: Roster, address: Str, reader: Reader) -> Bool {
  @has(address) and identical(@reader(address), reader) and every key: Text {
    key == key_of(address) or identical(@readers.get(key), before.readers.get(key))
  }
}

pub fn Roster.new() -> Roster {
  claim result.readers.is_empty()

  Roster {}
}

pub fn Roster.subscribe(edit self, address: Str, take interests: Set<Name>?) {
  spec was = (old self).reader(address)
  claim @is_update_of(old self, address, match was.status {
    :unlisted => Reader { ..was, status: :active, interests: old interests }
    :active if was.interests != old interests => Reader { ..was, interests: none }
    :active | :unsubscribed => was
  })

  edit reader = @readers.get_or_insert(key_of(address), Reader { address })
  match reader.status {
    :unlisted => {
      reader.status = :active
      reader.interests = interests
    }
    :active => if reader.interests != interests { reader.interests = none }
    :unsubscribed => {}
  }
}

pub fn Roster.unsubscribe(edit self, address: Str) {
  spec was = (old self).reader(address)
  claim @is_update_of(old self, address, Reader { ..was, status: :unsubscribed })

  @readers.get_or_insert(key_of(address), Reader { address }).status = :unsubscribed
}

pub fn Roster.record(edit self, address: Str, take event: Event) {
  spec was = (old self).reader(address)
  claim @reader(address).events == was.events + [old event]
  claim @is_update_of(old self, address, Reader { ..was, events: @reader(address).events })

  @readers.get_or_insert(key_of(address), Reader { address }).events.push(event)
}

// Returns the readers in the order in which they were first mentioned.
pub fn Roster.into_readers(take self) -> List<Reader> {
  // Every reader comes out just as they stand, and nobody else does.
  claim identical(result, (old self).readers.values())

  // Nobody comes out twice, even under another spelling.
  claim every index, reader in result {
    every earlier in result[..index] { key_of(earlier.address) != key_of(reader.address) }
  }

  var all = List<Reader>()
  for (_, reader) in take (take @readers).into_list() { all.push(reader) }
  all
}
