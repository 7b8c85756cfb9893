// Reads the old service's two CSV files: its subscribers and its sending history.
import csv
import time
import unicode
import ./automations { Automation }
import ./csv_files { automation_named, for_each_row, invalid, read_address }
import ./names { Name, read_interests, read_name }
import ./readers { Action, Event, Roster }

data SubscriberRow { address: Text, status: Text, interests: Text }
data HistoryRow { address: Text, event: Text, automation: Text, email: Text, at: Text }

SubscriberRow is csv.Csv
HistoryRow is csv.Csv

pub fn add_subscribers(edit roster: Roster, text: Str) {
  for_each_row<SubscriberRow>(text, (row, _) => add_subscriber(edit roster, row))
}

pub fn add_history(edit roster: Roster, text: Str, known: [Automation], cutover: Moment) {
  for_each_row<HistoryRow>(text, (row, _) => add_event(edit roster, row, known, cutover))
}

fn add_subscriber(edit roster: Roster, row: SubscriberRow) {
  // A row is either refused or kept, and its reader stays active just while all of their rows say
  // so.
  claim if succeeds {
    address = unicode.trim(row.address)
    is_active =
      keyword(row.status) == "active" and (old roster).reader(address).status is not :unsubscribed
    roster.has(address)
      and roster.reader(address).status == if is_active { :active } else { :unsubscribed }
  }

  // A reader's first active row gives their interests.
  claim if succeeds and keyword(row.status) == "active" {
    address = unicode.trim(row.address)
    (old roster).reader(address).status is not :unlisted
      or identical(roster.reader(address).interests, read_interests(row.interests))
  }

  address = read_address(row.address)
  match keyword(row.status) {
    "active" => roster.subscribe(address, read_interests(row.interests))
    "unsubscribed" | "bounced" | "complained" => roster.unsubscribe(address)
    else => fail invalid("the status must be active, unsubscribed, bounced or complained")
  }
}

fn add_event(edit roster: Roster, row: HistoryRow, known: [Automation], cutover: Moment) {
  // A row is either refused or kept.
  claim if succeeds {
    address = unicode.trim(row.address)
    reader = roster.reader(address)
    roster.has(address)
      and if keyword(row.event) == "unsubscribed" {
        reader.status is :unsubscribed
      } else {
        reader.events.last() is some(event)
          and reader.events == (old roster).reader(address).events + [event]
          and row.describes(event)
      }
  }

  // Only an unsubscribe changes a reader's status, and no row changes their interests.
  claim if succeeds {
    address = unicode.trim(row.address)
    (was, now) = ((old roster).reader(address), roster.reader(address))
    identical(now.interests, was.interests)
      and (keyword(row.event) == "unsubscribed" or now.status == was.status)
  }

  // An automation's email from after the cutover is refused.
  claim if succeeds and keyword(row.event) == "sent" and read_name(row.automation) is not none {
    time.parse(row.at.trim()) is some(at) and at <= cutover
  }

  address = read_address(row.address)
  action: Action = match keyword(row.event) {
    "entered" => :entered
    "sent" => :sent(read_email(row.email))
    "clicked" => :clicked(read_email(row.email))
    "unsubscribed" => return roster.unsubscribe(address)
    else => fail invalid("the event must be entered, sent, clicked or unsubscribed")
  }

  at = time.parse(row.at.trim()) else fail invalid("the time must look like 2027-01-31T09:00:00Z")
  event = Event { action, automation: read_name(row.automation), at }
  check_event(event, known, cutover)
  roster.record(address, event)
}

spec fn HistoryRow.describes(self, event: Event) -> Bool {
  time.parse(@at.trim()) == event.at
    and read_name(@automation) == event.automation
    and match event.action {
      :entered => keyword(@event) == "entered"
      :sent(email) => keyword(@event) == "sent" and read_name(@email) == email
      :clicked(email) => keyword(@event) == "clicked" and read_name(@email) == email
    }
}

fn keyword(cell: Str) -> Text { cell.trim().lower_ascii() }

fn check_event(event: Event, known: [Automation], cutover: Moment) {
  name = event.automation else {
    if event.action is :entered { fail invalid("the automation is blank") }
    return
  }

  automation = automation_named(name, known)

  // If the old service is still sending, any plan made from this export would repeat its emails.
  if event.action is :sent(_) and event.at > cutover {
    fail invalid("\"{automation.name}\" was still sending after the cutover")
  }
}

fn read_email(cell: Str) -> Name { read_name(cell) else fail invalid("the email is blank") }
