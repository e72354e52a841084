// A slow model of the whole program, which looks at what the parent served in each hour.
import ./samples { Key, record_of }

pub type Hour = Int where 0 <= it <= 9
pub type TtlHours = Int where 0 <= it <= 3
pub type Flaw = unknown_domain | unreadable_record

// Every notice is about a.test. One with a flaw has a second listing, which spoils it.
pub data Mail { hour: Hour, keys: List<Key>, flaw: Flaw?, is_zone_form: Bool }
pub data Step { hour: Hour, key: Key }

pub fn mail_text(mail: Mail) -> Text {
  var text = "From registrar@example.net Fri Jan  1 00:00:00 2027\n"
  text.add("Date: 1 Jan 2027 {mail.hour + 10}:00 +1000\n\nDomain: a.test\n")
  if mail.keys.is_empty() { text.add("DS: none\n") }
  for key in mail.keys {
    text.add("{if mail.is_zone_form { "a.test. IN DS" } else { "DS:" }} {record_of(key)}\n")
  }

  text + match mail.flaw {
    some(:unknown_domain) => "Domain: c.test\nDS: none\n\n"
    some(:unreadable_record) => "Domain: b.test\nDS: 1 13 2 XYZ\n\n"
    none => "\n"
  }
}

pub fn clock(hour: Int) -> Text { "2027-01-01T0{hour}:00:00Z" }

fn is_served(mails: [Mail], key: Key, hour: Int) -> Bool {
  so_far = mails.filter(mail => mail.flaw is none and mail.hour <= hour)
  latest = so_far.map(mail => mail.hour).max() else return false
  so_far.all(mail => mail.hour != latest or mail.keys.has(key))
}

fn is_safe(mails: [Mail], step: Step, ttl: Int) -> Bool {
  for hour in step.hour - ttl..=step.hour {
    if not is_served(mails, step.key, hour) { return false }
  }

  true
}

fn confirmation_hour(mails: [Mail], step: Step) -> Int? {
  var hour: Int = step.hour
  while hour <= 9 and not is_served(mails, step.key, hour) { hour += 1 }
  if hour > 9 { return none }
  while is_served(mails, step.key, hour - 1) { hour -= 1 }
  hour
}

// Returns how the report's lines about history, verdicts, confirmations and rejections begin.
pub fn expected_starts(mails: [Mail], steps: [Step], ttl: Int) -> List<Text> {
  var starts = List<Text>()
  for hour in 0..=9 {
    if not mails.any(mail => mail.flaw is none and mail.hour == hour) { continue }
    starts.push("from {clock(hour)}")
    for key in Key.all {
      if is_served(mails, key, hour) { starts.push("DS {record_of(key)}") }
    }
  }

  for step in steps.sorted_by(each => each.hour) {
    starts.push("{if is_safe(mails, step, ttl) { "ok" } else { "FLAGGED" }} {clock(step.hour)}")
    if confirmation_hour(mails, step) is some(hour) { starts.push("confirmed {clock(hour)}") }
  }

  for index, mail in mails {
    if mail.flaw is not none { starts.push("REJECTED message {index + 1}:") }
  }

  starts
}

pub fn has_findings(mails: [Mail], steps: [Step], ttl: Int) -> Bool {
  mails.any(mail => mail.flaw is not none)
    or mails.any(one => mails.any(other => disagree(one, other)))
    or steps.any(step => not is_safe(mails, step, ttl))
}

fn disagree(one: Mail, other: Mail) -> Bool {
  one.hour == other.hour and Set.of(one.keys) != Set.of(other.keys)
}
