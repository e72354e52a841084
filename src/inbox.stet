// Sorts a mailbox's messages into each domain's confirmations, and the notices that are rejected.
import ./domain
import ./history { Confirmation, History }
import ./notice { Mail, Notice }
import ./step_log { StepLog }
import ./timing { TtlSeconds }

pub type Reason = unreadable(notice.Problem) | unknown_domain(domain.Name)

pub fn Reason.message(self) -> Text {
  match self {
    :unreadable(problem) => problem.message()
    :unknown_domain(name) => "unknown domain {name}"
  }
}

pub data Rejection { message: Int, subject: Text?, reason: Reason }

pub data StatedTtl { seconds: TtlSeconds, message: Int }

pub type Inbox {
  confirmations: Map<domain.Name, List<Confirmation>> = Map(),
  pub readonly rejections: List<Rejection> = [],
  pub readonly longest_ttls: Map<domain.Name, StatedTtl> = Map(),
}

pub fn Inbox.new() -> Inbox {
  claim result.rejections.is_empty() and result.longest_ttls.is_empty()
  claim every name: domain.Name { result.confirmations_for(name).is_empty() }

  Inbox {}
}

pub fn Inbox.history(self, name: domain.Name) -> History {
  claim result.is_built_from(@confirmations_for(name))

  History.of(@confirmations.get(name) else [])
}

spec fn is_acceptable(mail: Mail, log: StepLog) -> Bool {
  mail.reading is :readable(found) and every name, _ in found.listings { log.zones.has(name) }
}

pub spec fn Inbox.confirmations_for(self, name: domain.Name) -> [Confirmation] {
  if @confirmations.get(name) is some(list) { list } else { [] }
}

// `after` is `before`, followed by the notice's confirmation for this domain if it has one.
spec fn is_updated(
  before: [Confirmation],
  after: [Confirmation],
  message: Int,
  found: Notice,
  name: domain.Name,
) -> Bool {
  listing = found.listings.get(name) else return identical(after, before)
  (records, is_partial) = (listing.records, listing.is_partial)
  identical(after, before + [Confirmation { at: found.at, message, records, is_partial }])
}

spec fn longest_after(
  before: StatedTtl?,
  message: Int,
  found: Notice,
  name: domain.Name,
) -> StatedTtl? {
  seconds = found.listings.get(name)?.longest_ttl else return before
  if before is some(longest) and longest.seconds >= seconds { return before }
  StatedTtl { seconds, message }
}

// Takes in the mail that has the number `message` in the mailbox.
pub fn Inbox.receive(edit self, log: StepLog, message: Int, mail: Mail) {
  // A notice that's unreadable or names an unknown domain is reported, and changes nothing else.
  claim if not is_acceptable(mail, log) {
    identical(self, Inbox { ..old self, rejections: @rejections })
      and @rejections.size == (old @rejections).size + 1
      and @rejections[..@rejections.size - 1] == old @rejections
      and @rejections[@rejections.size - 1].message == message
  }

  // Any other gives one confirmation to each domain that it names, and nothing to the rest.
  claim if is_acceptable(mail, log) and mail.reading is :readable(found) {
    @rejections == old @rejections and every name: domain.Name {
      is_updated((old self).confirmations_for(name), @confirmations_for(name), message, found, name)
    }
  }

  // It becomes the source of a domain's longest TTL only by stating a longer one for that domain.
  claim if is_acceptable(mail, log) and mail.reading is :readable(found) {
    every name: domain.Name {
      @longest_ttls.get(name) == longest_after((old @longest_ttls).get(name), message, found, name)
    }
  }

  match mail.reading {
    :unreadable(problem) => @reject(message, mail, :unreadable(problem))
    :readable(found) => match first_unknown_domain(found, log) {
      some(name) => @reject(message, mail, :unknown_domain(name))
      none => @accept(message, found)
    }
  }
}

fn first_unknown_domain(found: Notice, log: StepLog) -> domain.Name? {
  for name, _ in found.listings {
    if not log.zones.has(name) { return name }
  }

  none
}

fn Inbox.reject(edit self, message: Int, mail: Mail, take reason: Reason) {
  @rejections.push(Rejection { message, subject: mail.subject, reason })
}

fn Inbox.accept(edit self, message: Int, found: Notice) {
  claim every name: domain.Name {
    is_updated((old self).confirmations_for(name), @confirmations_for(name), message, found, name)
  }

  claim every name: domain.Name {
    @longest_ttls.get(name) == longest_after((old @longest_ttls).get(name), message, found, name)
  }

  for name, listing in found.listings {
    invariant every other: domain.Name {
      spec before = (old @longest_ttls).get(other)
      @longest_ttls.get(other)
        == if _rest.has(other) { before } else { longest_after(before, message, found, other) }
    }

    invariant every other: domain.Name {
      spec before = (old self).confirmations_for(other)
      if _rest.has(other) {
        identical(@confirmations_for(other), before)
      } else {
        is_updated(before, @confirmations_for(other), message, found, other)
      }
    }

    confirmation = Confirmation {
      at: found.at,
      message,
      records: listing.records,
      is_partial: listing.is_partial,
    }

    @confirmations.get_or_insert(name, []).push(confirmation)
    if listing.longest_ttl is some(seconds) { @note_ttl(name, StatedTtl { seconds, message }) }
  }
}

fn Inbox.note_ttl(edit self, name: domain.Name, stated: StatedTtl) {
  edit longest = @longest_ttls.get_or_insert(name, stated)
  if stated.seconds > longest.seconds { longest = stated }
}
