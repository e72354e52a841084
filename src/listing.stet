// What a notice says of each domain that it lists.
import ./domain
import ./ds
import ./timing { TtlSeconds }

pub type Listings = Map<domain.Name, Listing>

// All that a notice says the parent holds for one domain.
pub data Listing {
  records: Set<ds.Record> = Set(),
  says_none: Bool = false,
  is_partial: Bool = false,  // a record is below a heading that says "added", so there may be more
  longest_ttl: TtlSeconds? = none,  // of all that are given for it
  // Of those on its records' own lines. It's kept only for `agrees_with` to compare.
  longest_record_ttl: TtlSeconds? = none,
}

pub fn Listing.note_ttl(edit self, ttl: TtlSeconds?) { @longest_ttl = longer(@longest_ttl, ttl) }

pub fn longer(one: TtlSeconds?, other: TtlSeconds?) -> TtlSeconds? {
  seconds = one else return other
  max(seconds, other else seconds)
}

// Merges two readings of one notice, or returns none if they don't list the same.
pub fn merge(take one: Listings, other: Listings) -> Listings? {
  if one.size != other.size { return none }

  for name, edit listing in one {
    counterpart = try other.get(name)
    if not listing.agrees_with(counterpart) { return none }

    // These can only hold back a removal or give a warning, so the more cautious reading counts.
    if counterpart.is_partial { listing.is_partial = true }
    listing.note_ttl(counterpart.longest_ttl)
  }

  one
}

// A TTL on a record's own line counts as part of what's listed, but one on a TTL line doesn't.
fn Listing.agrees_with(self, other: Listing) -> Bool {
  @records == other.records
    and @says_none == other.says_none
    and @longest_record_ttl == other.longest_record_ttl
}
