// Tells whether a place in a page is inside an element of some kind.
import html

// An element has no end tag, so there's no telling which text is inside it.
pub data Unclosed { tag: Text }

// The open elements of some kind. Each lasts until its own end tag, so `depths` counts the open
// elements that have its name, from itself inward.
pub type Region { depths: Map<Text, Int> = Map() }

pub fn Region.new() -> Region { Region {} }

pub fn Region.enter(edit self, tag: html.Tag, is_of_kind: Bool) {
  if html.is_void(tag.name) or tag.foreign and tag.is_self_closing { return }
  if is_of_kind or @depths.has(tag.name) { @depths.increment(tag.name) }
}

pub fn Region.leave(edit self, name: Str) {
  depth = @depths.get(name) else return
  if depth > 1 { @depths[name] = depth - 1 } else { _ = @depths.swap_remove(name) }
}

pub fn Region.is_open(self) -> Bool { not @depths.is_empty() }

pub fn Region.ends_at(self, name: Str) -> Bool { @depths.get(name) == 1 }

pub fn Region.check_closed(self) {
  if @depths.keys().first() is some(tag) { fail Unclosed { tag } }
}
