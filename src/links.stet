// One peer's pointers. At level n, a peer is in the list of those whose first n bits are the same
// as its own, so level 0 has everyone, and each level above it has about half of the one below.
import ./routes { is_onward, is_toward }
import ./spans { Span }

// A peer draws new bits each time it starts, so they also tell it from an earlier run of its name.
pub data Identity { name: Text, bits: u64 }

// Every message carries a few of these, so they're shared and not copied.
pub type Contact = Frozen<Identity>

pub fn contact(name: Str, bits: u64) -> Contact { Frozen.of(Identity { name, bits }) }

// The highest level at which two peers are in the same list.
pub fn shared_level(a: Contact, b: Contact) -> Int { (a.bits ^ b.bits).leading_zeros() }

pub type Side = left | right

// Whether `a` comes before `b`, for someone who walks toward this side.
pub fn Side.meets_first(self, a: Str, b: Str) -> Bool {
  match self {
    :left => b < a
    :right => a < b
  }
}

pub data Link { to: Contact, top_level: Int, heard_at: Int }

// Each side holds a neighbor once, however many levels it serves, and the pointer at a level is the
// nearest link that reaches that level. So when a link is dropped, the next one stands in for it.
pub type Links {
  pub readonly owner: Contact,
  pub readonly left: List<Link> = [],
  pub readonly right: List<Link> = [],
}
  claim every link in @left { link.to.name < @owner.name }
  claim every link in @right { link.to.name > @owner.name }
  claim is_staircase(@left, :left) and is_staircase(@right, :right)

// Each link is farther away than those before it, and reaches a higher level.
spec fn is_staircase(links: [Link], side: Side) -> Bool {
  every far in 0..links.size {
    every near in 0..far {
      side.meets_first(links[near].to.name, links[far].to.name)
        and links[near].top_level < links[far].top_level
    }
  }
}

pub fn Links.new(owner: Contact) -> Links { Links { owner } }

// Returns the links on one side, nearest first.
pub fn Links.on(self, side: Side) -> [Link] {
  match side {
    :left => @left[..]
    :right => @right[..]
  }
}

pub fn Links.side_of(self, name: Str) -> Side {
  if name < @owner.name { :left } else { :right }
}

pub fn Links.pointer(self, side: Side, level: Int) -> Contact? {
  claim if side is :left and result is some(peer) { peer.name < @owner.name }
  claim if side is :right and result is some(peer) { peer.name > @owner.name }
  claim (result is none) == @on(side).all(link => link.top_level < level)

  // It skips no neighbor that's in this level's list.
  claim if result is some(peer) {
    every link in @on(side) {
      if link.top_level >= level { not side.meets_first(link.to.name, peer.name) }
    }
  }

  link = try @on(side).first_where(link => link.top_level >= level)
  link.to
}

pub fn Links.has(self, peer: Contact) -> Bool {
  @on(@side_of(peer.name)).any(link => link.to == peer)
}

// Whether no neighbor lies between the owner and this name.
pub fn Links.is_next_door(self, name: Str) -> Bool {
  side = @side_of(name)
  nearest = @on(side).first() else return true
  not side.meets_first(nearest.to.name, name)
}

// Whether this peer would fill or shorten a pointer at some level.
pub fn Links.wants(self, peer: Contact) -> Bool {
  if peer.name == @owner.name { return false }
  side = @side_of(peer.name)
  level = shared_level(@owner, peer)
  link = @on(side).first_where(link => link.top_level >= level) else return true
  side.meets_first(peer.name, link.to.name)
}

// Notes that a peer is alive, and points to it at each level where it's the nearest known.
pub fn Links.hear_from(edit self, peer: Contact, now: Int) {
  claim identical(@owner, old @owner)

  link = Link { to: peer, top_level: shared_level(@owner, peer), heard_at: now }
  if peer.name < @owner.name { splice(edit @left, :left, link) }
  if peer.name > @owner.name { splice(edit @right, :right, link) }
}

fn splice(edit links: List<Link>, side: Side, new: Link) {
  proved require is_staircase(links, side)
  claim is_staircase(links, side)
  claim every link in links { identical(link, new) or (old links).has(link) }

  links.retain(link => link.to.name != new.to.name)
  if links.any(link => hides(link, new, side)) { return }
  links.retain(link => not hides(new, link, side))
  at = links.find_where(link => link.top_level > new.top_level) else links.size
  prove is_staircase(links, side)

  links.insert(at, new)
}

// Whether `near` takes the place of `far` at all of its levels.
fn hides(near: Link, far: Link, side: Side) -> Bool {
  near.top_level >= far.top_level and side.meets_first(near.to.name, far.to.name)
}

pub fn Links.drop_silent_since(edit self, time: Int) {
  claim identical(@owner, old @owner)

  @left.retain(link => link.heard_at > time)
  @right.retain(link => link.heard_at > time)
}

// Returns the owner and its neighbors, from the largest name to the smallest.
pub fn Links.contacts(self) -> List<Contact> {
  claim result.size == @right.size + 1 + @left.size
  claim every at in 0..@right.size { result[at] == @right[@right.size - 1 - at].to }
  claim result[@right.size] == @owner
  claim every at in 0..@left.size { result[@right.size + 1 + at] == @left[at].to }
  claim every later in 0..result.size {
    every earlier in 0..later { result[earlier].name > result[later].name }
  }

  var contacts = List<Contact>()
  for link in reverse @right { contacts.push(link.to) }
  contacts.push(@owner)
  for link in @left { contacts.push(link.to) }
  contacts
}

// The names that lead to the owner: from its own up to its right neighbor's. The first peer of all
// also has the names below its own.
pub fn Links.cell(self) -> Span {
  claim result.has(@owner.name)
  claim every link in @left { not result.has(link.to.name) }
  claim every link in @right { not result.has(link.to.name) }

  Span {
    from: if @left.is_empty() { :start } else { :before(@owner.name) },
    to: if @right.first() is some(link) { :before(link.to.name) } else { :end },
  }
}

pub data Branch { to: Contact, span: Span }

// Shares a span out among the owner and its neighbors. Each gets the names from its own up to the
// next one's, and the leftmost also gets all that are below it. So a branch goes left only until it
// has passed its span's start, and from then on only right, and no message can go round in a loop.
pub fn Links.divide(self, span: Span) -> List<Branch> {
  // Each name in the span goes down exactly one branch, and no other name goes down any.
  claim every name: Text {
    result.count(branch => branch.span.has(name)) == if span.has(name) { 1 } else { 0 }
  }

  // The owner keeps just the names in its cell, and every other branch makes progress.
  claim every branch in result {
    every name: Text {
      if branch.span.has(name) { (branch.to == @owner) == @cell().has(name) }
    }
  }

  claim every branch in result {
    branch.to == @owner or is_onward(@owner.name, span, branch.to.name, branch.span)
  }

  contacts = @contacts()
  var branches = List<Branch>(), rest = span
  for at, to in contacts[..contacts.size - 1] {
    invariant rest.from == span.from and rest.to.is_at_most(span.to)
    invariant at == 0 or rest.is_empty() or rest.to.is_at_most(:before(contacts[at - 1].name))
    invariant every branch in branches {
      every name: Text {
        if branch.span.has(name) { (branch.to == @owner) == @cell().has(name) }
      }
    }

    invariant every branch in branches {
      branch.to == @owner or is_onward(@owner.name, span, branch.to.name, branch.span)
    }

    invariant every name: Text {
      branches.count(branch => branch.span.has(name)) + (if rest.has(name) { 1 } else { 0 })
        == if span.has(name) { 1 } else { 0 }
    }

    part = rest.part_above(:before(to.name))
    if part.is_empty() { continue }
    branches.push(Branch { to, span: part })
    rest = rest.part_below(:before(to.name))
  }

  if not rest.is_empty() {
    branches.push(Branch { to: contacts[contacts.size - 1], span: rest })
  }

  branches
}

// The next stop on the way to the peer whose cell has this name. It's the owner once it's there.
pub fn Links.next_hop(self, name: Str) -> Contact {
  claim (result == @owner) == @cell().has(name)
  claim result == @owner or is_toward(name, @owner.name, result.name)

  contacts = @contacts()
  contacts.first_where(peer => peer.name <= name) else contacts[contacts.size - 1]
}

// The same, as if no peer had this name. It's none if there's nobody else.
pub fn Links.next_hop_avoiding(self, name: Str) -> Contact? {
  claim if result is some(next) {
    next.name != name
      and (next == @owner or @owner.name == name or is_toward(name, @owner.name, next.name))
  }

  contacts = @contacts()
  contacts.first_where(peer => peer.name < name) else contacts.last_where(peer => peer.name > name)
}
