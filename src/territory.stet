// The names that a peer can vouch for, where it knows that there's no peer but itself.
//
// Pointers alone can't say that, since they may skip a peer while a level is broken or half built.
// So the first peer starts with every name, and a newcomer gets its share from the peer that held
// it. A share whose holder fails belongs to nobody, and searches report it as unsearched, until the
// peer next to it is sure of its place, and the entry grants it the share.
import ./links { Contact, Links }
import ./messages { Lease, Outbox }
import ./spans { Span }

// After this many tries, one each beat, the share is left to be taken over. Its lease has nearly
// run out by then.
const handover_tries = 8

data Handover { to: Contact, lease: Lease, tries: Int }

pub type Territory { pub readonly span: Span, unacknowledged: List<Handover> = [] }

pub fn Territory.of(span: Span) -> Territory { Territory { span } }

// It has its owner's name, and no neighbor's.
pub spec fn Territory.fits(self, links: Links) -> Bool {
  @span.has(links.owner.name)
    and (every link in links.left { not @span.has(link.to.name) })
    and (every link in links.right { not @span.has(link.to.name) })
}

// Becomes the part of a lease that's in the owner's cell, and hands the rest to its neighbors.
pub fn Territory.hold(edit self, lease: Lease, links: Links, edit outbox: Outbox) {
  claim every name: Text {
    @span.has(name) == (lease.span.has(name) and links.cell().has(name))
  }

  // Each of the other names is handed over once, on the same lease, and no name that it keeps is.
  claim every name: Text, since: Int {
    is_given = since == lease.since and lease.span.has(name) and not @span.has(name)
    outbox.messages.count(sent => sent.hands_over(name, since))
      == (old outbox.messages).count(sent => sent.hands_over(name, since))
        + if is_given { 1 } else { 0 }
  }

  @span = lease.span.overlap(links.cell())
  branches = links.divide(lease.span)
  for at, branch in branches {
    invariant every name: Text, since: Int {
      given = branches[..at].count(done => done.span.has(name))
      is_due = since == lease.since and not links.cell().has(name)
      outbox.messages.count(sent => sent.hands_over(name, since))
        == (old outbox.messages).count(sent => sent.hands_over(name, since))
          + if is_due { given } else { 0 }
    }

    if branch.to == links.owner { continue }
    share = Lease { span: branch.span, since: lease.since }
    @unacknowledged.push(Handover { to: branch.to, lease: share, tries: 1 })
    outbox.send(branch.to, :handover(branch.to, share))
  }
}

pub fn Territory.resend_handovers(edit self, edit outbox: Outbox) {
  @unacknowledged.retain(handover => handover.tries < handover_tries)
  for edit handover in @unacknowledged {
    handover.tries += 1

    // More copies go each time, since the newcomer needs some of the lease left to renew it.
    for _ in 0..handover.tries {
      outbox.send(handover.to, :handover(handover.to, handover.lease))
    }
  }
}

pub fn Territory.note_receipt(edit self, from: Contact) {
  @unacknowledged.retain(handover => handover.to != from)
}
