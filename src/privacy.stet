// Proves what a kolam's exports keep to themselves. Nothing calls this code.
import calls { Edit, Seen }
import server/backend { Tx, User }
import server/private_rows { Private }
import ../share/drawing { Change }
import ../share/outcome { Outcome }
import ../share/points { Point }
import ./families { ShownFamily }
import ./invitations
import ./kolams
import ./proposals
import ./saving
import ./sections
import ./state { FamilyName, Invitation, State, Title }

// Every export that takes a kolam's id, with its other arguments. Add a case for each new one.
pub type Request =
  | show
  | history(count: Size)
  | codes
  | save(List<Change>, Outcome)
  | take_back(Text, Outcome)
  | propose(List<Change>)
  | agree(Text)
  | end_proposal(Text)
  | leave
  | rename(Edit<Title>)
  | delete
  | add_family(FamilyName)
  | rename_family(Text, Edit<FamilyName>)
  | remove_family(Seen<ShownFamily>)
  | remove_member(Text, Text)
  | renew(Text)
  | share_out
  | assign(Point, Text?)

fn send(request: Request, user: User, edit db: State, edit tx: Tx, id: Text) {
  match request {
    :show => _ = kolams.show(user, db, id)
    :history(count) => _ = saving.history(user, db, id, count: count)
    :codes => _ = invitations.codes(user, db, id)
    :save(changes, shown) => saving.save(user, edit db, edit tx, id, changes, shown)
    :take_back(entry, shown) => _ = saving.take_back(user, edit db, edit tx, id, entry, shown)
    :propose(changes) => _ = proposals.send(user, edit db, edit tx, id, changes)
    :agree(proposal) => proposals.agree(user, edit db, edit tx, id, proposal)
    :end_proposal(proposal) => proposals.end(user, edit db, id, proposal)
    :leave => invitations.leave(user, edit db, id)
    :rename(change) => _ = kolams.rename(user, edit db, id, change)
    :delete => kolams.delete(user, edit db, id)
    :add_family(name) => families.add(user, edit db, edit tx, id, name)
    :rename_family(family, change) => _ = families.rename(user, edit db, id, family, change)
    :remove_family(seen) => families.remove(user, edit db, id, seen)
    :remove_member(family, member) =>
      families.remove_member(user, edit db, edit tx, id, family, member)
    :renew(family) => invitations.renew(user, edit db, edit tx, id, family)
    :share_out => sections.share_out(user, edit db, id)
    :assign(gap, family) => sections.assign(user, edit db, id, gap, family)
  }
}

fn refusal_of<E>(call: fn() fails E) -> E? {
  call() catch refusal { return refusal }
  none
}

// Whatever a stranger asks of a kolam, they're refused just as they would be by an empty server.
pub fn strangers_learn_nothing(
  request: Request,
  user: User,
  edit db: State,
  edit tx: Tx,
  id: Text,
) -> ProofOnly<Bool> fails nothing {
  claim result

  // This doesn't ask access.stet, or a mistake there would change the rule along with the code.
  if db.kolams.get(id)?.organizer_id == user.id or db.memberships.has((id, user.id)) {
    return proof_only(true)
  }

  var empty = State {}
  refusal = refusal_of(() => send(request, user, edit db, edit tx, id))

  // allow(lost-edit): only the refusal matters.
  if_none_existed = refusal_of(() => send(request, user, edit empty, edit tx, id))
  proof_only(refusal is not none and identical(refusal, if_none_existed))
}

// Whatever a family's code is, everyone but the organizer who issued it sees the same.
pub fn codes_stay_hidden(
  user: User,
  edit db: State,
  asked_id: Text,
  count: Size,
  key: (Text, Text),
  other_code: Text,
) -> ProofOnly<Bool> fails nothing {
  claim result

  link = db.invitations.get(key) else return proof_only(true)
  if link.owner == user.id { return proof_only(true) }
  seen = (
    reply_of(() => kolams.list(user, db)),
    reply_of(() => kolams.show(user, db, asked_id)),
    reply_of(() => saving.history(user, db, asked_id, count: count)),
  )
  db.invitations.put(key, Private(link.owner, Invitation { code: other_code }))
  seen_then = (
    reply_of(() => kolams.list(user, db)),
    reply_of(() => kolams.show(user, db, asked_id)),
    reply_of(() => saving.history(user, db, asked_id, count: count)),
  )
  proof_only(identical(seen, seen_then))
}

type Reply<T, E> = answered(T) | refused(E)

fn reply_of<T, E>(call: fn() -> T fails E) -> Reply<T, E> {
  :answered(call() catch refusal { return :refused(refusal) })
}
