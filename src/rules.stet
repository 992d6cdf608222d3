// What each rule about the saved data means. `State.rules` and `State.invariants` apply them to
// every change. Each compares the data before and after a change that `user_id` makes.
import sha256
import unicode
import server/private_rows { Private }
import ../share/drawing { Choice, is_difference }
import ../share/loops { count_loops }
import ../share/points { is_original_number, originals }
import ./state { Agreement, Delegate, Invitation, Proposal, Save, State, most_kolams_organized }

// ## People

pub fn sets_own_name(before: State, after: State, user_id: Str) -> Bool {
  after.names.all_changes(before.names, (id, _, _) => id == user_id)
}

pub fn joins_by_choice(before: State, after: State, user_id: Str) -> Bool {
  after.memberships.all_changes(before.memberships, (key, _, membership) => {
    key.1 == user_id or (membership is none and organizes(before, user_id, key.0))
  })
}

// Only members and organizers get into the history or a proposal, so they have names there too.
pub fn names_people_for_good(before: State, after: State) -> Bool {
  for_members = after.memberships.all_changes(before.memberships, (key, _, membership) => {
    membership is none or after.kolam_names.has(key)
  })

  for_organizers = after.kolams.all_changes(before.kolams, (id, old_kolam, new_kolam) => {
    (none, some(started)) = (old_kolam, new_kolam) else return true
    after.kolam_names.has((id, started.organizer_id))
  })

  for_names = after.kolam_names.all_changes(before.kolam_names, (key, old_name, _) => {
    old_name is none or not after.kolams.has(key.0)
  })

  for_members and for_organizers and for_names
}

pub fn tells_people_apart(before: State, after: State) -> Bool {
  after.kolam_names.all_changes(before.kolam_names, (key, _, name) => {
    given = name else return true
    after.kolam_names.keys_in(:under(key.0)).all(other => {
      other == key
        or after.kolam_names.get(other) is not some(theirs)
        or unicode.name_key(theirs) != unicode.name_key(given)
    })
  })
}

// ## Links

// Nobody goes straight from one family to another either.
pub fn joins_by_link(before: State, after: State) -> Bool {
  after.memberships.all_changes(before.memberships, (key, old_membership, new_membership) => {
    joined = new_membership else return true
    shown = joined.link else return false
    current = before.invitations.get((key.0, joined.family_id)) else return false
    shown.owner == key.1
      and have_same_code(shown, current)
      and (old_membership is none or old_membership?.family_id == joined.family_id)
  })
}

pub fn removals_end_links(before: State, after: State, user_id: Str) -> Bool {
  after.memberships.all_changes(before.memberships, (key, old_membership, new_membership) => {
    if key.1 == user_id or new_membership is not none { return true }
    removed = old_membership else return true
    old_link = before.invitations.get((key.0, removed.family_id)) else return true
    new_link = after.invitations.get((key.0, removed.family_id)) else return true
    not have_same_code(old_link, new_link)
  })
}

// Only the organizer can issue a link, so only they can read one.
pub fn issues_own_links(before: State, after: State, user_id: Str) -> Bool {
  after.invitations.all_changes(
    before.invitations,
    (_, _, link) => link is none or link?.owner == user_id,
  )
}

// A code is an id, which sorts after all the earlier ones.
pub fn links_only_move_on(before: State, after: State) -> Bool {
  after.invitations.all_changes(before.invitations, (_, old_link, new_link) => {
    (some(earlier), some(later)) = (old_link, new_link) else return true
    code_in(earlier) < code_in(later)
  })
}

// A link is looked up by its hash.
fn have_same_code(link: Private<Invitation>, other: Private<Invitation>) -> Bool {
  sha256.sha256(code_in(link)) == sha256.sha256(code_in(other))
}

fn code_in(link: Private<Invitation>) -> Text {
  link.read(private_rows.read_as(link.owner))?.code else panic("its owner can read it")
}

// ## Organizing

pub fn changes_own_kolams(before: State, after: State, user_id: Str) -> Bool {
  after.kolams.all_changes(before.kolams, (_, old_kolam, new_kolam) => {
    (old_kolam?.organizer_id else user_id) == user_id
      and (new_kolam?.organizer_id else user_id) == user_id
  })
}

// Someone who already has more can still rename and delete them.
pub fn stays_within_quota(before: State, after: State) -> Bool {
  after.kolams.all_new_values(
    before.kolams,
    kolam => kolam.organizer_id,
    id => after.kolams.count_by(it => it.organizer, id) <= most_kolams_organized,
  )
}

pub fn keeps_grids(before: State, after: State) -> Bool {
  after.kolams.all_changes(before.kolams, (_, old_kolam, new_kolam) => {
    old_kolam is none or new_kolam is none or old_kolam?.grid == new_kolam?.grid
  })
}

pub fn manages_own_families(before: State, after: State, user_id: Str) -> Bool {
  State { families, invitations, sections, .. } = before
  after.families.all_changes(families, (key, _, _) => manages(before, after, user_id, key.0))
    and after.invitations.all_changes(
      invitations,
      (key, _, _) => manages(before, after, user_id, key.0),
    )
    and after.sections.all_changes(sections, (key, _, _) => manages(before, after, user_id, key.0))
}

fn organizes(db: State, user_id: Str, kolam_id: Str) -> Bool {
  db.kolams.get(kolam_id) is some(kolam) and kolam.organizer_id == user_id
}

// This covers the change that starts the kolam, and the one that deletes it.
fn manages(before: State, after: State, user_id: Str, kolam_id: Str) -> Bool {
  organizes(before, user_id, kolam_id) or organizes(after, user_id, kolam_id)
}

// ## Drawing

// The organizer lays out a kolam's start, and its choices go when it's deleted. In between, each
// can only be changed by someone in the family that has that gap, or by a proposal that the family
// has agreed to, which then ends.
pub fn alters_with_consent(before: State, after: State, user_id: Str) -> Bool {
  after.choices.all_changes(before.choices, (key, _, choice) => {
    if not before.kolams.has(key.0) or not after.kolams.has(key.0) { return true }
    holder = before.sections.get(key) else return false
    before.memberships.get((key.0, user_id))?.family_id == holder.family_id
      or ends_a_proposal_of(before, after, key, choice, holder.family_id)
  })
}

fn ends_a_proposal_of(
  before: State,
  after: State,
  key: (Text, Int),
  choice: Choice?,
  family_id: Str,
) -> Bool {
  claim result == any sent: (Text, Text) {
    sent.0 == key.0
      and after.proposals.row(sent) is none
      and before.proposals.row(sent) is some(proposal)
      and proposal.has_agreed(family_id)
      and proposal.makes(key.1, choice)
  }

  before.proposals.keys_in(:under(key.0)).any(sent => {
    not after.proposals.has(sent)
      and before.proposals.get(sent) is some(proposal)
      and proposal.has_agreed(family_id)
      and proposal.makes(key.1, choice)
  })
}

// With the rule above, this keeps each family from undoing another's work. Where it isn't known how
// a gap was found, any save in that kolam may have altered it.
pub fn leaves_work_with_its_family(before: State, after: State) -> Bool {
  after.sections.all_changes(before.sections, (key, old_holder, new_holder) => {
    choice = after.choices.get(key) else :turn
    if new_holder is some(given) and given.found != choice { return false }
    held = old_holder else return true
    not after.families.has((key.0, held.family_id))
      or held.found == choice
      or (held.found is none and after.saves.count_under(key.0) == 0)
  })
}

pub fn keeps_lines_whole(before: State, after: State) -> Bool {
  after.choices.all_changes(before.choices, (key, _, _) => {
    not after.kolams.has(key.0) or not is_one_line(before, key.0) or is_one_line(after, key.0)
  })
}

fn is_one_line(db: State, kolam_id: Str) -> Bool {
  db.kolams.get(kolam_id) is some(kolam) and count_loops(db.drawing(kolam_id, kolam.grid)) == 1
}

// ## Proposals

pub fn answers_for_own_family(before: State, after: State, user_id: Str) -> Bool {
  after.proposals.all_changes(before.proposals, (key, old_proposal, new_proposal) => {
    proposal = new_proposal else return true
    own = Delegate { user_id, family_id: before.family_of(key.0, user_id) else return false }
    earlier =
      old_proposal else return proposal.sender == own and proposal.agreed.all(it => it == own)

    (proposal.sender, proposal.aim, proposal.parts) == (earlier.sender, earlier.aim, earlier.parts)
      and proposal.agreed == earlier.agreed + [own]
  })
}

// This doesn't ask endings.stet, or a mistake there would change the rule along with the code. A
// removed family's proposals are left to the rules about references.
pub fn leaves_no_spoiled_proposal(before: State, after: State, user_id: Str) -> Bool {
  for_sections = after.sections.all_changes(before.sections, (key, _, holder) => {
    after.proposals_in(key.0).all(proposal => {
      proposal.parts.all(it => it.change.gap.number() != key.1 or holder?.family_id == it.family_id)
    })
  })

  for_members = after.memberships.all_changes(before.memberships, (key, _, membership) => {
    membership is not none
      or key.1 == user_id
      or after.proposals_in(key.0).all(proposal => not proposal.is_backed_by(key.1))
  })

  // Each change to a drawing has an entry.
  for_drawings = after.saves.all_changes(before.saves, (key, _, _) => {
    after.proposals_in(key.0).all(proposal => does_its_job(after, key.0, proposal))
  })

  for_sections and for_members and for_drawings
}

// None of its gaps has been altered, and it would do what it was sent to.
fn does_its_job(db: State, kolam_id: Str, proposal: Proposal) -> Bool {
  kolam = db.kolams.get(kolam_id) else return false
  saved = db.drawing(kolam_id, kolam.grid)
  (from, to) = (count_loops(saved), count_loops(saved.after_all(proposal.changes())))
  proposal.parts.all(it => saved.choice_at(it.change.gap) != it.change.choice)
    and if proposal.aim is :fewer_loops { to < from } else { from == 1 and to == 1 }
}

// Each change to a drawing has one entry, so this goes by that. Any entry but a proposal's keeps to
// its own family's section, so part of a proposal can't pass for an ordinary save.
pub fn saves_whole_proposals(before: State, after: State, user_id: Str) -> Bool {
  after.saves.all_changes(before.saves, (key, _, entry) => {
    save = entry else return true
    kolam = before.kolams.get(key.0) else return false
    family_id = before.family_of(key.0, user_id) else return false
    id = save.proposal_id
      else return save.changes.all(change => before.holder_of(key.0, change.gap) == family_id)

    proposal = before.proposals.get((key.0, id)) else return false
    (was, is_now) = (before.drawing(key.0, kolam.grid), after.drawing(key.0, kolam.grid))
    (from, to) = (count_loops(was), count_loops(is_now))
    not after.proposals.has((key.0, id))
      and is_now == was.after_all(proposal.changes())
      and (to < from or (from == 1 and to == 1))
      and proposal.awaits(family_id)
      and proposal.parts.all(part => {
        before.holder_of(key.0, part.change.gap) == part.family_id
          and (part.family_id == family_id or proposal.has_agreed(part.family_id))
      })
  })
}

// ## Taking back

// Only its family takes back a save. That reverses each of its changes that still shows, and
// nothing else.
pub fn takes_back_whole_saves(before: State, after: State, user_id: Str) -> Bool {
  after.saves.all_changes(before.saves, (key, _, entry) => {
    save = entry else return true
    id = save.took_back else return true
    earlier = before.saves.get((key.0, id)) else return false
    kolam = before.kolams.get(key.0) else return false
    family_id = before.family_of(key.0, user_id) else return false
    (was, is_now) = (before.drawing(key.0, kolam.grid), after.drawing(key.0, kolam.grid))
    earlier.family_id == family_id
      and save.proposal_id is none
      and earlier.changes.all(it => {
        was.choice_at(it.gap) != it.choice or is_now.choice_at(it.gap) != it.choice
      })
      and originals(kolam.grid).all(gap => {
        was.choice_at(gap) == is_now.choice_at(gap)
          or earlier.changes.any(it => it.gap == gap and it.choice == was.choice_at(gap))
      })
  })
}

// ## History

// A proposal's entry is added by whoever agreed last.
pub fn only_adds_own_history(before: State, after: State, user_id: Str) -> Bool {
  after.saves.all_changes(before.saves, (key, old_save, new_save) => {
    if new_save is some(save) {
      old_save is none and (save.agreed.last()?.user_id else save.user_id) == user_id
    } else {
      not after.kolams.has(key.0)
    }
  })
}

// A gap that has no row turns, so saving a turn there changes nothing.
pub fn records_each_change(before: State, after: State) -> Bool {
  after.choices.all_changes(before.choices, (key, old_choice, new_choice) => {
    if not before.kolams.has(key.0) or not after.kolams.has(key.0) { return true }
    (old_choice else :turn) == (new_choice else :turn)
      or after.saves.count_under(key.0) > before.saves.count_under(key.0)
  })
}

pub fn records_the_truth(before: State, after: State, now: Moment) -> Bool {
  after.saves.all_changes(before.saves, (key, _, entry) => {
    save = entry else return true
    kolam = before.kolams.get(key.0) else return false
    (was, is_now) = (before.drawing(key.0, kolam.grid), after.drawing(key.0, kolam.grid))
    after.saves.count_under(key.0) == before.saves.count_under(key.0) + 1
      and names_the_right_people(before, key.0, save)
      and save.at == now
      and not save.changes.is_empty()
      and is_difference(save.changes, was, is_now)
      and save.outcome.before == count_loops(was)
      and save.outcome.after == count_loops(is_now)
  })
}

fn names_the_right_people(db: State, kolam_id: Str, save: Save) -> Bool {
  id = save.proposal_id
    else return save.agreed.is_empty()
      and is_in_family(db, kolam_id, save.user_id, save.family)
      and save.family_id == db.family_of(kolam_id, save.user_id)

  proposal = db.proposals.get((kolam_id, id)) else return false
  last = save.agreed.last() else return false
  earlier = proposal.agreed.map(it => Agreement {
    user_id: it.user_id,
    family: db.family_name(kolam_id, it.family_id),
  })

  save.user_id == proposal.sender.user_id
    and save.family_id == proposal.sender.family_id
    and db.families.get((kolam_id, proposal.sender.family_id))?.name == save.family
    and save.agreed[..save.agreed.size - 1] == earlier
    and is_in_family(db, kolam_id, last.user_id, last.family)
}

fn is_in_family(db: State, kolam_id: Str, user_id: Str, name: Str) -> Bool {
  membership = db.memberships.get((kolam_id, user_id)) else return false
  db.families.get((kolam_id, membership.family_id))?.name == name
}

pub fn records_in_order(before: State, after: State) -> Bool {
  after.saves.all_changes(before.saves, (key, _, entry) => {
    entry is none
      or before.saves.all().under(key.0).reversed().limit(1).keys().all(last => last.1 < key.1)
  })
}

// ## References

// A row for a copy would give it a choice or a family of its own.
pub fn only_has_originals(before: State, after: State) -> Bool {
  after.choices.all_changes(
    before.choices,
    (key, _, choice) => choice is none or is_original_key(after, key),
  )
    and after.sections.all_changes(
      before.sections,
      (key, _, holder) => holder is none or is_original_key(after, key),
    )
}

fn is_original_key(db: State, key: (Text, Int)) -> Bool {
  db.kolams.get(key.0) is some(kolam) and is_original_number(kolam.grid, key.1)
}

pub fn families_exist(before: State, after: State) -> Bool {
  for_members = after.memberships.all_changes(before.memberships, (key, _, membership) => {
    membership is not some(joined) or after.families.has((key.0, joined.family_id))
  })

  for_sections = after.sections.all_changes(before.sections, (key, _, holder) => {
    holder is not some(held) or after.families.has((key.0, held.family_id))
  })

  for_links = after.invitations.all_changes(before.invitations, (key, _, link) => {
    link is none or after.families.has(key)
  })

  for_proposals = after.proposals.all_changes(before.proposals, (key, earlier, proposal) => {
    proposal is not some(sent)
      or earlier?.sender == sent.sender
      or after.families.has((key.0, sent.sender.family_id))
  })

  for_endings = after.endings.all_changes(before.endings, (key, _, ending) => {
    ending is none or after.families.has(key)
  })

  for_members and for_sections and for_links and for_proposals and for_endings
}

pub fn kolams_exist(before: State, after: State) -> Bool {
  after.families.all_changes(
    before.families,
    (key, _, family) => family is none or after.kolams.has(key.0),
  )
    and after.kolam_names.all_changes(
      before.kolam_names,
      (key, _, name) => name is none or after.kolams.has(key.0),
    )
    and after.saves.all_changes(
      before.saves,
      (key, _, save) => save is none or after.kolams.has(key.0),
    )
}

pub fn families_leave_nothing(before: State, after: State) -> Bool {
  after.families.all_changes(before.families, (key, _, family) => {
    family is not none
      or (not after.invitations.has(key)
        and not after.endings.has(key)
        and after.proposals_in(key.0)
          .all(it => it.sender.family_id != key.1 and not it.needs(key.1))
        and after.memberships.all().under(key.0).values().all(it => it.family_id != key.1)
        and after.sections.all().under(key.0).values().all(it => it.family_id != key.1))
  })
}

// A kolam's members, sections, links and proposals go with its families.
pub fn kolams_leave_nothing(before: State, after: State) -> Bool {
  after.kolams.all_changes(before.kolams, (id, _, kolam) => {
    kolam is not none
      or (after.families.count_under(id) == 0
        and after.kolam_names.count_under(id) == 0
        and after.choices.count_under(id) == 0
        and after.saves.count_under(id) == 0)
  })
}
