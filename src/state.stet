// What the server saves. Rows are held in memory, and each change is synced to a log on disk before
// the reply is sent. rules.stet says how they may change.
import sha256
import server/members
import server/private_rows { Private }
import server/saved_state
import server/store
import ../share/drawing { Change, Choice, Drawing }
import ../share/grid { Grid }
import ../share/outcome { Outcome }
import ../share/points { Point, is_gap, original, originals }
import ../share/proposing { Aim, Lapse }
import ../share/dividing { most_families }
import ./roles { Role }
import ./rules

// A form shows the message that follows each `where`.
pub type UserName = Text
  where not it.is_blank() and it.char_count() <= 100, "Enter a name of up to 100 characters."

pub type Title = Text
  where not it.is_blank() and it.char_count() <= 80, "Enter a title of up to 80 characters."

pub type FamilyName = Text
  where not it.is_blank() and it.char_count() <= 40, "Enter a name of up to 40 characters."

pub data Kolam { title: Title, organizer_id: Text, grid: Grid }

// Anyone can make an account, and every kolam is held in memory.
pub const most_kolams_organized = 100

pub data KolamIndexes { organizer: store.Index<Text> }

pub KolamIndexes is store.Indexes<Text, Kolam> {
  fn add_keys(edit self, _id: Text, kolam: Kolam) { @organizer.add(kolam.organizer_id) }
}

// A family's number marks its section, and gives it a color.
pub data Family { name: FamilyName, number: Int } where 1 <= number <= most_families

// `link` has the code that the member joined with, so that a rule can test it. They're its owner,
// so nobody else can join by copying it. Members who joined before it was saved have none.
pub data Membership { family_id: Text, link: Private<Invitation>? = none }

pub data MembershipIndexes { user: store.Index<Text>, family: store.Index<(Text, Text)> }

pub MembershipIndexes is store.Indexes<(Text, Text), Membership> {
  fn add_keys(edit self, key: (Text, Text), membership: Membership) {
    @user.add(key.1)
    @family.add((key.0, membership.family_id))
  }
}

// The family whose section a gap is in, and the choice that was there when it got the gap. Any
// other choice is that family's work. Gaps that were given out before `found` was saved have none.
pub data Holder { family_id: Text, found: Choice? = none }

pub data HolderIndexes { family: store.Index<(Text, Text)> }

pub HolderIndexes is store.Indexes<(Text, Int), Holder> {
  fn add_keys(edit self, key: (Text, Int), holder: Holder) {
    @family.add((key.0, holder.family_id))
  }
}

// Whoever has the code may join the family. The row's owner is the organizer.
pub data Invitation { code: Text }

pub data InvitationIndexes { code_hash: store.Index<[u8; 32]> }

pub InvitationIndexes is store.Indexes<(Text, Text), Private<Invitation>> {
  fn add_keys(edit self, _key: (Text, Text), stored: Private<Invitation>) {
    code_hash = sha256.sha256(stored.read_for_index(@code_hash).code)
    @code_hash.add_unique(code_hash)
  }
}

// `family` is the name that the family had then, since it may have been removed. A proposal's entry
// is its sender's, and also has who agreed for each needed family. Entries from before `family_id`
// was saved have none. `took_back` is the id of an earlier entry in the same kolam.
pub data Save {
  user_id: Text,
  family: Text,
  at: Moment,
  changes: List<Change>,
  outcome: Outcome,
  proposal_id: Text? = none,
  agreed: List<Agreement> = [],
  family_id: Text? = none,
  took_back: Text? = none,
}

pub data Agreement { user_id: Text, family: Text }

// A member, and the family that they acted for. They may have left it since.
pub data Delegate { user_id: Text, family_id: Text }

// One of a proposal's changes, and the family that had its gap when it was sent.
pub data Part { change: Change, family_id: Text }

// `agreed` has a member of each needed family that has agreed, which may be the sender.
pub data Proposal { sender: Delegate, aim: Aim, parts: List<Part>, agreed: List<Delegate> }

pub fn Proposal.changes(self) -> List<Change> { @parts.map(part => part.change) }

pub fn Proposal.needs(self, family_id: Str) -> Bool { @parts.any(it => it.family_id == family_id) }

pub fn Proposal.makes(self, gap_number: Int, choice: Choice?) -> Bool {
  @parts.any(it => it.change.gap.number() == gap_number and choice == it.change.choice)
}

pub fn Proposal.has_agreed(self, family_id: Str) -> Bool {
  @agreed.any(it => it.family_id == family_id)
}

pub fn Proposal.awaits(self, family_id: Str) -> Bool {
  @needs(family_id) and not @has_agreed(family_id)
}

pub fn Proposal.is_backed_by(self, user_id: Str) -> Bool {
  @sender.user_id == user_id or @agreed.any(it => it.user_id == user_id)
}

pub data ProposalIndexes { sender: store.Index<(Text, Text)> }

// A family has one open proposal at most.
pub ProposalIndexes is store.Indexes<(Text, Text), Proposal> {
  fn add_keys(edit self, key: (Text, Text), proposal: Proposal) {
    @sender.add_unique((key.0, proposal.sender.family_id))
  }
}

// A needed family refuses a proposal, and its sender's family or the organizer calls it off.
// `family` is a name, as in a Save.
pub type Ending =
  | saved
  | refused(user_id: Text, family: Text)
  | called_off(user_id: Text)
  | lapsed(Lapse)

pub data LastProposal { ending: Ending }

pub type State {
  // By user id. Show these to others, and not email addresses, but in a kolam use `name_in`.
  pub names: store.Table<Text, UserName> = store.Table(),
  pub kolams: store.Table<Text, Kolam, store.InMemory, KolamIndexes> = store.Table(),

  // By kolam and family.
  pub families: store.Table<(Text, Text), Family> = store.Table(),
  pub invitations: store.Table<(
    Text,
    Text,
  ), Private<Invitation>, store.InMemory, InvitationIndexes> = store.Table(),

  // By kolam and user, so nobody can be in two of a kolam's families.
  pub memberships: store.Table<(Text, Text), Membership, store.InMemory, MembershipIndexes> =
    store.Table(),

  // What each person is called, by kolam and user. It stays when they leave.
  pub kolam_names: store.Table<(Text, Text), Text> = store.Table(),

  // By kolam, and the number of an original gap. A gap that has no row is nobody's, and the line
  // turns there.
  pub sections: store.Table<(Text, Int), Holder, store.InMemory, HolderIndexes> = store.Table(),
  pub choices: store.Table<(Text, Int), Choice> = store.Table(),

  // By kolam, and then in order.
  pub saves: store.Table<(Text, Text), Save> = store.Table(),

  // The open ones, by kolam and id.
  pub proposals: store.Table<(Text, Text), Proposal, store.InMemory, ProposalIndexes> =
    store.Table(),

  // How each family's last proposal ended, by kolam and family.
  pub endings: store.Table<(Text, Text), LastProposal> = store.Table(),
}

pub State is store.Tables

pub const database = saved_state.Database<State>.new()

// Users sign in with an email address that they've shown is theirs. Their session is in a cookie.
pub const store_options: saved_state.Options = saved_state.Options {
  members: members.Options {
    token_transport: :cookie,
    names: :confirmed_emails,
    // So that an admin who leaves can be removed by another.
    top_role: Role.admin.rank(),
  },
}

pub State is saved_state.Stored {
  keeps_members = true
  keeps_jobs = true
  staff_role = Role.staff.rank()  // The lowest rank for an export that takes `Staff`.

  // This runs after every change, whichever mutation, job or sign-up made it. If a rule is broken,
  // nothing is saved. `stet prove` shows that no change can break one that has a `proved require`.
  fn rules(before: State, after: State, edit tx: saved_state.Tx) {
    // A new table won't compile until it's listed here.
    State {
      names: _,
      kolams: _,
      families: _,
      invitations: _,
      memberships: _,
      kolam_names: _,
      sections: _,
      choices: _,
      saves: _,
      proposals: _,
      endings: _,
    } = after

    user_id = copy tx.user_id

    tx.guard_rule(
      "only staff can set someone else's name",
      rules.sets_own_name(before, after, user_id) or tx.role >= Role.staff.rank(),
    )

    kept_joining = tx.keeps_rule(
      "people join by themselves, and only the organizer can remove them",
      rules.joins_by_choice(before, after, user_id),
    )
    proved require kept_joining

    kept_links =
      tx.keeps_rule("joining a family takes its current link", rules.joins_by_link(before, after))
    proved require kept_links

    kept_removals = tx.keeps_rule(
      "removing someone ends their family's link",
      rules.removals_end_links(before, after, user_id),
    )
    proved require kept_removals

    kept_owners = tx.keeps_rule(
      "a link belongs to whoever issued it",
      rules.issues_own_links(before, after, user_id),
    )
    proved require kept_owners

    kept_kolams = tx.keeps_rule(
      "only its organizer can change a kolam",
      rules.changes_own_kolams(before, after, user_id),
    )
    proved require kept_kolams

    kept_quota =
      tx.keeps_rule("nobody organizes too many kolams", rules.stays_within_quota(before, after))
    proved require kept_quota

    kept_grids = tx.keeps_rule("a kolam's grid never changes", rules.keeps_grids(before, after))
    proved require kept_grids

    kept_families = tx.keeps_rule(
      "only the organizer manages the families and their sections",
      rules.manages_own_families(before, after, user_id),
    )
    proved require kept_families

    kept_sections = tx.keeps_rule(
      "a gap only changes if its family saves that or agrees to it",
      rules.alters_with_consent(before, after, user_id),
    )
    proved require kept_sections

    kept_work = tx.keeps_rule(
      "a gap stays with the family that has drawn in it",
      rules.leaves_work_with_its_family(before, after),
    )
    proved require kept_work

    kept_history = tx.keeps_rule(
      "the history says who saved, and is never rewritten",
      rules.only_adds_own_history(before, after, user_id),
    )
    proved require kept_history

    kept_entries = tx.keeps_rule(
      "each change to a drawing is in the history",
      rules.records_each_change(before, after),
    )
    proved require kept_entries

    kept_truth = tx.keeps_rule(
      "an entry has the real family, time, changes and counts",
      rules.records_the_truth(before, after, tx.now),
    )
    proved require kept_truth

    kept_lines = tx.keeps_rule("one line stays one line", rules.keeps_lines_whole(before, after))
    proved require kept_lines

    kept_whole = tx.keeps_rule(
      "a proposal is saved whole and once, by its last agreement",
      rules.saves_whole_proposals(before, after, user_id),
    )
    proved require kept_whole

    kept_answers = tx.keeps_rule(
      "people send and agree only for their own family, and a proposal is never edited",
      rules.answers_for_own_family(before, after, user_id),
    )
    proved require kept_answers

    kept_fresh = tx.keeps_rule(
      "a proposal lapses as soon as it's spoiled",
      rules.leaves_no_spoiled_proposal(before, after, user_id),
    )
    proved require kept_fresh

    kept_taking_back = tx.keeps_rule(
      "a save is taken back whole, and only by its family",
      rules.takes_back_whole_saves(before, after, user_id),
    )
    proved require kept_taking_back

    kept_names = tx.keeps_rule(
      "whoever becomes part of a kolam has a name in it, for as long as it lasts",
      rules.names_people_for_good(before, after),
    )
    proved require kept_names

    // These are only checked, since a proof doesn't know that each new id sorts after the others.
    tx.guard_rule("a new entry comes last", rules.records_in_order(before, after))
    tx.guard_rule("an old link never comes back", rules.links_only_move_on(before, after))
  }

  fn invariants(before: State, after: State, edit checks: saved_state.Checks) {
    kept_originals = checks.keeps_rule(
      "choices and sections are only saved for original gaps",
      rules.only_has_originals(before, after),
    )
    proved require kept_originals

    kept_apart = checks.keeps_rule(
      "no two people in a kolam share a name",
      rules.tells_people_apart(before, after),
    )
    proved require kept_apart

    kept_kolams = checks.keeps_rule(
      "a family's, a name's or a save's kolam exists",
      rules.kolams_exist(before, after),
    )
    proved require kept_kolams

    kept_deleting =
      checks.keeps_rule("a deleted kolam leaves nothing", rules.kolams_leave_nothing(before, after))
    proved require kept_deleting

    kept_families = checks.keeps_rule(
      "a member's, a section's, a link's or a proposal's family exists",
      rules.families_exist(before, after),
    )
    proved require kept_families

    kept_removing = checks.keeps_rule(
      "a removed family leaves nothing",
      rules.families_leave_nothing(before, after),
    )
    proved require kept_removing
  }
}

pub fn State.drawing(self, kolam_id: Str, grid: Grid) -> Drawing {
  claim result.grid == grid

  // Each gap shows just what's saved for its original, so no other row can alter it.
  claim every gap: Point {
    if is_gap(grid, gap) {
      result.choice_at(gap)
        == (@choices.row((kolam_id, original(grid.symmetry, gap).number())) else :turn)
    }
  }

  Drawing(grid, originals(grid).filter(gap => @choices.get((kolam_id, gap.number())) == :cross))
}

pub fn State.family_of(self, kolam_id: Str, user_id: Str) -> Text? {
  @memberships.get((kolam_id, user_id))?.family_id
}

pub fn State.family_name(self, kolam_id: Str, family_id: Str) -> Text {
  @families.get((kolam_id, family_id))?.name else panic("what refers to a family goes with it")
}

pub fn State.name_in(self, kolam_id: Str, user_id: Str) -> Text {
  @kolam_names.get((kolam_id, user_id))
    else panic("whoever has been part of a kolam has a name in it")
}

pub fn State.holder_of(self, kolam_id: Str, gap: Point) -> Text? {
  @sections.get((kolam_id, gap.number()))?.family_id
}

pub fn State.proposals_in(self, kolam_id: Str) -> List<Proposal> {
  @proposals.all().under(kolam_id).values()
}
