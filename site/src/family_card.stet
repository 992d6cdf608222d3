// One family, with what the person who is looking may do about it.
import browser
import calls
import editing { Draft }
import icons { Icon }
import router
import widgets/dialog
import widgets/menus
import widgets/toasts
import ../../share/paths { loop_color }
import ../../src/families { Member, ShownFamily }
import ../../src/invitations
import ../../src/kolams { ShownKolam }

pub view FamilyCard(id: Text, kolam: ShownKolam, family: ShownFamily) {
  live is_mine = kolam.my_family_id == family.id
  var is_renaming = false

  fn leave() {
    detail = "What you've drawn stays. You'd need the family's link to come back."
    if not await dialog.confirm("Leave {family.name}?", detail: detail, accept: "Leave") { return }
    if not kolam.is_organizer { router.push("/") }
    await Server.invitations.leave(id)
  }

  <li class="card family">
    <header>
      <span class="family-number" style.background-color="{loop_color(family.number).rgb()}">
        {family.number}
      </span>
      <div>
        <h2>{family.name}</h2>
        <small class.warning={family.section.is_empty()}>
          if family.section.is_empty() {
            "No section yet"
          } else {
            {family.section.size.with_noun("gap", "gaps")}
          }
          if @is_mine { " · Your family" }
        </small>
      </div>
      if @is_mine {
        <button class="ghost small" aria-label="Leave {family.name}" on.click={await leave()}>
          "Leave"
        </button>
      }
      if kolam.is_organizer {
        <OrganizerTools
          id={id}
          family={family}
          may_join={kolam.my_family_id is none}
          on.rename={@is_renaming = true}
        />
      }
    </header>
    if @is_renaming {
      <RenameForm id={id} family={family} on.close={@is_renaming = false}/>
    }
    <div class="row" tabindex="-1">
      if family.members.is_empty() { <small class="muted">"Nobody has joined yet."</small> }
      for member in family.members {
        <MemberBadge id={id} family={family} member={member} may_remove={kolam.is_organizer}/>
      }
    </div>
  </li>
}

view MemberBadge(id: Text, family: ShownFamily, member: Member, may_remove: Bool) {
  fn remove() {
    detail = "{family.name} will get a new link, and the old one will stop working."
    if await dialog.confirm(
      "Remove {member.name}?",
      detail: detail,
      accept: "Remove",
      is_destructive: true,
    ) {
      await Server.families.remove_member(id, family.id, member.id)
    }
  }

  <span class="badge member">
    {member.name}
    if may_remove {
      <button class="plain" aria-label="Remove {member.name}" on.click={await remove()}>
        <Icon name={icons.x}/>
      </button>
    }
  </span>
}

view OrganizerTools(id: Text, family: ShownFamily, may_join: Bool, on.rename) {
  live codes = Server.invitations.codes(id)
  live code = (@codes else []).first_where(it => it.family_id == family.id)?.code
  live decision = calls.deciding_on(family)
  var is_inviting = false

  fn remove() {
    detail = "Its members lose this kolam, and its gaps become nobody's. What they drew stays, but whoever gets those gaps can alter it."
    if await dialog.confirm(
      "Remove {family.name}?",
      detail: detail,
      accept: "Remove",
      is_destructive: true,
    ) {
      await Server.families.remove(id, @decision.seen)
    }
  }

  <button class="small" aria-label="Invite {family.name}" on.click={@is_inviting = true}>
    <Icon name={icons.link}/>"Invite"
  </button>
  <menus.Menu class="ghost icon small" aria-label="More for {family.name}">
    view label() { <Icon name={icons.ellipsis}/> }
    if may_join and @code is some(code) {
      <menus.MenuItem on.click={await Server.invitations.accept(code)}>
        "Draw with this family"
      </menus.MenuItem>
    }
    <menus.MenuItem on.click={on.rename()}>"Rename"</menus.MenuItem>
    <menus.MenuItem on.click={await remove()}>"Remove the family"</menus.MenuItem>
  </menus.Menu>
  if @is_inviting and @code is some(code) {
    <InviteDialog id={id} family={family} code={code} on.close={@is_inviting = false}/>
  }
}

view InviteDialog(id: Text, family: ShownFamily, code: Text, on.close) {
  var origin = window.location.origin
  live link: Text = "{@origin}/join/{code}"

  fn replace_link() {
    await Server.invitations.renew(id, family.id)
    toasts.show("This is the new link. The old one no longer works.")
  }

  fn copy_link() {
    is_copied = await Clipboard.write(@link)
    toasts.show(
      if is_copied { "The link is copied." } else { "Select the link, and copy it by hand." }
    )
  }

  <dialog.Dialog aria-label="Invite {family.name}" on.close={on.close()}>
    <div class="stack">
      <h2>"Invite {family.name}"</h2>
      <p>"Everyone in the family can use this link. If it gets to the wrong person, replace it."</p>
      <input aria-label="Link" readonly value={@link} data-never-store=""/>
      <div class="row">
        <button class="primary" autofocus on.click={await copy_link()}>"Copy the link"</button>
        <button on.click={await replace_link()}>"Replace it"</button>
        <button class="ghost end" on.click={on.close()}>"Close"</button>
      </div>
    </div>
  </dialog.Dialog>
}

view RenameForm(id: Text, family: ShownFamily, on.close) {
  var draft = Draft.of(family.name)

  <form
    class="row"
    edits={edit @draft}
    key={family.id}
    on.submit={
      await Server.families.rename(id, family.id, form)
      on.close()
    }
  >
    <div><input aria-label="Family's name" value={edit @draft} required autofocus/></div>
    <button class="primary">"Save"</button>
    <button type="button" on.click={on.close()}>"Cancel"</button>
  </form>
}
