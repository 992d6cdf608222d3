// Who is in each family, and where its section is.
import ../../src/families
import ../../src/kolams
import ./family_card { FamilyCard }
import ./kolam_layout { KolamLayout }
import ./section_map { SectionMap }

view FamiliesScreen(id: Text) at "/kolams/{id}/families" in KolamLayout {
  live kolam = await Server.kolams.show(id)

  <div class="workspace">
    <SectionMap id={id} kolam={@kolam}/>
    <div class="panel">
      if @kolam.families.is_empty() {
        <p class="empty">"There are no families yet."</p>
      } else if @kolam.is_organizer {
        <p class="muted">"Send each family its link. Anyone who has it can join that family."</p>
      }
      <ul class="families" tabindex="-1">
        for family in @kolam.families { <FamilyCard id={id} kolam={@kolam} family={family}/> }
      </ul>
      if @kolam.is_organizer { <NewFamilyForm id={id}/> }
    </div>
  </div>
}

view NewFamilyForm(id: Text) {
  <form
    class="row"
    on.submit={
      await Server.families.add(id, form)
      form.reset()
    }
  >
    <div>
      <input
        name="name"
        aria-label="New family"
        placeholder="Another family's name"
        required
        autocomplete="off"
      />
    </div>
    <button>"Add"</button>
  </form>
}
