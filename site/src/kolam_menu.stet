// What can be done with a kolam as a whole.
import browser
import editing { Draft }
import icons { Icon }
import router
import widgets/dialog
import widgets/menus
import ../../share/drawing { Drawing }
import ../../share/paths { svg_file }
import ../../src/kolams { ShownKolam }
import ./shown_kolam { saved_drawing }

// The menu is in the layout, which can't see into its screen.
var on_screen: Drawing? = none

// A screen that may show anything but the saved drawing says so with this.
pub view OnScreen(drawing: Drawing) {
  task offer {
    restart on drawing
    _offered = on_exit(() => @on_screen = none)
    @on_screen = drawing
    await sleep(forever)
  }
}

pub view KolamMenu(id: Text, kolam: ShownKolam) {
  var is_renaming = false

  fn download() {
    drawing = @on_screen else saved_drawing(kolam)
    Files.download(File([svg_file(drawing)], "kolam.svg"))
  }

  fn delete() {
    question: Text = "Delete {kolam.title}?"
    detail = "Every family's work on it goes too, and can't be brought back."
    if await dialog.confirm(question, detail: detail, accept: "Delete", is_destructive: true) {
      // Leaving first keeps this screen from saying that the kolam is missing.
      router.push("/")
      await Server.kolams.delete(id)
    }
  }

  <menus.Menu class="ghost icon" aria-label="More for this kolam">
    view label() { <Icon name={icons.ellipsis}/> }
    <menus.MenuItem on.click={download()}>"Download the picture"</menus.MenuItem>
    if kolam.is_organizer {
      <menus.MenuItem on.click={@is_renaming = true}>"Rename the kolam"</menus.MenuItem>
      <menus.MenuItem on.click={await delete()}>"Delete the kolam"</menus.MenuItem>
    }
  </menus.Menu>
  if @is_renaming {
    <RenameDialog id={id} title={kolam.title} on.close={@is_renaming = false}/>
  }
}

view RenameDialog(id: Text, title: kolams.Title, on.close) {
  var draft = Draft.of(title)

  <dialog.Dialog aria-label="Rename the kolam" on.close={on.close()}>
    <form
      edits={edit @draft}
      key={id}
      on.submit={
        await Server.kolams.rename(id, form)
        on.close()
      }
    >
      <div><label>"Title" <input value={edit @draft} required autofocus/></label></div>
      <footer>
        <button type="button" on.click={on.close()}>"Cancel"</button>
        <button class="primary">"Rename"</button>
      </footer>
    </form>
  </dialog.Dialog>
}
