// Where a family's link leads.
import router
import ../../src/invitations
import ./layout { Shell }

view JoinScreen(code: Text) at "/join/{code}" in Shell {
  live offer = await Server.invitations.offer(code)

  fn accept() {
    kolam_id = copy @offer.kolam_id
    await Server.invitations.accept(code)
    router.replace("/kolams/{kolam_id}")
  }

  <title>"Join {@offer.title}"</title>
  <main class="flow narrow">
    <div class="card stack invitation">
      <p class="muted">"{@offer.organizer} invites you to"</p>
      <h1>{@offer.title}</h1>
      if @offer.current_family is some(current) {
        <p>
          "You already draw with {current}."
          if current != @offer.family { " To join {@offer.family}, leave them first." }
        </p>
        <a class="button primary" href="/kolams/{@offer.kolam_id}">"Open the kolam"</a>
      } else {
        <p>
          "You'll share a section with the rest of your family, and help to join the loops into one line."
        </p>
        <button class="primary" on.click={await accept()}>"Draw with {@offer.family}"</button>
      }
    </div>
  </main>
}
