// The offers to help and the current helpers, which only the setter sees.
import avatar { Avatar }
import calls
import widgets/dialog
import ../../src/helping { Volunteer }
import ../../src/puzzles { ShownPuzzle }

pub view VolunteerList(shown: ShownPuzzle) {
  live volunteers = Server.helping.volunteers(shown.id)

  found = @volunteers else return

  if not found.offers.is_empty() {
    <h2>"Offers to help"</h2>
    <p class="muted">
      if shown.stage == :open {
        "A helper sees this desk, with every hint and request, and can tick and answer."
      } else {
        "An offer can't be accepted while the puzzle is closed."
      }
    </p>
    <div class="stack offers">
      for offer in found.offers {
        <OfferRow offer={offer} may_accept={shown.stage == :open}/>
      }
    </div>
  }
  if not found.helpers.is_empty() {
    <h2>"Helping you"</h2>
    <div class="stack helpers">
      for helper in found.helpers { <HelperRow volunteer={helper}/> }
    </div>
  }
}

view OfferRow(offer: Volunteer, may_accept: Bool) {
  live decision = calls.deciding_on(offer)

  <VolunteerRow volunteer={offer}>
    if may_accept {
      <button
        aria-label="Accept {offer.address}"
        on.click={await Server.helping.accept(@decision.seen)}
      >
        "Accept"
      </button>
    }
    <button
      class="ghost"
      aria-label="Decline {offer.address}"
      on.click={await Server.helping.decline(@decision.seen)}
    >
      "Decline"
    </button>
  </VolunteerRow>
}

view HelperRow(volunteer: Volunteer) {
  live decision = calls.deciding_on(volunteer)

  fn remove() {
    is_sure = await dialog.confirm(
      "Remove {volunteer.name} as a helper?",
      detail: "They'll lose this desk at once. Their ticks and answers stay.",
      accept: "Remove",
      is_destructive: true,
    )

    if is_sure { await Server.helping.remove(@decision.seen) }
  }

  <VolunteerRow volunteer={volunteer}>
    <button class="ghost" aria-label="Remove {volunteer.address}" on.click={await remove()}>
      "Remove"
    </button>
  </VolunteerRow>
}

// Names can repeat, so each has its address. The children are the buttons.
view VolunteerRow(volunteer: Volunteer, children: view()) {
  <div class="card row">
    <Avatar name={volunteer.name}/>
    <div class="who">
      <strong>{volunteer.name}</strong><small class="muted">{volunteer.address}</small>
    </div>
    <div class="row end">children()</div>
  </div>
}
