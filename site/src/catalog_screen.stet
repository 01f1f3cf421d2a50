// The first screen: the series that someone can play, with those that they're partway through
// first.
import router
import widgets/dialog
import /share/wording { dollars }
import /src/careers
import /src/catalog { Listing }
import ./art { Cover }
import ./layout { Shell }

view CatalogScreen() at "/" in Shell {
  live listings = await Server.catalog.list()

  <title>"Careers"</title>
  <main class="flow">
    <hgroup>
      <h1>"Careers"</h1>
      <p>"Each series is ten years of an illustrator's working life. You get to live it once."</p>
    </hgroup>
    if @listings.is_empty() {
      <p class="empty">"No series is open yet. One will appear here when a mentor opens it."</p>
    }
    <div class="tiles">
      for listing in @listings.sorted_by(it => it.stage is not (:playing(_) | :waiting(_))) {
        <ListingCard listing={listing}/>
      }
    </div>
    <HowToPlay/>
  </main>
}

view ListingCard(listing: Listing) {
  live title = listing.heading.title

  action close() {
    skip if running

    question = "Close “{@title}” to new trainees?"
    detail = "Those who have begun it can finish, and {listing.mentor} can reopen it."
    if await dialog.confirm(question, detail, accept: "Close it") {
      await Server.catalog.close(listing.id)
    }
  }

  <div class="card tile">
    <Cover pictures={listing.pictures}/>
    <div>
      <h2>{@title}</h2>
      <small class="muted">
        "{listing.offer_count.with_noun("offer", "offers")}, written by {listing.mentor}"
        if listing.class_name is some(name) { ". Your class: {name}" }
      </small>
    </div>
    <p>{listing.heading.blurb}</p>
    <footer class="row">
      match listing.stage {
        :author => <a class="button" href="/studio/{listing.id}">"Open it in your studio"</a>
        :former_author => <span class="muted">"You wrote this, so you can't play it."</span>
        :outsider => <span class="muted">"This is only for its mentor's classes."</span>
        :new => <button
          class="primary"
          aria-label="Begin {@title}"
          on.click={
            await Server.careers.begin(listing.id)
            router.push("/careers/{listing.id}")
          }
        >
          "Begin"
        </button>
        :playing(offer_number) | :waiting(offer_number) => {
          <a class="button primary" aria-label="Continue {@title}" href="/careers/{listing.id}">
            "Continue"
          </a>
          lead = if listing.stage is :waiting(_) { "Waiting for" } else { "On" }
          <span class="muted">"{lead} offer {offer_number}, with {dollars(listing.income)}"</span>
        }
        :finished => {
          <a class="button" aria-label="Look back on {@title}" href="/careers/{listing.id}">
            "Look back"
          </a>
          <span class="muted">"Finished with {dollars(listing.income)}"</span>
        }
      }
      if listing.may_close {
        <button class="ghost end" aria-label="Close {@title} to new trainees" on.click={close()}>
          "Close to new trainees"
        </button>
      }
    </footer>
  </div>
}

view HowToPlay() {
  <section>
    <h2>"How to play"</h2>
    <div class="columns">
      <div>
        <h3>"You sell rights, not pictures"</h3>
        <p class="muted">
          "A license covers some regions, some uses and some years. If it's exclusive, no other license of that picture may overlap it in all three."
        </p>
      </div>
      <div>
        <h3>"Counter with less"</h3>
        <p class="muted">
          "Each client secretly needs certain regions, uses and years. Meet those, and you get half of the fee, plus the rest in proportion to the rights that you give. Miss too often, and they walk away."
        </p>
      </div>
      <div>
        <h3>"There's no going back"</h3>
        <p class="muted">
          "You can't see who will write next, or undo a deal. When an offer is blocked, you're shown the contract that did it."
        </p>
      </div>
    </div>
  </section>
}
