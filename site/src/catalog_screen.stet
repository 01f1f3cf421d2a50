// The first screen: the series that someone can play.
import ../../src/catalog
import ./layout { Shell }

view CatalogScreen() at "/" in Shell {
  live listings = await Server.catalog.list()

  <title>"Careers"</title>
  <main class="flow">
    <hgroup>
      <h1>"Careers"</h1>
      <p>"Each series is ten years of an illustrator's working life. You get to live it once."</p>
    </hgroup>
    if @listings.is_empty() {
      <p class="empty">"No series is open yet. One will appear here when a mentor opens it."</p>
    }
    for listing in @listings { <h2>{listing.heading.title}</h2> }
  </main>
}
