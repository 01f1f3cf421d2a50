// All the words of a mail about a release.
import ../share/story { Story }
import ../share/wording

// What the whole class is told.
pub data News {
  mentor: Text,
  series_title: Text,
  class_name: Text,
  first_offer: Int,
  last_offer: Int,
}

// This is fixed, since a name or a title may have what a header can't.
pub const subject = "An offer is waiting for you"

// The part that's written at the release, and queued. The offer comes from the trainee's own story
// and not from the release, which may be of offers that they can't see yet.
pub fn text(news: News, story: Story) -> Text {
  offers = wording.offer_numbers(news.first_offer, news.last_offer)
  released = "{news.mentor} has released {offers} of “{news.series_title}” to {news.class_name}."
  offer = story.on_the_table() else panic("nobody is waiting just after a release")
  (fee, picture) = (wording.dollars(offer.fee), story.art_for(offer).title)
  on_offer = "{offer.client} offers {fee} for “{picture}”."
  "{released}\n\nYou're on offer {story.progress().next_offer()}. {on_offer}"
}

// The link is added as the mail is sent, since the site's address is a setting.
pub fn with_link(queued: Str, site_url: Href, series_id: Str) -> Text {
  link: Href = "{site_url}/careers/{series_id}"
  "{queued}\n\nTo answer it, open your career:\n{link}\n"
}
