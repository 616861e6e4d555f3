// A score out of three stars, as a win's card and the tiles in Levels show it.
pub view StarRow(count: Int) {
  <span class="stars" role="img" aria-label="{count} of 3 stars">
    for star in 1..=3 { <span class.earned={star <= count}>"★"</span> }
  </span>
}
