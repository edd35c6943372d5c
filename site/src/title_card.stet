// The title cards. They keep to the foot of the picture, so that no accident happens behind one.
import ./booth
import ./story/cards

live current = cards.card_in(booth.showing)

pub view TitleCard() {
  <div class="titles" aria-live="polite">
    if @current is some(card) {
      <figure class="title-card">
        if card.speaker is some(speaker) {
          <p>"“{card.words}”"</p>
          <figcaption>{speaker}</figcaption>
        } else {
          <p>{card.words}</p>
        }
      </figure>
    } else if booth.showing.gags.is_empty() {
      <figure class="title-card">
        <p>"Click anyone on Monday."</p>
        <figcaption>"What hits them will be thrown tomorrow"</figcaption>
      </figure>
    }
  </div>
}
