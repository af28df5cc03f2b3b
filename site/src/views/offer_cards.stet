import icons { Icon }
import ../offers
import ../rules/length { in_feet, in_inches }
import ../rules/savings { Saving }
import ./parts { Mark, dollars }

// More than a few would be noise, and the rest come up as these are answered.
const max_shown = 3

pub view OfferCards() {
  <div id="offers" class="offers" aria-live="polite" aria-busy={offers.is_stale}>
    for at, saving in offers.found if at < max_shown key saving.row.id {
      <OfferCard saving={saving}/>
    }
  </div>
}

view OfferCard(saving: Saving) {
  request = saving.request

  <article class="offer">
    <Icon name={icons.lightbulb}/>
    <div>
      <h3>"{headline(saving)}: {dollars(saving.amount)} less"</h3>
      <p>
        "Take "
        <b>{in_inches(request.length - saving.shorter)}</b>
        " off "
        <Mark mark={request.mark}/>
        ", and cut {if request.quantity == 1 { "it" } else { "each" }} to {in_feet(saving.shorter)}."
      </p>
    </div>
    <div class="row">
      <button
        class="ghost"
        aria-label="Keep {request.mark} as it is"
        disabled={offers.is_stale}
        on.click={offers.keep_as_asked(saving.row.id)}
      >
        "Keep"
      </button>
      <button
        aria-label="Shorten {request.mark}"
        disabled={offers.is_stale}
        on.click={offers.ask_customer(saving)}
      >
        "Shorten…"
      </button>
    </div>
  </article>
}

fn headline(saving: Saving) -> Text {
  match saving.boards {
    0 => "Use cheaper boards"
    1 => "Save a whole board"
    else => "Save {saving.boards} whole boards"
  }
}
