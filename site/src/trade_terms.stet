// How a trade's terms are shown.
import ../../src/profiles { Profile }
import ../../src/trades { ListedSide }
import ./athlete { AthleteLabel }

// `own` is the user's side of an offer.
pub view OfferTerms(own: ListedSide, other: ListedSide) {
  <dl class="terms">
    <div><dt>"You give"</dt><dd><Goods athletes={own.gives} dollars={own.pays}/></dd></div>
    <div><dt>"You get"</dt><dd><Goods athletes={other.gives} dollars={other.pays}/></dd></div>
    if not own.drops.is_empty() {
      <div><dt>"You drop"</dt><dd><Goods athletes={own.drops}/></dd></div>
    }
    if not other.drops.is_empty() {
      <div><dt>"They drop"</dt><dd><Goods athletes={other.drops}/></dd></div>
    }
  </dl>
}

pub view Goods(athletes: List<Profile>, dollars: Int = 0) {
  <ul class="goods">
    for athlete in athletes { <li><AthleteLabel athlete={athlete}/></li> }
    if dollars > 0 {
      <li><strong>"${dollars}"</strong></li>
    } else if athletes.is_empty() {
      <li class="muted">"Nothing"</li>
    }
  </ul>
}
