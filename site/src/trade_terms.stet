// How a trade's terms are shown.
import ../../src/league { Terms }
import ../../src/profiles { Profile }
import ../../src/trades { ListedSide }
import ./athlete { AthleteLabel, Projection }

// An offer's terms are as its sender sees them. This turns them around, with the receiver's
// `drops`.
pub fn for_receiver(sent: Terms, drops: [Int]) -> Terms {
  Terms { gives: sent.gets, gets: sent.gives, pays: sent.receives, receives: sent.pays, drops }
}

// `own` is the user's side of an offer.
pub view OfferTerms(own: ListedSide, other: ListedSide) {
  <dl class="terms">
    <Term label="You give" athletes={own.gives} dollars={own.pays}/>
    <Term label="You get" athletes={other.gives} dollars={other.pays}/>
    if not own.drops.is_empty() { <Term label="You drop" athletes={own.drops}/> }
    if not other.drops.is_empty() { <Term label="They drop" athletes={other.drops}/> }
  </dl>
}

view Term(label: Str, athletes: List<Profile>, dollars: Int = 0) {
  <div>
    <dt>{label}</dt>
    <dd><Goods athletes={athletes} dollars={dollars} shows_projections={true}/></dd>
  </div>
}

pub view Goods(athletes: List<Profile>, dollars: Int = 0, shows_projections: Bool = false) {
  <ul class="goods">
    for athlete in athletes {
      <li>
        <AthleteLabel athlete={athlete}/>
        if shows_projections { <Projection athlete={athlete}/> }
      </li>
    }
    if dollars > 0 {
      <li><strong>"${dollars}"</strong></li>
    } else if athletes.is_empty() {
      <li class="muted">"Nothing"</li>
    }
  </ul>
}
