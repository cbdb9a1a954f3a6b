// How an athlete is shown, wherever they're listed.
import ../../share/position { Position }
import ../../src/marks { Marks }
import ../../src/profiles { Profile }

pub view PositionBadge(position: Position) {
  <span class="badge position hue-{Int(position) + 1}">{position.label}</span>
}

pub view AthleteLabel(athlete: Profile) {
  <span class="athlete">
    <PositionBadge position={athlete.position}/>
    <strong>{athlete.name}</strong>
  </span>
}

pub view Projection(athlete: Profile) {
  <span class="muted number projection">"{athlete.projection} proj."</span>
}

pub fn marks_on(athlete: Profile, marks: Marks) -> List<Text> {
  var words = List<Text>()
  if marks.in_offer.has(athlete.id) { words.push("In an offer") }
  if marks.named_as_drop.has(athlete.id) { words.push("Named as a drop") }
  words
}

pub view RosterEntry(athlete: Profile, marks: Marks) {
  <span class="marked-athlete">
    <AthleteLabel athlete={athlete}/>
    for words in marks_on(athlete, marks) { <span class="badge warning mark">{words}</span> }
  </span>
  <Projection athlete={athlete}/>
}

pub view Roster(athletes: List<Profile>, limit: Int, marks: Marks) {
  <ul class="roster">
    for athlete in athletes {
      <li><RosterEntry athlete={athlete} marks={marks}/></li>
    }
    if athletes.size < limit {
      <li class="open-spots muted">
        {(limit - athletes.size).with_noun("open spot", "open spots")}
      </li>
    }
  </ul>
}
