// How an athlete is shown, wherever they're listed.
import ../../share/position { Position }
import ../../src/profiles { Profile }

pub view PositionBadge(position: Position) {
  <span class="badge position hue-{Int(position) + 1}">{position.label}</span>
}

pub view AthleteLabel(athlete: Profile) {
  <span class="athlete">
    <PositionBadge position={athlete.position}/>
    <strong>{athlete.name}</strong>
  </span>
}

pub view Roster(athletes: List<Profile>, limit: Int) {
  <ul class="roster">
    for athlete in athletes {
      <li>
        <AthleteLabel athlete={athlete}/>
        <span class="muted number">"{athlete.projection} proj."</span>
      </li>
    }
    if athletes.size < limit {
      <li class="open-spots muted">
        {(limit - athletes.size).with_noun("open spot", "open spots")}
      </li>
    }
  </ul>
}
