// A rule, drawn like the plate on a parking sign.
import icons { Icon }
import ../../share/restriction { Kind, Rule }
import ./words

pub view Sign(rule: Rule, place: Str? = none) {
  <div class="sign kind-{rule.kind.name}">
    <span class="emblem"><KindIcon kind={rule.kind}/></span>
    <div>
      <strong>
        {rule.kind.label}
        if place is some(span) { ", {span}" }
      </strong>
      <span>{words.schedule(rule.schedule)}</span>
      <span>"{words.allowed(rule)} · Priority {rule.priority}"</span>
      if not rule.note.is_empty() { <em>{rule.note}</em> }
    </div>
  </div>
}

view KindIcon(kind: Kind) {
  match kind {
    :permit_bay => <Icon name={icons.ticket}/>
    :free_parking => <Icon name={icons.square_parking}/>
    :disabled_bay => <Icon name={icons.accessibility}/>
    :loading => <Icon name={icons.truck}/>
    :no_waiting => <Icon name={icons.ban}/>
    :suspension => <Icon name={icons.traffic_cone}/>
  }
}
