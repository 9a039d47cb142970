// Small views that several screens use.
import icons { Icon }
import ../../share/inputs { Verdict }
import ../../share/status { Status }

// An input and its label. If what's typed is refused, Stet puts the reason after the label, inside
// the div.
pub view Field(label: Str, ...input) {<div><label>{label} <input .../></label></div>}

// The top of a screen. Its children are the screen's buttons.
pub view Heading(title: Str, lead: Str, children: view()) {
  <title>"{title} · Twice Seen"</title>
  <header>
    <hgroup><h1>{title}</h1><p>{lead}</p></hgroup>
    children()
  </header>
}

// Takes the place of a list that has nothing in it.
pub view Empty(icon: icons.Drawing, title: Str, children: view()) {
  <div class="empty">
    <Icon name={icon}/>
    <h2>{title}</h2>
    <p>children()</p>
  </div>
}

// People may share a name, so this is how a table's cell says who is meant.
pub view NameWithEmail(name: Str, email: Str?) {
  <div>
    {name}
    if email is some(address) { <div class="email">{address}</div> }
  </div>
}

// Draws nothing for a hold that its observer took themselves.
pub view SentBy(sender: Str?) {
  if sender is some(name) { <span class="sent-by muted">"Sent by {name}"</span> }
}

pub view StatusBadge(status: Status) {
  <span class="badge" class.warning={status == :seen_once} class.success={status == :confirmed}>
    {status.label}
  </span>
}

pub view VerdictBadge(verdict: Verdict, is_withdrawn: Bool) {
  if is_withdrawn {
    <span class="badge">"Withdrawn {verdict.name}"</span>
  } else if verdict == :pass {
    <span class="badge success">"Pass"</span>
  } else {
    <span class="badge danger">"Miss"</span>
  }
}

// Has a segment for each skill, with the furthest along first. Its figures are always given in
// words beside it.
pub view ProgressBar(statuses: [Status]) {
  <div class="progress-bar" aria-hidden="true">
    for i, status in statuses.sorted_by(it => -Int(it)) key i {
      <span class="is-{status.name}"></span>
    }
  </div>
}

pub view CriteriaList(criteria: Str) {
  if criteria.is_blank() { return }
  <div class="criteria">
    <h3>"What a pass looks like"</h3>
    <ul>
      for i, line in criteria.lines() key i {
        if not line.is_blank() { <li>{line}</li> }
      }
    </ul>
  </div>
}
